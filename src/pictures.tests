// Helpers that let a test draw its flags.
import /support/cells { rect }
import ./geometry { Point, Rect }

pub fn frame_of(picture: [Str]) -> Rect { rect(0, 0, picture[0].size, picture.size) }

// Each # is a flag.
pub fn flags_in(picture: [Str]) -> List<Point> {
  var flags = List<Point>()
  for y, row in picture {
    for x, mark in row.bytes {
      if mark == '#' { flags.push(Point { x, y }) }
    }
  }

  flags
}
