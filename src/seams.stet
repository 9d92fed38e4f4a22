// Patterns that make room in a draft, however tightly its regions are packed.
//
// A seam is a straight line, with a row of bars on each side that leaves no gap. The bars are the
// nearest regions that reach the minimum size from the line, stretched or cut back to meet it. So
// swapping them in disturbs only the regions along the line, and stops where the line next runs
// along their edges.

import ./carving { carve }
import ./draft { Draft }
import ./geometry { Direction, Edge, Rect }
import ./layout { Layout }
import ./site { Site }

// How far bars go from the cell, in minimum sides. That leaves one for the line, one for a bar to
// reach its region, and three for the largest piece that a swap can take out of that.
const bar_reach = 5

// The line runs along this side of `area`, and the bars stay within it.
pub data Seam { side: Direction, line: Edge, area: Rect }

// The seams that pass close to a cell, and go `length` each way. They follow the edges nearby.
pub fn seams_near(cell: Rect, length: Int, draft: Draft, site: Site) -> List<Seam> {
  require site.bounds.encloses(cell) and length >= 0

  var seams = Set<Seam>()
  for side in [Direction.top, Direction.left] {
    close = band_around(cell, side, length, site.fit.min_side - 1, site.bounds)
    area = band_around(cell, side, length, bar_reach * site.fit.min_side, site.bounds)
    for rect in [cell].list() + site.below.overlapping(close) + draft.overlapping(close).keys() {
      for line in [rect.edge(side), rect.edge(side.opposite())] {
        if close.edge(side) <= line <= close.edge(side.opposite()) {
          seams.add(Seam { side, line, area })
        }
      }
    }
  }

  seams.into_list()
}

fn band_around(cell: Rect, side: Direction, along: Int, across: Int, bounds: Rect) -> Rect {
  match side {
    :top | :bottom => cell.grown(along, across, bounds)
    :left | :right => cell.grown(across, along, bounds)
  }
}

// The bars on both sides. One that breaks a rule is left out, so a swap that needs it is given up.
pub fn Seam.pattern(self, draft: Draft, site: Site) -> Layout {
  claim every bar in result.patches { site.is_valid_region(bar) }

  var pattern = Draft.new()
  for side in [@side, @side.opposite()] {
    invariant every added in pattern.regions { site.is_valid_region(added) }

    strip = @strip_on(side, site) else continue
    bars = on_the_level_below(strip, side, site)
      .flat_map(stretch => with_gaps_closed(@parts_along(stretch, side, draft), side, site))

    for bar in bars {
      invariant every added in pattern.regions { site.is_valid_region(added) }

      if site.validates_region(bar) and pattern.overlapping(bar).is_empty() { pattern.add(bar) }
    }
  }

  pattern.layout()
}

// The cells within the minimum size of the line, or none if there are none on this side of it.
fn Seam.strip_on(self, side: Direction, site: Site) -> Rect? {
  (low, high) = match side {
    :left => (max(@line - site.fit.min_side, @area.left), @line)
    :top => (max(@line - site.fit.min_side, @area.top), @line)
    :right => (@line, min(@line + site.fit.min_side, @area.right))
    :bottom => (@line, min(@line + site.fit.min_side, @area.bottom))
  }

  if low >= high { return none }
  if side is :left | :right {
    Rect { ..@area, left: low, right: high }
  } else {
    Rect { ..@area, top: low, bottom: high }
  }
}

// The stretches of a strip for which the level below has its whole depth.
fn on_the_level_below(strip: Rect, side: Direction, site: Site) -> List<Rect> {
  missing = carve([strip], site.below.overlapping(strip))
  (near, far) = (strip.edge(side.opposite()), strip.edge(side))
  carve([strip], missing.map(cells => stretched(stretched(cells, side, near), side, far)))
}

// The regions that reach a strip's far side, moved to start at the line, and the gaps between them.
fn Seam.parts_along(self, strip: Rect, side: Direction, draft: Draft) -> List<Rect> {
  room = stretched(strip, side, @area.edge(side))
  bars = draft.overlapping(strip)
    .map(region => stretched(region.intersection(room), side, @line))
    .filter(bar => depth(bar, side) >= depth(strip, side))

  (bars + carve([strip], bars)).sorted_by(part => part.span(side).start)
}

// No region fits in a thin gap, so it's free for as far as the shallower of its neighbors goes.
fn with_gaps_closed(parts: [Rect], side: Direction, site: Site) -> List<Rect> {
  var bars = List<Rect>()
  for at, part in parts {
    if edit bars.last() is some(last) {
      is_next_shallower = parts.get(at + 1) is some(next) and depth(next, side) < depth(last, side)
      if site.is_too_thin(last) or (site.is_too_thin(part) and not is_next_shallower) {
        last = last.joined(part)
        continue
      }
    }

    bars.push(part)
  }

  bars
}

// Lengthens a rectangle to meet a line that runs along `side`, whichever way that lies.
fn stretched(rect: Rect, side: Direction, line: Edge) -> Rect {
  match side {
    :left | :right => Rect { ..rect, left: min(rect.left, line), right: max(rect.right, line) }
    :top | :bottom => Rect { ..rect, top: min(rect.top, line), bottom: max(rect.bottom, line) }
  }
}

fn depth(bar: Rect, side: Direction) -> Int { (bar.edge(side) - bar.edge(side.opposite())).abs() }
