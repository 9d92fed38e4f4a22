type Small = Int where 0 <= it <= 3

data Sketch { left: Small, top: Small, extra_width: Small, extra_height: Small }

fn Sketch.rect(self) -> Rect {
  Rect { left: @left, top: @top, right: @left + @extra_width + 1, bottom: @top + @extra_height + 1 }
}

fn Sketch.cells(self) -> Set<Point> {
  var cells = Set<Point>()
  for y in @top..=@top + @extra_height {
    for x in @left..=@left + @extra_width { cells.add(Point { x, y }) }
  }

  cells
}

// The claims about patches are written with these, so a slip here would weaken them unseen.
test "rectangles overlap and enclose each other as their cells do" (first: Sketch, second: Sketch) {
  expect first.rect().overlaps(second.rect()) == first.cells().has_any(second.cells())
  expect first.rect().encloses(second.rect()) == first.cells().has_all(second.cells())
}
