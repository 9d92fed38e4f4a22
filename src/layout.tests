import /support/cells { rect }

test "a cell is found in the patch that has it, across the edges of buckets" {
  patches = [rect(0, 0, 3, 3), rect(3, 0, 8, 8), rect(7, 8, 25, 17), rect(24, 0, 25, 1)]
  layout = Layout.new(patches.list())
  for y in -9..30 {
    for x in -9..30 {
      point = Point { x, y }
      expect layout.find(point) == patches.find_where(patch => patch.has(point))
    }
  }
}

test "cells that are far away are in no patch" {
  layout = Layout.new([rect(0, 0, 3, 3)])
  expect not layout.has(Point { x: Int.min_value(), y: Int.max_value() })
}

test "patches may have a rectangle's cells between them" {
  layout = Layout.new([rect(0, 0, 3, 3), rect(3, 1, 9, 3)])
  expect layout.has_all(rect(1, 1, 3, 3)) and layout.has_all(rect(1, 1, 9, 3))
  expect not layout.has_all(rect(1, 0, 4, 3)) and not layout.has_all(rect(3, 0, 4, 3))
}
