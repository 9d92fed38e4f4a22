import /support/cells { rect }

test "each level is finer by the ratio" {
  frame = Frame.new(4, 2, 3, 3)
  expect frame.bounds == [rect(0, 0, 4, 2), rect(0, 0, 12, 6), rect(0, 0, 36, 18)]
  expect frame.cell_at(0, Point { x: 17, y: 9 }) == Cell { level: 0, x: 1, y: 1 }
  expect frame.cell_at(1, Point { x: 17, y: 9 }) == Cell { level: 1, x: 5, y: 3 }
  expect frame.footprint(Cell { level: 0, x: 3, y: 1 }) == rect(27, 9, 36, 18)
}

test "a location just past an edge is in no cell" {
  frame = Frame.new(4, 2, 3, 3)
  (x, y) = each((-1, 0), (0, -1), (36, 0), (0, 18))
  expect not frame.has(frame.cell_at(each(0..3), Point { x, y }))
}

test "a frame is refused only if its finest level can't be numbered" {
  expect Frame.new(1, 1, 32, 2).bounds[31].width() == 2_147_483_648
  expect Frame.new(1, 2, 32, 2) fails TooLarge { level: 31 }
  expect Frame.new(1, 1, Int.max_value(), 2) fails TooLarge { level: 32 }
}
