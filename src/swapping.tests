import ./pictures { rect }

fn swap_at_origin(regions: [Rect], pattern: [Rect], budget: Int = 100) -> Swap? {
  var draft = Draft.new()
  for region in regions { draft.add(region) }

  swap_around(Point { x: 0, y: 0 }, draft, Layout.new(copy pattern), 2, budget)
}

test "only the end of a long region is swapped" {
  expect swap_at_origin([rect(1, 0, 99, 3)], [rect(0, 0, 99, 3)])
    == Swap { windows: [rect(0, 0, 2, 3), rect(2, 0, 4, 3)], bites: [rect(1, 0, 4, 3)] }
}

test "a swap goes on until the outlines agree, if its budget allows" {
  (regions, pattern) = ([rect(1, 0, 3, 2), rect(3, 0, 5, 2), rect(5, 0, 8, 2)], [rect(0, 0, 99, 2)])
  expect swap_at_origin(regions, pattern, budget: 4)?.bites == regions.list()
  expect swap_at_origin(regions, pattern, budget: 3) is none
}

test "there's none if a cell would be lost" {
  expect swap_at_origin([rect(1, 0, 99, 3)], [rect(0, 0, 99, 2)]) is none
  expect swap_at_origin([], [rect(1, 0, 99, 2)]) is none
}
