import /support/cells { rect }

fn numbered() -> Level<Int> {
  Level<Int>.filled_by(
    Layout.new([rect(1, 1, 4, 3), rect(6, 0, 8, 5)]),
    point => 10 * point.x + point.y,
  )
}

test "each cell holds its own amount" {
  level = numbered()
  expect level.get(Point { x: 3, y: 1 }) == 31
  expect level.get(Point { x: 1, y: 2 }) == 12
  expect level.get(Point { x: 7, y: 4 }) == 74
  expect level.get(Point { x: 4, y: 1 }) is none
}

test "setting a cell leaves the same place in another patch alone" {
  var level = numbered()
  level.set(Point { x: 6, y: 0 }, -1)
  expect level.get(Point { x: 6, y: 0 }) == -1
  expect level.get(Point { x: 1, y: 1 }) == 11
}
