// What each failure says to a person.
import patchgrid { Grid, Options, Point }
import /support/cells { cell }
import ./samples { row }

fn message_of<E: Shown>(call: fn() fails E) -> Text? {
  call() catch failure { return "{failure}" }
  none
}

test "a total fails if a sum on the way doesn't fit, and says so" {
  expect message_of(() => _ = row([Int.max_value(), 1, -1]).total())
    == "a sum of amounts doesn't fit in their type"
  expect row([Int.max_value(), -1, 1]).total() == Int.max_value()
}

test "a regrid and adding detail both name the first bad flag" {
  var grid = Grid<Int>.new(4, 2, 10)
  flags = [cell(0, 1, 1), cell(1, 0, 0), cell(0, 4, 0)]
  expected = "Cell \{ level: 1, x: 0, y: 0 } is outside the grid, or on its finest level"
  expect message_of(() => grid.regrid(flags)) == expected
  expect message_of(() => grid.add_detail(flags)) == expected
}

test "a refused write names its cell or location" {
  var grid = Grid<Int>.new(4, 2, 10)
  expect message_of(() => grid.set(cell(1, 0, 0), 1))
    == "Cell \{ level: 1, x: 0, y: 0 } is in no patch, or is covered by finer cells"
  expect message_of(() => grid.add_at(Point { x: 8, y: 0 }, 1))
    == "Point \{ x: 8, y: 0 } is outside the grid"
}

test "a grid that's too large names the level that can't be numbered" {
  expect message_of(() => _ = Grid<Int>.new(1, 2, 10, Options { levels: 32 }))
    == "level 31 would have more than 2147483648 cells on a side"
}

// The rule answers NaN only on the right of this cell, in a row of three.
fn step_with_nan_beside(x: Int) {
  var grid = row([8.0, 8.0, 8.0])
  _ = grid.flow((border, _, _) => {
    if border.first.x == x and border.side == :right { F64.nan() } else { 0.0 }
  })
}

test "an answer of NaN names its outer border, or its two cells" {
  expect message_of(() => step_with_nan_beside(2))
    == "the rule answered NaN on the right outer border of Cell \{ level: 0, x: 2, y: 0 }"
  expect message_of(() => step_with_nan_beside(1))
    == "the rule answered NaN between Cell \{ level: 0, x: 1, y: 0 } "
      + "and Cell \{ level: 0, x: 2, y: 0 }"
}
