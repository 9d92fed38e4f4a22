import patchgrid { Cell, Grid, Overflow }
import /support/cells { cell }
import ./samples { finest, pair_refined_at, row, walled }

test "a step moves amounts across levels, and through the grid's edges" {
  var grid = pair_refined_at(cell(0, 1, 0)), asked = 0
  patches = copy grid.patches(1)
  left = grid.flow((border, first, second) => {
    asked += 1
    if second is some(other) { return (first - other) / 5 }
    match border.side {
      :right => 3
      :left => -2 * border.length
      :top | :bottom => 0
    }
  })

  expect asked == 15 and left == 2 and grid.total() == 198
  expect finest(grid).values() == [74, 40, 22, 40, 22] and grid.get(cell(0, 1, 0)) == 124
  expect grid.patches(1) == patches
}

test "all of a step's moves happen at once" {
  var grid = row([8, 0, 0])
  expect grid.flow((border, first, _) => walled(border, first)) == 0
  expect grid == row([0, 8, 0])
}

test "a plain step may take a cell below zero" {
  var grid = row([8, 0, 0])
  expect grid.flow((border, _, _) => walled(border, 10)) == 0
  expect grid == row([-2, 0, 10])
}

data Tired {}

test "a rule's failure reaches the caller, and nothing changes" {
  var grid = pair_refined_at(cell(0, 1, 0)), asked = 0
  expect grid.flow((_, _, _) => {
    asked += 1
    if asked == 4 { fail Tired {} }
    1
  }) fails Tired {}

  expect asked == 4 and grid == pair_refined_at(cell(0, 1, 0))
}

test "a step changes nothing if a covered cell's sum doesn't fit" {
  var grid = pair_refined_at(cell(0, 1, 0), Int.max_value())
  before = grid
  expect grid.flow((border, _, _) => Int(border.second == cell(1, 2, 0))) fails Overflow {}
  expect grid == before
}

test "a step changes nothing if a new amount or the net amount doesn't fit" {
  var grid = row([Int.max_value(), Int.max_value()])
  var floats = row([F64.max_value(), F64.max_value()])
  before = (grid, floats)
  expect grid.flow((border, _, _) => walled(border, 1)) fails Overflow {}
  expect grid.flow((_, held, second) => if second is none { held / 4 } else { 0 }) fails Overflow {}
  expect floats.flow((_, _, second) => second else 0.0) fails Overflow {}
  expect floats.flow((_, held, second) => if second is none {
    held / 4.0
  } else {
    0.0
  }) fails Overflow {}

  expect (grid, floats) == before
}

test "a step over 2^61 locations takes no longer than its borders do" {
  var grid = pair_refined_at(cell(29, 1 << 29, 0))
  left = grid.flow((border, _, _) => border.length)
  expect left == 6 * (1 << 30) and grid.total() == 200 - left
}

fn depth(grid: Grid<Int>, at: Cell, amount: Int) -> Int {
  amount / (grid.footprint(at) else panic("a border's cells are in the grid")).area()
}

test "a rule may read a copy of the grid that it's stepping" {
  var grid = pair_refined_at(cell(0, 1, 0))
  before = grid
  left = grid.flow((border, first, _) => depth(before, border.first, first) - 25)
  expect left == 0 and grid == before
}
