import /support/cells { cell, rect }

// 4 by 2 coarse cells of 10 each, and so 16 by 8 locations.
fn small_grid() -> Grid<Int> {
  Grid<Int>.new(4, 2, 10, Options { levels: 3, fit: Fit { min_side: 1 } })
}

test "a new grid has only its coarse cells" {
  grid = small_grid()
  expect grid.patches(0) == [rect(0, 0, 4, 2)] and grid.patches(1).is_empty()
  expect grid.bounds(2) == rect(0, 0, 16, 8)
  expect grid.get(cell(0, 3, 1)) == 10 and grid.total() == 80
  expect grid.get(each(cell(0, 4, 0), cell(1, 0, 0), cell(-1, 0, 0), cell(3, 0, 0))) is none
}

test "refining shares an amount out, level by level" {
  var grid = small_grid()
  grid.regrid([cell(1, 2, 0)])
  expect grid.patches(1) == [rect(2, 0, 4, 2)] and grid.patches(2) == [rect(4, 0, 6, 2)]
  expect grid.get(cell(0, 1, 0)) == 10
  expect grid.get(cell(1, 2, 0)) == 3 and grid.get(cell(1, 3, 1)) == 2
  expect grid.get(cell(2, 4, 1)) == 1 and grid.get(cell(2, 5, 1)) == 0
}

test "regridding with no flags removes every patch" {
  var grid = small_grid()
  grid.regrid([cell(1, 2, 0)])
  grid.regrid([])
  expect grid == small_grid()
}

test "a flag that can't be covered is refused, and nothing changes" {
  var grid = small_grid()
  bad = each(
    cell(0, 4, 0),
    cell(1, 0, -1),
    cell(2, 0, 0),
    cell(-1, 0, 0),
    cell(Int.max_value(), 0, 0),
  )
  expect grid.regrid([cell(0, 0, 0), bad]) fails BadFlag { cell: refused } and refused == bad
  expect grid == small_grid()
}

test "a total that doesn't fit is refused" {
  expect Grid<Int>.new(2, 1, Int.max_value()).total() fails Overflow {}
}

test "reading a location gives the finest cell there" {
  var grid = small_grid()
  grid.regrid([cell(1, 2, 0)])
  (x, finest, amount) = each((3, cell(0, 0, 0), 10), (4, cell(2, 4, 1), 1), (6, cell(1, 3, 0), 3))
  expect grid.finest_at(Point { x, y: 1 }) == finest
  expect grid.amount_at(Point { x, y: 1 }) == amount
  expect grid.is_covered(cell(1, 2, 0)) and not grid.is_covered(finest)
}

test "there's nothing to read outside the grid" {
  grid = small_grid()
  x = each(-1, 16, Int.min_value(), Int.max_value())
  expect grid.amount_at(Point { x, y: 0 }) is none
  expect grid.footprint(cell(2, x, 0)) is none and not grid.is_covered(cell(0, x, 0))
}

expect small_grid().footprint(cell(1, 7, 3)) == rect(14, 6, 16, 8)

test "a change to a fine cell reaches the cells under it, and outlasts its patch" {
  var grid = small_grid()
  grid.regrid([cell(1, 2, 0)])
  grid.set(cell(2, 5, 1), 100)
  grid.add_at(Point { x: 7, y: 3 }, 1000)
  expect grid.get(cell(1, 2, 0)) == 103 and grid.get(cell(1, 3, 1)) == 1002

  grid.regrid([])
  expect grid.amount_at(Point { x: 5, y: 1 }) == 1110 and grid.total() == 1180
}

test "detail is kept when the patch around it changes shape" {
  var grid = small_grid()
  grid.regrid([cell(1, 2, 0)])
  grid.set(cell(2, 5, 1), 100)
  grid.regrid([cell(1, 1, 0), cell(1, 2, 0), cell(1, 2, 1)])
  expect grid.patches(2) == [rect(2, 0, 6, 4)]
  expect grid.get(cell(2, 5, 1)) == 100 and grid.get(cell(2, 4, 1)) == 1
}

test "only a finest cell can be set" {
  var grid = small_grid()
  grid.regrid([cell(0, 1, 0)])
  before = grid
  expect grid.set(each(cell(0, 1, 0), cell(1, 0, 0), cell(9, 0, 0)), 5) fails NotFinest { .. }
  expect grid.add_at(Point { x: 16, y: 0 }, 5) fails Outside { .. }
  expect grid == before
}

test "an overflow on any level changes nothing" {
  var grid = small_grid()
  grid.regrid([cell(1, 2, 0)])
  before = grid

  // The cells at this location hold 1, 3 and 10.
  expect grid.add_at(Point { x: 4, y: 0 }, Int.max_value() - each(0, 2, 9)) fails Overflow {}
  expect grid == before

  grid.add_at(Point { x: 4, y: 0 }, Int.max_value() - 10)
  expect grid.get(cell(0, 1, 0)) == Int.max_value()
}

test "floats whose sum doesn't fit are refused, and don't become infinite" {
  var grid = Grid<F64>.new(1, 1, 0.0)
  grid.regrid([cell(0, 0, 0)])
  grid.set(cell(1, 0, 0), F64.max_value())
  before = grid

  expect grid.set(cell(1, 1, 0), F64.max_value()) fails Overflow {}
  expect grid.add_at(Point { x: 0, y: 0 }, F64.max_value()) fails Overflow {}
  expect grid.map((_, _) => -F64.max_value()) fails Overflow {}
  expect grid == before
  expect Grid<F64>.new(2, 1, F64.max_value()).total() fails Overflow {}
}

test "map changes each finest cell, and adds up the covered ones" {
  var grid = small_grid()
  grid.regrid([cell(1, 2, 0)])
  halves = grid.map((_, amount) => F64(amount) / 2.0)
  expect halves.get(cell(2, 4, 0)) == 0.5 and halves.get(cell(1, 2, 0)) == 1.5
  expect halves.total() == 40.0
  expect grid.map((_, _) => 1).total() == 7 + 3 + 4
  expect grid.map((_, _) => Int.max_value()) fails Overflow {}
}

test "map reads its neighbors as they were" {
  var grid = small_grid().map((at, _) => at.x)
  grid = grid.map((at, _) => grid.get(Cell { ..at, x: at.x - 1 }) else -1)
  expect List<Int?>.filled_by(4, x => grid.get(cell(0, x, 0))) == [-1, 0, 1, 2]
}

test "flags_where keeps the detail that's still wanted, and stops at the last level" {
  var grid = small_grid()
  grid.set(cell(0, 0, 0), 1600)
  for _ in 0..3 { grid.regrid(grid.flags_where((_, amount) => amount > 50)) }
  expect grid.patches(2) == [rect(0, 0, 4, 4)]
}

test "each_finest goes from the coarsest level to the last, and row by row in a patch" {
  var grid = Grid<Int>.new(2, 1, 10, Options { fit: Fit { min_side: 1 } })
  grid.regrid([cell(0, 0, 0)])

  var shown = List<(Cell, Int)>()
  grid.each_finest((at, amount) => shown.push((at, amount)))
  expect shown == [
    (cell(0, 1, 0), 10),
    (cell(1, 0, 0), 3),
    (cell(1, 1, 0), 3),
    (cell(1, 0, 1), 2),
    (cell(1, 1, 1), 2),
  ]
}

data Found { cell: Cell }

test "a closure's failure reaches the caller" {
  grid = small_grid()
  expect grid.each_finest((at, _) => if at.x == 2 { fail Found { cell: at } }) fails Found {
    cell: Cell { y: 0, .. },
  }

  expect grid.map((at, amount) => if at.x == 2 {
    fail Found { cell: at }
  } else {
    amount
  }) fails Found { .. }
}

test "the deepest grid can be refined, read and coarsened in its far corner" {
  var grid = Grid<Int>.new(1, 1, Int.min_value(), Options { levels: 32 })
  last = (1 << 31) - 1
  grid.regrid([cell(30, last / 2, last / 2)])
  expect grid.finest_at(Point { x: last, y: last }) == cell(31, last, last)

  grid.add_at(Point { x: last, y: last }, 5)
  grid = grid.map((_, amount) => amount)
  grid.regrid([])
  expect grid.total() == Int.min_value() + 5
}
