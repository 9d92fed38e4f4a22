// The harms that must never happen, worded by what a user can ask a grid and not by how it works.
// This file is only here for its proofs.
import ./patchgrid { Border, Cell, Grid, Options, Point }

// What the finest cells on a cell hold between them.
spec fn finest_sum(grid: Grid<Int>, cell: Cell) -> Int {
  decreases (levels_above(grid, cell), grid.ratio() * grid.ratio() + 1)

  if grid.is_covered(cell) {
    children_sum(grid, cell, grid.ratio() * grid.ratio())
  } else {
    grid.units_in(cell)
  }
}

// The same, for the first few cells of the next level that lie on it.
spec fn children_sum(grid: Grid<Int>, cell: Cell, count: Int) -> Int {
  require grid.is_covered(cell) and 0 <= count <= grid.ratio() * grid.ratio()
  decreases (levels_above(grid, cell), count)

  if count == 0 { return 0 }
  children_sum(grid, cell, count - 1) + finest_sum(grid, grid.child(cell, count - 1))
}

spec fn levels_above(grid: Grid<Int>, cell: Cell) -> Int {
  max(0, grid.level_count() - 1 - cell.level)
}

// No level ever shows more or less than the finest cells hold.
pub proof fn levels_agree(grid: Grid<Int>, cell: Cell) {
  decreases levels_above(grid, cell)

  claim finest_sum(grid, cell) == grid.units_in(cell)

  if grid.is_covered(cell) {
    parts = grid.ratio() * grid.ratio()
    prove every part in 0..parts {
      finest_sum(grid, grid.child(cell, part)) == grid.units_in(grid.child(cell, part))
    } by {
      levels_agree(grid, grid.child(cell, part))
    }

    prove every count in 0..=parts {
      children_sum(grid, cell, count)
        == range_list(0, count).sum(part => grid.units_in(grid.child(cell, part)))
    }

    grid.covered_cell_holds_its_sum(cell)
  }
}

// Regridding never makes or loses a unit, or moves one to another coarse cell.
pub fn regrid_conserves(edit grid: Grid<Int>, flags: [Cell], x: Int, y: Int) {
  spec coarse = Cell { level: 0, x, y }

  claim finest_sum(grid, coarse) == finest_sum(old grid, coarse)

  proof levels_agree(grid, coarse)
  grid.regrid(flags)

  // Both sums equal the coarse cell, which a regrid leaves alone.
  proof levels_agree(grid, coarse)
}

// Regridding never changes a cell that's there both before and after.
pub fn regrid_keeps_detail(edit grid: Grid<Int>, flags: [Cell], cell: Cell) {
  claim if (old grid).get(cell) is some(before) and grid.get(cell) is some(after) {
    after == before
  }

  grid.regrid(flags)
}

// No location in a flagged cell is left at that cell's detail, or less.
pub fn regrid_leaves_no_flag_coarse(
  edit grid: Grid<Int>,
  flags: [Cell],
  flag: Cell,
  location: Point,
) {
  claim if succeeds
      and flags.has(flag)
      and grid.footprint(flag) is some(ground)
      and ground.has(location) {
    grid.finest_at(location) is some(finest) and finest.level > flag.level
  }

  grid.regrid(flags)

  // The location's cell on the next level lies on the flag, and so is in a patch.
  proof if flags.has(flag) and grid.footprint(flag) is some(ground) and ground.has(location) {
    prove 0 <= flag.level < grid.level_count() - 1 and grid.cell_at(flag.level, location) == flag
    prove grid.get(grid.cell_at(flag.level + 1, location)) is not none
  }
}

// Adding detail never makes or loses a unit, or moves one out of any cell that was there.
pub fn add_detail_conserves(edit grid: Grid<Int>, flags: [Cell], cell: Cell) {
  claim if (old grid).get(cell) is not none { finest_sum(grid, cell) == finest_sum(old grid, cell) }

  proof levels_agree(grid, cell)
  grid.add_detail(flags)

  // Both sums equal the cell's own amount, which stays.
  proof levels_agree(grid, cell)
}

// Adding the same detail again never changes anything, or is refused. This returns the grid from in
// between.
pub fn add_detail_twice(edit grid: Grid<Int>, flags: [Cell]) -> Grid<Int> {
  claim if succeeds { identical(grid, result) } else { identical(grid, old grid) }

  grid.add_detail(flags)
  once = copy grid
  grid.add_detail(flags)
  once
}

// Whatever is added at a location can be read there, and shows in the total.
pub fn add_at_loses_nothing(edit grid: Grid<Int>, location: Point, amount: Int) {
  claim if succeeds {
    (old grid).amount_at(location) is some(before)
      and grid.amount_at(location) is some(after)
      and after == before + amount
  }

  claim if succeeds and (old grid).total() returns before and grid.total() returns after {
    after == before + amount
  }

  grid.add_at(location, amount)
}

// A map never gives one location the result for another, or leaves it as it was.
pub fn map_reaches_every_location(grid: Grid<Int>, location: Point) -> Grid<Int> {
  claim if succeeds and grid.amount_at(location) is some(before) {
    result.amount_at(location) == before / 2
  }

  halves = grid.map((_, amount) => amount / 2)

  // The patches are the same, so each grid has the other's finest cell.
  prove if grid.finest_at(location) is some(cell) {
    halves.get(halves.cell_at(cell.level, location)) is not none
  }

  prove if halves.finest_at(location) is some(cell) {
    grid.get(grid.cell_at(cell.level, location)) is not none
  }

  halves
}

// A cell's neighbor never misses a border between them, or sees it twice.
pub proof fn neighbors_agree(grid: Grid<Int>, cell: Cell, neighbor: Cell, border: Border) {
  claim if grid.borders_of(cell) returns own and own.has(border) and border.has(neighbor) {
    grid.borders_of(neighbor).count_of(border) == 1
  }
}

// No step makes or loses a unit. The rule is a table, so that it may give any answers.
pub fn steps_conserve(edit grid: Grid<Int>, answers: Map<Border, Int>, is_limited: Bool) -> Int {
  claim if succeeds and (old grid).total() returns before and grid.total() returns after {
    before == after + result
  }

  if is_limited {
    grid.flow_limited((border, _, _) => answers[border])
  } else {
    grid.flow((border, _, _) => answers[border])
  }
}

// A limited step never leaves a cell with less than nothing, or deepens a debt.
pub fn ints_never_go_below_zero(edit grid: Grid<Int>, answers: Map<Border, Int>, cell: Cell) {
  claim if (old grid).is_finest(cell) { grid.units_in(cell) >= min((old grid).units_in(cell), 0) }

  _ = grid.flow_limited((border, _, _) => answers[border])
}

// Rounding never takes a float below zero in a limited step.
pub fn floats_never_go_below_zero(edit grid: Grid<F64>, answers: Map<Border, F64>, cell: Cell) {
  claim if (old grid).is_finest(cell) and (old grid).get(cell) is some(before) and before >= 0.0 {
    grid.get(cell) is some(after) and not (after < 0.0)
  }

  _ = grid.flow_limited((border, _, _) => answers[border])
}

// An answer of NaN never gets into the grid, or goes unnoticed.
pub fn nan_stops_a_step(edit grid: Grid<F64>, answers: Map<Border, F64>, is_limited: Bool) {
  claim every border, answer in answers {
    if (old grid).is_border(border) and answer.is_nan() { fails and identical(grid, old grid) }
  }

  if is_limited {
    _ = grid.flow_limited((border, _, _) => answers[border])
  } else {
    _ = grid.flow((border, _, _) => answers[border])
  }
}

// No fine cell hangs over a hole in the level below.
pub proof fn every_cell_has_one_under_it(grid: Grid<Int>, level: Int, location: Point) {
  require 1 <= level < grid.level_count() and grid.get(grid.cell_at(level, location)) is not none

  claim grid.get(grid.cell_at(level - 1, location)) is not none

  point = grid.cell_at(level, location).point()
  prove every patch in grid.patches(level) {
    if patch.has(point) {
      patch.coarsened(grid.ratio()).has(point.coarsened(grid.ratio()))
    }
  }
}

// No cell is in two patches.
pub proof fn no_cell_is_shared(grid: Grid<Int>, level: Int, point: Point, first: Int, second: Int) {
  require 0 <= level < grid.level_count() and 0 <= first < second < grid.patches(level).size

  claim not (grid.patches(level)[first].has(point) and grid.patches(level)[second].has(point))
}

// No argument makes a call panic, but for an empty grid or a level that isn't there. Running out of
// memory or stack is left out. These take plain Ints, since a ranged type would assume too much.

pub fn new_never_panics(width: Int, height: Int, amount: Int, options: Options) -> Grid<Int> {
  require width >= 1 and height >= 1

  claim never panics

  Grid<Int>.new(width, height, amount, options)
}

pub fn reads_never_panic(grid: Grid<Int>, cell: Cell, location: Point) {
  claim never panics

  _ = (grid.get(cell), grid.is_covered(cell), grid.footprint(cell), grid.amount_at(location))
  if 0 <= cell.level < grid.level_count() {
    _ = (grid.bounds(cell.level), grid.patches(cell.level), grid.cell_at(cell.level, location))
  }

  _ = grid.total()
}

pub fn walks_never_panic(grid: Grid<Int>) -> Grid<Int> {
  claim never panics

  grid.each_finest((_, _) => {})
  _ = grid.flags_where((_, amount) => amount > 0)
  grid.map((cell, amount) => amount +% cell.x)
}

pub fn set_never_panics(edit grid: Grid<Int>, cell: Cell, amount: Int) {
  claim never panics except ["deep recursion"]

  grid.set(cell, amount)
}

pub fn add_at_never_panics(edit grid: Grid<Int>, location: Point, amount: Int) {
  claim never panics except ["deep recursion"]

  grid.add_at(location, amount)
}

pub fn regrid_never_panics(edit grid: Grid<Int>, flags: [Cell]) {
  claim never panics except ["deep recursion"]

  grid.regrid(flags)
}

pub fn add_detail_never_panics(edit grid: Grid<Int>, flags: [Cell]) {
  claim never panics except ["deep recursion"]

  grid.add_detail(flags)
}

pub fn borders_never_panic(grid: Grid<Int>, cell: Cell) -> List<Border> {
  claim never panics

  grid.each_border(_ => {})
  grid.borders_of(cell)
}

pub fn steps_never_panic(edit grid: Grid<Int>, answers: Map<Border, Int>) {
  claim never panics

  _ = grid.flow((border, _, _) => answers.get(border) else 0)
  _ = grid.flow_limited((border, _, _) => answers.get(border) else 0)
}
