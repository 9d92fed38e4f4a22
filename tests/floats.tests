// Nothing is proved about the totals of floats, so this checks them after each random step. It
// counts in units of a size that's drawn too, so that its own sums always fit.
import patchgrid { Border, Cell, Fit, Grid, Options, Overflow, Point }

type Ratio = Int where 2 <= it <= 4
type Units = Int where -15 <= it <= 15
type Place = Int where 0 <= it < 32

table Unit | size: F64 {
  tiny     | 1e-300
  ordinary | 0.1
  huge     | F64.max_value() / 16.0
}

type Step =
  | flag(Place, Place)
  | drop_flags
  | add(Place, Place, Units)
  | set(Place, Place, Units)
  | level_out(Units)
  | flow(Units)

// In units. This is far more than rounding loses here, and far less than any cell's share.
const rounding = 1e-9

fn finest_cells(grid: Grid<F64>, unit: Unit) -> List<(Cell, F64)> {
  var cells = List<(Cell, F64)>()
  grid.each_finest((cell, amount) => cells.push((cell, amount / unit.size)))
  cells
}

fn location_in(grid: Grid<F64>, x: Place, y: Place) -> Point {
  Point { x: x % grid.bounds(2).right, y: y % grid.bounds(2).bottom }
}

fn total_units(grid: Grid<F64>, unit: Unit) -> F64 {
  finest_cells(grid, unit).sum(((_, units)) => units)
}

// The amount runs along the top row of cells, and out through the right edge.
fn flow_units(border: Border, units: Units) -> F64 {
  is_open = border.side == :right and border.first.y == 0 and (border.second?.y else 0) == 0
  if is_open { F64(units) } else { 0.0 }
}

fn take_step(edit grid: Grid<F64>, step: Step, unit: Unit) {
  match step {
    :flag(x, y) => {
      flags = grid.flags_where((cell, _) => grid.is_covered(cell))
      grid.regrid(flags + [grid.cell_at(1, location_in(grid, x, y))])
    }
    :drop_flags => grid.regrid([])
    :add(x, y, units) => grid.add_at(location_in(grid, x, y), F64(units) * unit.size)
    :set(x, y, units) => {
      cell = grid.finest_at(location_in(grid, x, y)) else panic("the location is in the grid")
      grid.set(cell, F64(units) * unit.size)
    }
    :level_out(units) => grid = grid.map((_, _) => F64(units) * unit.size / 8.0)
    :flow(units) => {
      before = total_units(grid, unit)
      left = grid.flow((border, _, _) => flow_units(border, units) * unit.size)
      expect (total_units(grid, unit) + left / unit.size - before).abs() < rounding
    }
  }
}

// No sum that the step takes can be further from 0 than this many units.
fn largest_sum(step: Step, finest: [(Cell, F64)]) -> F64 {
  held = finest.sum(((_, units)) => units.abs())
  match step {
    :add(_, _, units) | :set(_, _, units) => held + F64(units.abs())
    :level_out(units) => F64(units.abs() * finest.size) / 8.0
    :flow(units) => held + F64(2 * units.abs())
    :flag(_, _) | :drop_flags => 0.0
  }
}

fn check_sums(grid: Grid<F64>, unit: Unit) {
  var sums = Map<Cell, F64>()
  for (cell, units) in finest_cells(grid, unit) {
    ground = grid.footprint(cell) else panic("a finest cell is in the grid")
    corner = Point { x: ground.left, y: ground.top }
    for level in 0..=cell.level {
      sums.get_or_insert(grid.cell_at(level, corner), 0.0) += units
    }
  }

  for cell, sum in sums {
    expect grid.get(cell) is some(held)
      and held.is_finite()
      and (held / unit.size - sum).abs() < rounding
  }
}

test "every cell of floats holds the sum of its finest ones, or the call is refused" (
  ratio: Ratio,
  unit: Unit,
  steps: [Step; 16],
) {
  var grid = Grid<F64>.new(2, 1, unit.size, Options { levels: 3, ratio, fit: Fit { min_side: 1 } })
  for step in steps {
    before = grid
    take_step(edit grid, step, unit) catch e {
      expect e is Overflow(_) and grid == before
      expect largest_sum(step, finest_cells(grid, unit)) + rounding > F64.max_value() / unit.size
    }

    check_sums(grid, unit)
  }
}
