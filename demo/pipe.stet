// A burst pipe gets finer cells, which stay while the water there is deep.
import patchgrid { Grid, Options, Point }

fn main() {
  // 8 by 8 coarse cells of 10 liters. Each level is twice as fine, so there are 32 by 32 locations.
  var water = Grid<Int>.new(8, 8, 10, Options { levels: 3 })

  // Cover the level 1 cell at a burst pipe with level 2 cells, and pour water into one of those.
  pipe = Point { x: 13, y: 6 }
  water.regrid([water.cell_at(1, pipe)])
  water.add_at(pipe, 500)
  report(water, pipe)

  // Keep detail wherever it's deep. Cells that stay keep what they held.
  water.regrid(water.flags_where((_, liters) => liters > 100))
  report(water, pipe)

  // With no flags, the finer cells are added back together.
  water.regrid([])
  report(water, pipe)
}

fn report(water: Grid<Int>, location: Point) {
  if water.finest_at(location) is some(cell) and water.get(cell) is some(liters) {
    Console.print("{liters} liters on level {cell.level}, of {water.total()}")
  }
}
