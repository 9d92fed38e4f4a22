// Grids whose small patches are packed so tightly that a flag between them has no room.
import patchgrid { Cell, Grid, Options }
import ./cells { cells_in, rect }

// Each hole has four patches around it, like the sails of a windmill, so none can simply grow.
pub data Lattice {
  // These are a width and a height, in coarse cells.
  patch: (Int, Int),
  hole: (Int, Int),
  // This is 1 if the rows slope down to the right, or -1 if they slope up.
  tilt: Int = 1,
  // The patch in row 0 and column 0 has this as its left and its top.
  origin: Int = 0,
  // The row and the column of holes just after that patch are thinner by this much.
  fault: Int = 0,
}

// A square grid, with each of the lattice's patches that fits in it.
pub fn Lattice.grid(self, side: Int, options: Options) -> Grid<Int> {
  (width, height) = @patch
  var flags_by_top = List.filled(side, List<Cell>())
  for row in -side..side {
    for column in -side..side {
      left = @origin + column * width - @shift(row, @hole.0)
      top = @origin + row * height + @shift(column, @hole.1)
      if min(left, top) < 0 or max(left + width, top + height) > side { continue }
      flags_by_top[top].append(cells_in(0, rect(left, top, left + width, top + height)))
    }
  }

  // Patches that touch are added in separate calls, or they would be cut another way.
  var grid = Grid<Int>.new(side, side, 16, options)
  for flags in flags_by_top { grid.add_detail(flags) }
  grid
}

// How far this many holes put a patch out of line with the one at the origin.
fn Lattice.shift(self, holes: Int, thickness: Int) -> Int {
  @tilt * (holes * thickness - if holes > 0 { @fault } else { 0 })
}
