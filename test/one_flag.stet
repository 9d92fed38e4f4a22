// Adds one flag to large grids where it has no room, and limits what that changes and its time.
import patchgrid { Cell, Fit, Grid, Options, Rect }
import random
import /support/cells { cell, cells_in, rect }
import /support/lattices { Lattice }
import /support/timing { time }

// Cells and patches are counted over all the levels above the coarse grid.
data Limits { added_cells: Int = 160, replaced_patches: Int = 100, patches_left: Int? = none }

const few_patches = Limits { patches_left: 20 }

fn regridded(width: Int, height: Int, levels: Int, flags: [Cell]) -> Grid<Int> {
  var grid = Grid<Int>.new(width, height, 16, Options { levels })
  grid.regrid(flags)
  grid
}

fn all_patches(grid: Grid<Int>) -> Set<(Int, Rect)> {
  var patches = Set<(Int, Rect)>()
  for level in 1..grid.level_count() {
    patches.extend(grid.patches(level).map(patch => (level, patch)))
  }

  patches
}

fn cell_count(patches: Set<(Int, Rect)>) -> Int { patches.keys().sum(((_, patch)) => patch.area()) }

fn keeps_every_cell(before: Grid<Int>, after: Grid<Int>) -> Bool {
  var changed = 0
  before.each_finest((at, amount) => changed += Int(after.get(at) != amount))
  changed == 0
}

// Tries each flag alone, and returns how many break a limit.
fn failures(name: Str, before: Grid<Int>, flags: [Cell], limits: Limits) -> Int {
  flags.count(flag => {
    // The better of two times counts, since other scripts run beside this one.
    var after = copy before, again = copy before
    taken = min(time(() => after.add_detail([flag])), time(() => again.add_detail([flag])))
    (old_patches, patches) = (all_patches(before), all_patches(after))
    added = cell_count(patches) - cell_count(old_patches)
    replaced = old_patches.difference(patches).size
    Console.print("{name} at {(flag.level, flag.x, flag.y)}: {taken.ms()} ms, {added} cells added,")
    Console.print("  {replaced} of {old_patches.size} patches replaced, {patches.size} left")

    taken >= 1s
      or added > limits.added_cells
      or replaced > limits.replaced_patches
      or (limits.patches_left is some(most) and patches.size > most)
      or not (after.is_covered(flag) and keeps_every_cell(before, after))
  })
}

fn corners(level: Int, low: Int, high: Int) -> List<Cell> {
  [cell(level, low, low), cell(level, high, low), cell(level, low, high), cell(level, high, high)]
}

fn at_corners() -> Int {
  square = regridded(1000, 1000, 2, cells_in(0, rect(1, 1, 999, 999)))
  finer_square = regridded(1000, 1000, 3, cells_in(1, rect(501, 501, 1499, 1499)))
  failures("square", square, corners(0, 0, 999), few_patches)
    + failures("finer square", finer_square, corners(1, 500, 1499), few_patches)
}

fn lattice_of_fives(side: Int) -> Grid<Int> {
  Lattice { patch: (5, 5), hole: (2, 1) }.grid(side, Options { fit: Fit { min_side: 5 } })
}

fn lattice_of_twos(side: Int) -> Grid<Int> {
  Lattice { patch: (2, 2), hole: (1, 1) }.grid(side, Options {})
}

fn in_lattices() -> Int {
  wider = Limits { added_cells: 1000 }
  failures("160 of fives", lattice_of_fives(160), [cell(0, 90, 71)], wider)
    + failures("80 of fives", lattice_of_fives(80), [cell(0, 38, 39), cell(0, 36, 44)], wider)
    + failures("100 of twos", lattice_of_twos(100), [cell(0, 52, 50)], Limits {})
    + failures("200 of twos", lattice_of_twos(200), [cell(0, 102, 100)], Limits {})
}

fn under_finer_levels() -> Int {
  (flooded, origin) = (cells_in(0, rect(1, 0, 1000, 8)), [cell(0, 0, 0)])
  strip = regridded(1000, 8, 3, flooded + cells_in(1, rect(4, 3, 2000, 5)))
  deep_strip = regridded(1000, 8, 5, flooded + cells_in(3, rect(16, 15, 8000, 17)))
  lake = regridded(256, 256, 3, cells_in(0, rect(1, 1, 256, 256)) + cells_in(1, rect(3, 3, 9, 512)))
  failures("strip", strip, origin, few_patches)
    + failures("deep strip", deep_strip, origin, few_patches)
    + failures("lake", lake, origin, few_patches)
}

// Each patch is 2 cells out of line with the one before, or just 1 in the middle row and column.
fn faulted_lattice(side: Int) -> Grid<Int> {
  lattice = Lattice { patch: (4, 4), hole: (2, 2), origin: side / 2, fault: 1 }
  lattice.grid(side, Options { fit: Fit { min_side: 4 } })
}

fn crowded_levels() -> Grid<Int> {
  var grid = Grid<Int>.new(50, 50, 16, Options { levels: 3, fit: Fit { min_side: 5 } })
  var rng = random.new(3993)
  for _ in 0..1354 {
    level = rng.below(2)
    grid.add_detail([cell(level, rng.below(50 << level), rng.below(50 << level))])
  }

  grid
}

// These are README.md's examples of where a flag's changes don't stay near it.
fn at_the_limits() -> Int {
  one_row = Limits { added_cells: 1600, replaced_patches: 120 }
  failures("faulted", faulted_lattice(400), [cell(0, 203, 204)], one_row)
    + failures("crowded", crowded_levels(), [cell(1, 34, 19)], Limits { added_cells: 1600 })
}

fn main() -> u8 {
  if at_corners() + in_lattices() + under_finer_levels() + at_the_limits() == 0 { 0 } else { 1 }
}
