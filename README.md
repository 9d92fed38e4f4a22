# patchgrid
A coarse grid, overlaid with nested rectangular patches of finer cells, for flood models, density
maps and anything else that needs detail in only a few places. You flag the cells that need it. The
grid covers them with patches, cuts a patch in two wherever too much of it is unflagged, and carries
amounts between the levels so that totals are kept.

## Start here
Add this folder to your program with `stet add DIR local/patchgrid`.

```stet
import local/patchgrid { Grid, Options, Point }

fn main() {
  // 8 by 8 coarse cells of 10 liters. Each level is twice as fine, so there are 32 by 32 locations.
  var water = Grid<Int>.new(8, 8, 10, Options { levels: 3 })

  // Cover the level 1 cell at a burst pipe with level 2 cells, and pour water into one of those.
  pipe = Point { x: 13, y: 6 }
  water.regrid([water.cell_at(1, pipe)])
  water.add_at(pipe, 500)
  report(water, pipe)  // 501 liters on level 2, of 1140

  // Keep detail wherever it's deep. Cells that stay keep what they held.
  water.regrid(water.flags_where((_, liters) => liters > 100))
  report(water, pipe)  // 501 liters on level 2, of 1140

  // With no flags, the finer cells are added back together.
  water.regrid([])
  report(water, pipe)  // 510 liters on level 0, of 1140
}

fn report(water: Grid<Int>, location: Point) {
  if water.finest_at(location) is some(cell) and water.get(cell) is some(liters) {
    Console.print("{liters} liters on level {cell.level}, of {water.total()}")
  }
}
```

demo/main.stet draws a density map: `stet build demo/main.stet -o tmp/demo && tmp/demo`.

## Cells, locations and options
Level 0 is the coarse grid. A `Cell { level, x, y }` is counted in its own level's cells, from the
top left. A *location* is a `Point` that's counted in cells of the last level, whether or not there's
a patch there. A cell holds an amount, and not a density, so one that's covered holds the sum of its
finer cells.

| Option | Default | Meaning |
|-|-|-|
| `levels` | 2 | How many levels there can be, counting the coarse grid. |
| `ratio` | 2 | How many finer cells lie along each side of a coarser one. |
| `fit.fill_percent` | 70 | A patch is cut in two if less than this much of it is flagged. |
| `fit.min_side` | 2 | A patch's shortest side, in cells of the level below it. A patch is too small to cut once both sides are under twice this. |

| Call | What it does |
|-|-|
| `regrid(flags)` | Replaces **all** the patches with ones that cover these cells, so flag again what you want to keep. A flagged cell needn't exist yet. |
| `flags_where(test)` | Lists the cells, covered or not, that pass a test and aren't on the last level. |
| `finest_at(location)`, `amount_at(location)` | The finest cell there, or its amount. None outside the grid. |
| `get(cell)`, `is_covered(cell)` | A cell's amount, or none if no patch has it, and whether finer cells lie on it. |
| `set(cell, amount)`, `add_at(location, amount)` | Changes a finest cell, and the sums under it. |
| `map(change)` | A new grid with every finest cell changed. `change` may read neighbors from the old one. |
| `each_finest(visit)`, `total()` | Visits the finest cells, or adds them up. |
| `patches(level)`, `bounds(level)` | A level's patches, or the whole grid, as `Rect`s of that level's cells. |
| `cell_at(level, location)`, `footprint(cell)` | From a location to its cell on a level, and from a cell to its locations. |

A call that fails changes nothing. The failures are `BadFlag` (outside the grid, or on the last
level), `NotFinest`, `Outside`, `Overflow`, and `TooLarge` (over 2^31 locations on a side). Giving
`patches`, `bounds` or `cell_at` a level that the grid doesn't have is a panic.

## Your own amounts
`Int` and `F64` are built in. An `Int` is shared evenly, and its remainder goes to the first cells,
so 10 becomes 3, 3, 2 and 2. For any other type or rule, write the two functions:

```stet
import local/patchgrid { Amount }

data Flood { liters: Int, silt: F64 }

Flood is Amount {
  // What finer cell number `part` gets, of `parts` that are numbered row by row.
  fn share(self, part: Int, parts: Int) -> Flood {
    Flood { liters: @liters.share(part, parts), silt: @silt.share(part, parts) }
  }

  // None means that the sum doesn't fit.
  fn plus(self, other: Flood) -> Flood? {
    Flood { liters: try @liters.plus(other.liters), silt: @silt + other.silt }
  }

  // Optional. With this line, your program's proof fails if those two could lose a liter.
  spec fn units(self) -> Int { @liters }
}
```

Without `units`, nothing checks that your shares add up. With it, and shares that aren't an `Int`'s,
also give `unit_shares`, which src/amount.stet describes.

## What's proved
These hold for every call that returns. The claims are in patchgrid.stet and proved.stet.
- After a regrid, every flagged cell is covered by finer cells. It refuses only a flag that's
  outside the grid or on the last level.
- Patches on one level never overlap, and each lies within a patch of the level below.
- After a regrid, every patch above the coarse grid has a flagged cell under it, and meets the fill
  target or is too small to cut. The cells under a finer flag count as flagged.
- With whole numbers, every covered cell holds exactly the sum of the finest cells on it. Regridding
  never makes or loses a unit, or moves one to another coarse cell.
- A cell that's there before and after a regrid keeps its amount.
- Reading a location gives the finest cell there.
- `set` changes no other finest cell, and a `set`, `add_at` or `regrid` that fails changes nothing.

## What's only tested
- Where cuts fall, that a full enough patch isn't cut, and that no patch is below the minimum size.
- What `new`, `add_at` and `map` put in the cells, which finer cell gets which share, and which cells
  `each_finest` and `flags_where` visit.
- That `Overflow` and `TooLarge` come only when something doesn't fit.
- That no valid call panics. Indexes and arithmetic that aren't proved are checked at run time.

tests/model.tests runs random steps against a plain model. Totals of floats are kept only up to
rounding, and nothing is proved about them.

## Speed
Each patch is one dense list, and a read takes one hash lookup for each level. bench/main.stet times
a grid of 1024 by 1024 coarse cells and four levels, and one run of it gave:

| Flags | Patches | Regrid | Read | Add | Map |
|-|-|-|-|-|-|
| 243,000 in a ring | 2,293 | 65 ms | 0.2 µs | 0.3 µs | 48 ms |
| 525,000 at random | 135,251 | 290 ms | 0.3 µs | 0.7 µs | 160 ms |
