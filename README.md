# patchgrid
This is a Stet package for flood models, density maps and anything else that needs fine detail in
only a few places. It keeps a coarse, two-dimensional grid, overlaid with nested rectangular patches
of finer cells. You flag the cells that need detail. The grid covers them with patches, cuts a patch
in two wherever too much of it is unflagged, and carries amounts between the levels so that totals
are kept. It also moves amounts between neighboring cells, by a rule that you give.

## Start here
In an empty folder, make a program and add this package to it. Replace `../patchgrid` with the path
of the folder that holds this README.

```sh
stet new . tool empty
stet add ../patchgrid local/patchgrid
```

Replace all of src/main.stet with this:

```stet
import local/patchgrid { Grid, Options, Point }

fn main() {
  // 8 by 8 coarse cells of 10 liters. Each level is twice as fine, so there are 32 by 32 locations.
  var water = Grid<Int>.new(8, 8, 10, Options { levels: 3 })

  // Cover the level 1 cell at a burst pipe with level 2 cells, and pour water into one of those.
  pipe = Point { x: 13, y: 6 }
  water.regrid([water.cell_at(1, pipe)])
  water.add_at(pipe, 500)
  report(water, pipe)

  // Keep detail wherever it's deep. Cells that stay keep what they held.
  water.regrid(water.flags_where((_, liters) => liters > 100))
  report(water, pipe)

  // With no flags, the finer cells are added back together.
  water.regrid([])
  report(water, pipe)
}

fn report(water: Grid<Int>, location: Point) {
  if water.finest_at(location) is some(cell) and water.get(cell) is some(liters) {
    Console.print("{liters} liters on level {cell.level}, of {water.total()}")
  }
}
```

Then run `stet run`, which prints:

```
501 liters on level 2, of 1140
501 liters on level 2, of 1140
510 liters on level 0, of 1140
```

To see a density map, run `stet run demo/main.stet` in this package's own folder.

## Cells, locations and options
Level 0 is the coarse grid. A `Cell { level, x, y }` is counted in its own level's cells, from the
top left. A *location* is a `Point` of two whole numbers, which count cells of the last level, whether
or not there's a patch there. A cell holds an amount, and not a density. So a *covered* cell, which
has finer ones on it, holds their sum. Any other is a *finest* cell.

| Option | Default | Range | Meaning |
|-|-|-|-|
| `levels` | 2 | 1 or more | How many levels there can be, counting the coarse grid. |
| `ratio` | 2 | 2 to 2^31 | How many finer cells lie along each side of a coarser one. |
| `fit.fill_percent` | 70 | 0 to 100 | A patch is cut in two if less than this much of it is flagged. |
| `fit.min_side` | 2 | 1 to 2^31 | A patch's shortest side, in cells of the level below it. A patch is too small to cut once both sides are under twice this. |

| Call | What it does |
|-|-|
| `regrid(flags)` | Replaces **all** the patches with ones that cover these cells, so flag again what you want to keep. A flagged cell needn't exist yet. |
| `add_detail(flags)` | Covers these cells too, and keeps every cell that the grid has. See below. |
| `flags_where(test)` | Lists the cells, covered or not, that pass a test and aren't on the last level. |
| `finest_at(location)`, `amount_at(location)` | The finest cell there, or its amount. None outside the grid. |
| `get(cell)`, `is_covered(cell)` | A cell's amount, or none if no patch has it, and whether finer cells lie on it. |
| `set(cell, amount)`, `add_at(location, amount)` | Changes a finest cell, and the sums under it. |
| `map(change)` | A new grid with every finest cell changed. `change` may read neighbors from the old one. |
| `each_finest(visit)`, `total()` | Visits the finest cells, or adds them up. |
| `each_border(visit)`, `borders_of(cell)` | Visits every border, or lists a finest cell's. |
| `flow(rule)`, `flow_limited(rule)` | Moves amounts across every border, and returns the net amount that left the grid. |
| `patches(level)`, `bounds(level)` | A level's patches, or the whole grid, as `Rect`s of that level's cells. |
| `cell_at(level, location)`, `footprint(cell)` | From a location to its cell on a level, and from a cell to its locations. |

A call that fails changes nothing. The failures are `BadFlag` (outside the grid, or on the last
level), `NotFinest`, `Outside`, `Overflow`, `NanAnswer` (from a step of floats), and `TooLarge`
(over 2^31 locations on a side).

These mistakes are panics, so check any such number that comes from outside:
- A width or height below 1, or an option that's out of its range.
- Giving `patches`, `bounds` or `cell_at` a level that the grid doesn't have.

## Moving amounts between cells
A *step* asks your rule how much crosses each border between finest cells, and then makes all of
those moves at once. Take one with `flow`, or with `flow_limited` if no cell may give more than it
held. This program steps, regrids and drains. Put it in src/main.stet, and run it as before:

```stet
// A burst tank floods a yard, which has walls on three sides and drains through its right edge.
import local/patchgrid { Border, Cell, Grid, Options, Point }

fn main() {
  var water = Grid<Int>.new(6, 4, 0, Options { levels: 3 })
  water.add_at(Point { x: 9, y: 6 }, 1_000_000)

  var drained = 0
  for minute in 1..=3 {
    water.regrid(water.flags_where((cell, liters) => depth(water, cell, liters) > 500))

    // A rule can't read the grid that it's changing, so this one measures its cells on a copy.
    yard = copy water
    for _ in 0..300 {
      drained += water.flow_limited(
        (border, first, second) => crossing(yard, border, first, second)
      )
    }

    Console.print("minute {minute}: {water.total()} liters in the yard, {drained} drained")
  }
}

// Water runs from the deeper cell to the shallower one.
fn crossing(yard: Grid<Int>, border: Border, first: Int, second: Int?) -> Int {
  first_depth = depth(yard, border.first, first)
  if border.second is some(neighbor) and second is some(liters) {
    return (first_depth - depth(yard, neighbor, liters)) * border.length / 4
  }

  if border.side == :right { first_depth * border.length } else { 0 }
}

// In liters for each location.
fn depth(yard: Grid<Int>, cell: Cell, liters: Int) -> Int {
  ground = yard.footprint(cell) else panic("the cell is in the grid")
  liters / ground.area()
}
```

It prints:

```
minute 1: 287732 liters in the yard, 712268 drained
minute 2: 121556 liters in the yard, 878444 drained
minute 3: 39268 liters in the yard, 960732 drained
```

### Borders
Two finest cells have one border if they share a stretch of edge, whatever their levels or patches.
A corner doesn't count. Each side of a finest cell that lies on the grid's edge is an *outer* border.

| `Border`'s field | Meaning |
|-|-|
| `first` | The left or upper cell, or an outer border's only one. |
| `second` | The other cell, or none for an outer border. |
| `side` | Which side of `first` it's on: `:left`, `:right`, `:top` or `:bottom`. Its type is `Direction`. |
| `length` | In locations. |

`borders_of(cell)` lists the left, right, top and then bottom ones, and goes along each side from the
top or left. It fails with `NotFinest` where `set` would. `each_border` takes the cells in the order
of `each_finest`, and visits the borders of which each is the first.

### What a step does
`flow(rule)` takes one step. It calls `rule(border, first, second)` once for each border, in that
order, with what the two cells held before the step. `second` is none on an outer border, so that's
where a separate rule for those goes. The answer is taken from the first cell and added to the
second, and a negative one flows the other way. On an outer border, positive leaves the grid,
negative comes in, and zero is a wall.

If your rule fails, you get its failure. You get `Overflow` if a new amount, a covered cell's sum or
the net amount doesn't fit, or a sum on the way to one doesn't. Either way, nothing changes.

On a `Grid<F64>`, an answer of NaN, such as 0.0 / 0.0 between two dry cells, fails either kind of
step with `NanAnswer { border }`, and nothing changes. The first border where your rule fails or
answers NaN ends the step, and decides the failure. Infinite answers and cells that hold NaN aren't
refused, and nor is a NaN inside an amount of your own. A function that steps any `T: Flowing`, and
lists its failures, names this one as `T.BadAnswer`.

`flow` may take a cell below zero. `flow_limited`, for `Int` and `F64`, doesn't:
- No finest cell gives more than it held before the step, whatever it receives. One that held zero or
  less gives nothing. What comes from outside is never cut.
- If a cell is asked for more, each outflow becomes outflow × held ÷ the sum of its outflows, even
  where that product or sum wouldn't fit. An `Int` rounds that size down, and the rest stays.
- With floats, rounding never makes a cell give too much, but one that runs dry may keep a trace.
- A covered cell is only a sum, so it can still fall below zero if a cell on it was below zero already.

## Adding detail
`add_detail(flags)` is for when one place needs finer cells and the rest should stay:

```stet
var water = Grid<Int>.new(12, 8, 16, Options { levels: 3 })
water.regrid([Cell { level: 0, x: 1, y: 1 }])

// A levee breaks. Level 1 keeps its patch and gains a second, which gets one on level 2.
breach = Point { x: 36, y: 20 }
water.add_detail([water.cell_at(1, breach)])
```

- It takes and refuses the same flags as `regrid`, and new cells get their shares in the same way.
- Every cell stays, with its amount. A later `regrid` replaces all the patches, these included.
- A flag on a covered cell asks for nothing, so the same call a second time changes nothing.
- The new patches are those that a regrid with just the other flags would make, except that they go
  around old patches. On a grid with no finer cells, they're exactly a regrid's.
- A lone flag on a cell that exists changes no old patch, if there's room around it, on the patch
  that has that cell, for a new one of the minimum size.
- Several flags in one call may take each other's room, and then an old patch may change.

Where a flag has no room, old patches grow, or are divided or replaced. Levels that are finer than
any flag asks for stay as they are. So a patch may then lie across several of the level below, and a
new one may too, where that makes room. It always lies within that level.

## Your own amounts
`Int` and `F64` are built in. An `Int` is shared evenly, and its remainder goes to the first cells,
so 10 becomes 3, 3, 2 and 2. For any other type or rule, write the two functions:

```stet
import local/patchgrid { Amount }

data Flood { liters: Int, silt: F64 }

Flood is Amount {
  // What finer cell number `part` gets, of `parts` that are numbered row by row.
  fn share(self, part: Int, parts: Int) -> Flood {
    Flood { liters: @liters.share(part, parts), silt: @silt.share(part, parts) }
  }

  // None means that the sum doesn't fit.
  fn plus(self, other: Flood) -> Flood? {
    Flood { liters: try @liters.plus(other.liters), silt: try @silt.plus(other.silt) }
  }

  // Optional. With this line, your program's proof fails if those two could lose a liter.
  spec fn units(self) -> Int { @liters }
}
```

Without `units`, nothing checks that your shares add up. With it, and shares that aren't an `Int`'s,
also give `unit_shares`, which src/amount.stet describes.

To use `flow`, also say how to subtract. No other call needs this.

```stet
import local/patchgrid { Flowing }

Flood is Flowing {
  // None means that the difference doesn't fit.
  fn minus(self, other: Flood) -> Flood? {
    Flood { liters: try @liters.minus(other.liters), silt: try @silt.minus(other.silt) }
  }
}
```

## What's proved
These hold for every call that returns. The claims are in patchgrid.stet and proved.stet.

- **Patches are sound.** Those on one level never overlap, and each lies within the level below.
  None is thinner than the minimum size, unless the whole grid is that thin on the level below. Only
  `regrid` and `add_detail` change them, and nothing changes a grid's size or options.
- **Flags are covered.** `regrid` and `add_detail` refuse only a flag that's outside the grid or on
  the last level. After a regrid, or an `add_detail` that changes anything, each finer patch has a
  flagged cell under it, and meets the fill target or is too small to cut. The cells under a finer
  flag count as flagged, and in `add_detail` so do those that were covered already.
- **A regrid follows its flags.** It never cuts a patch that meets the fill target, or makes one
  wider or taller than its flags or the minimum size need. But it puts each on a single patch of the
  level below, so flags that lie on two of those get separate patches.
- **Detail is kept.** A cell that's there before and after either call keeps its amount.
  `add_detail` takes no cell away, changes no level that's finer than its flags ask for, and changes
  nothing if they were all covered. A lone flag that has room on its own patch changes no old patch.
- **Whole numbers are never lost.** Every covered cell holds exactly the sum of the finest cells on
  it, and the finest cells add up to the total. Regridding moves no unit to another coarse cell. A
  write changes the total by exactly what its cell changes, and a step by the net amount that it
  returns.
- **Reads and writes reach the right cells.** `new` fills just the coarse cells, and fails just when
  the grid is `TooLarge`. A location reads the finest cell there, or none just when it's outside the
  grid. `set` and `add_at` give their cell its new amount, and change no other finest cell. `map`
  puts your closure's answer in each finest cell, and `each_finest` visits just those, once each.
- **Borders are complete.** `borders_of` refuses just the cells that aren't finest. A cell's borders
  cover its four sides exactly once, and both neighbors list the same border. `each_border` visits
  each of them once. It and `each_finest` stop early only if your closure fails.
- **Steps are safe.** A limited step never takes a finest cell below zero, or lowers one that's
  there already. That holds for floats too, but a cell can still become NaN if infinities of both
  signs meet in it. Either step of floats fails if the rule answers NaN.
- **A failure changes nothing.** That holds for a write, a regrid, adding detail and a step.
- **No call on a `Grid<Int>` panics,** unless it runs out of memory or stack, or is given a size, an
  option or a level that's out of range.

The proofs cover the amounts and closures in this package, including those in
tests/own_amounts.stet. To have one proved for yours, put a claim on your function that calls it.
"Whole numbers" are `Int`s, or a type that gives `units`. What `map` writes, and that NaN stops a
step, are proved only for a closure that edits no variable and uses no port. The claims share a few
small helpers with the code, such as `Rect.has`, `Rect.coarsened` and `Frame.can_refine`, so a slip
in one could change both.

## What's only tested
The tests run random calls against plain models, try the largest sizes and options, and time large
grids.

- Nothing is proved about time or memory. It's only tested that a patch on level 0 or 1 which no
  machine could store stops the program at once.
- Where cuts fall, which way a small patch grows, and that each new cell gets its own share are only
  tested. The claims just say that the shares add up.
- It's only tested that `add_detail` matches a regrid on a grid with no finer cells, and that one
  flag changes little, and only nearby. Where a flag has no room, the places that are tried for new
  patches are checked on every call. That some always pass, so that the call ends, is only tested.
- Which cells `flags_where` lists, and the order of visits and of borders, are only tested.
- A claim can't name a closure's calls, so those of `each_finest` and `each_border` are about the
  one-line helpers that call yours. It's only tested that it gets what they do, and that `map` calls
  its closure once for each finest cell.
- It's only tested that a step asks your rule once for each border, with the amounts from before,
  and moves just what it answers. The same goes for when its failure is `NanAnswer`, and for which
  border that names.
- The size of a limited step's cuts is only tested. That no cell gives more than it held is proved
  of a step's list of moves for `Int`s, and is only tested for floats.
- That `Overflow` comes only when a sum doesn't fit is only tested. The claims would allow it at any
  time.
- Totals of floats are kept only up to rounding, and finite ones never add up to infinity. Both are
  only tested, as is that calls on other amounts than `Int` don't panic.

## Limits
### How large a grid can be
**Memory runs out long before `TooLarge`, and no call checks for that.** 2^31 on a side only limits
how locations are numbered. Every coarse cell is stored, and so is every cell of every patch. An
`Int` cell takes about 10 bytes, so 8,192 by 8,192 took 600 MiB. Small or thin patches take more.
`map` makes a second grid, and `regrid` and `add_detail` keep each old level while they fill the new
one. A step takes up to about 200 bytes for each finest cell while it runs.

There's no option for the most cells that a grid may have, and a few flags can ask for a great many:
- One flag gets up to `(min_side * ratio)^2` cells on each level that it needs. At a ratio of 8,192
  that's at least 67 million.
- With a low `fill_percent`, flags that are far apart share a patch, which stores all that lies
  between them. At 0, flags in two opposite corners refine the whole grid.

Running out is a panic, and not a failure that you can catch. A patch that no machine could store,
such as one of 2^31 by 2^31, stops the program with "The program ran out of memory" as soon as its
level is reached. But the levels under it are built first, and a deep grid may fill your memory on
the way. So may a patch that's merely too large for your machine, such as 100,000 by 100,000. The
system may then kill the program with no message, so limit any size or option that comes from
outside.

### How much one flag changes
What one flag adds stays near it, however large the grid or the patches beside it are. It's usually
about what a regrid with that flag would add. At the corner of a patch over 998 by 998 cells, a flag
adds 16 cells and makes that patch into three.

Where small patches are packed tightly around thin holes, as in a tilted lattice, no one of them can
give way. A row of about `3 * min_side` of them is then replaced, and the holes along it are filled.
With a minimum side of 5 and holes of 2 by 1, that added 80 cells and replaced 14 patches, in 8 ms.

In two kinds of layout, a larger grid can still make one flag add more. test/one_flag.stet builds
both examples.
- **A tight lattice whose edges never line up across the flag,** in either direction. The row then
  runs to the lattice's edge. Take patches over 4 by 4 cells around holes of 2 by 2, but with one
  row and one column of holes that are only 1 thick, and flag the hole where those cross. On 400 by
  400 coarse cells, that added 1,580 cells and replaced 119 of 7,902 patches, in 45 ms. On 1,000 by
  1,000 it added 3,980, in 0.26 s.
- **A crowded level above level 1, where the flag is hemmed in beside a hole in the level below,**
  and many patches nearby lie across that level's. All the crowded part may then be recut. After
  1,354 flags, added one at a time and at random to 50 by 50 coarse cells with 3 levels and a
  minimum side of 5, the next added 1,264 cells and replaced 32 of 271 patches, in 4 ms. Of 4,000
  such grids, three had a flag that replaced over 20.

## Speed
Each patch is one dense list, and a read takes one hash lookup for each level. bench/main.stet times
a grid of 1024 by 1024 coarse cells and four levels, and one run of it gave:

| Flags | Patches | Regrid | Read | Add | Map |
|-|-|-|-|-|-|
| 243,000 in a ring | 2,293 | 65 ms | 0.2 µs | 0.3 µs | 48 ms |
| 525,000 at random | 135,251 | 290 ms | 0.3 µs | 0.7 µs | 160 ms |

That's at a ratio of 2. `set` and `add_at` add up `ratio^2` cells again for each level under the one
that they change. So a write took about 2 µs at a ratio of 100, and 0.5 ms at 1,000. For many
writes, use more levels of a smaller ratio, or one `map`.

`add_detail` fills every finer level again, so its time goes with all the finer cells, even for one
flag. Give it all your flags at once. On 128,000 patches, test/detail_speed.stet took 0.3 s for one
flag, and 2.3 s for 500,000 at random, many of them in thin gaps. A regrid of the same cells took
0.2 to 0.3 s. A call whose flags are all covered only looks those up.

A step's time goes with the number of borders, and not with their lengths. test/flow_speed.stet times
one step over a million finest cells, with a rule that does next to nothing. The better of two was:

| Grid | `flow` | `flow_limited` | The same, with floats |
|-|-|-|-|
| 1,000 by 1,000 coarse cells | 260 ms | 290 ms | 320 ms |
| The same with 22 levels, so that each border is 2 million long | 270 ms | 300 ms | 330 ms |
| A checkerboard of 200,000 patches | 470 ms | 360 ms | 430 ms |
| One patch at a ratio of 1,000 | 170 ms | 200 ms | 220 ms |
| 31 levels, with 333,000 cells along one coarse cell's side | 400 ms | 470 ms | 480 ms |

Those vary with the load on the machine, and other runs took from 150 to 360 ms.
