// A coarse grid, overlaid with nested rectangular patches of finer cells wherever its user flags.
//
// Every cell holds an amount, such as liters of water or a count of people. One that's covered by
// finer cells holds their sum.

pub module

import ./src/amount as amounts { add_up }
import ./src/borders { borders_around, show_border, visit_borders }
import ./src/cluster
import ./src/detail { extend_layouts, with_covered }
import ./src/flow { plan_step, take_step }
import ./src/flowing
import ./src/frame as frames { Frame }
import ./src/geometry { are_disjoint, max_side }
import ./src/hierarchy {
  are_balanced, are_nested, has_finer, have_same_layouts, map_finest, move_to_layouts, set_finest,
}
import ./src/layout { Layout }
import ./src/level { Level }
import ./src/limiting { Limited }
import ./src/nesting { has_no_needless_cuts, has_single_parents }
import ./src/plan { cells_to_refine, covers_block, has_no_slivers, is_fitted_to, plan_layouts }
import ./src/room { has_room }
import ./src/tiling { is_in_frame }
import ./src/totals
import ./src/transfer { block_units, covers_whole_blocks, has_block, is_balanced }
import ./src/visiting { finest_cells, show, visit_finest }

pub trait Amount = amounts.Amount
pub trait Flowing = flowing.Flowing
pub type Border = borders.Border
pub type Cell = frames.Cell
pub type Direction = geometry.Direction
pub type Fit = cluster.Fit
pub type Point = geometry.Point
pub type Rect = geometry.Rect
pub type NanAnswer = flowing.NanAnswer
pub type Overflow = amounts.Overflow
pub type TooLarge = frames.TooLarge

pub type Edge = geometry.Edge
pub type Side = geometry.Side
pub type Ratio = geometry.Ratio
pub type Percent = cluster.Percent
pub type LevelCount = Int where it >= 1
pub type CellCount = Int where it >= 1

pub data Options {
  // How many levels there can be, counting the coarse grid.
  levels: LevelCount = 2,
  ratio: Ratio = 2,
  fit: Fit = Fit {},
}

// A flag is outside the grid, or on its finest level.
pub data BadFlag { cell: Cell }

BadFlag is Shown {
  fn text(self) -> Text { "{@cell} is outside the grid, or on its finest level" }
}

// A cell can't be set, and has no borders, because no patch has it or because finer cells hold its
// amount.
pub data NotFinest { cell: Cell }

NotFinest is Shown {
  fn text(self) -> Text { "{@cell} is in no patch, or is covered by finer cells" }
}

pub data Outside { location: Point }

Outside is Shown {
  fn text(self) -> Text { "{@location} is outside the grid" }
}

pub type Grid<T: Amount> { frame: Frame, fit: Fit, levels: List<Level<T>> }
  claim @levels.size == @frame.bounds.size and @levels[0].layout.patches == [@frame.bounds[0]]
  // Patches on one level never overlap.
  claim every level in @levels { are_disjoint(level.layout.patches) }
  // Each lies within the level below.
  claim are_nested(@levels, @frame.ratio)
  // None is below the minimum size, unless the whole grid is.
  claim every n in 1..@levels.size {
    has_no_slivers(@levels[n].layout, @frame.bounds[n - 1], @frame.ratio, @fit)
  }
  // With whole numbers, a covered cell holds exactly what its finer cells do.
  claim are_balanced(@levels, @frame.ratio)
  // Its size and options are always those that it was made with.
  claim every method { identical(@frame, old @frame) and @fit == old @fit }

// Makes a grid of `width` by `height` coarse cells that each hold `amount`, with no finer ones yet.
pub fn Grid.new(
  width: CellCount,
  height: CellCount,
  amount: T,
  options: Options = Options {},
) -> Grid<T> fails TooLarge {
  claim fails == (max(width, height) * options.ratio.power(options.levels - 1) > max_side)
  claim if succeeds {
    result.options() == options
      and result.bounds(0) == Rect { left: 0, top: 0, right: width, bottom: height }
  }

  claim if succeeds {
    every cell: Cell {
      if cell.level == 0 and 0 <= cell.x < width and 0 <= cell.y < height {
        identical(result.get(cell), some(amount))
      } else {
        result.get(cell) is none
      }
    }
  }

  if max(width, height) > max_side { fail TooLarge { level: 0 } }

  frame = Frame.new(width, height, options.levels, options.ratio)
  var levels = List<Level<T>>()
  levels.push(Level<T>.filled_by(Layout.new([frame.bounds[0]]), _ => amount))
  levels.grow_to(options.levels, Level<T>.empty())
  Grid { frame, fit: options.fit, levels }
}

pub fn Grid.level_count(self) -> Int { @levels.size }
pub fn Grid.ratio(self) -> Ratio { @frame.ratio }

// The whole grid, in a level's cells.
pub fn Grid.bounds(self, level: Int) -> Rect {
  require 0 <= level < @level_count()

  @frame.bounds[level]
}

// A level's patches, in its own cells. Level 0 has one, which is the whole coarse grid.
pub fn Grid.patches(self, level: Int) -> [Rect] {
  require 0 <= level < @level_count()

  @levels[level].layout.patches
}

// Returns a cell's amount, or none if no patch has that cell.
pub fn Grid.get(self, cell: Cell) -> read T? { (try @levels.get(cell.level)).get(cell.point()) }

// Whether finer cells lie on this one.
pub fn Grid.is_covered(self, cell: Cell) -> Bool {
  claim result == has_finer(@levels, cell.level, cell.point(), @frame.ratio)

  0 <= cell.level < @levels.size - 1
    and has_block(@levels[cell.level + 1].layout, cell.point(), @frame.ratio)
}

// Returns the finest cell at a location, or none if that's outside the grid. Locations are counted
// in cells of the last level, whether or not it has any patches.
pub fn Grid.finest_at(self, location: Point) -> Cell? {
  claim if result is some(cell) {
    @get(cell) is not none and cell == @cell_at(cell.level, location)
  }

  claim if result is some(cell) { not @is_covered(cell) } by {
    if result is some(found) and found.level + 1 < @level_count() {
      @frame.cells_are_stacked(found.level + 1, location)
      covers_whole_blocks(@levels[found.level + 1].layout, @ratio())
      prove not @levels[found.level + 1].layout.covers(@cell_at(found.level + 1, location).point())
    }
  }

  claim every level in 0..@level_count() {
    if @get(@cell_at(level, location)) is not none { result is some(cell) and cell.level >= level }
  }

  for level in reverse 0..@level_count() {
    cell = @cell_at(level, location)
    if @levels[level].layout.has(cell.point()) { return cell }
  }

  none
}

// Returns the amount in the finest cell at a location. That's the whole cell's, however many
// locations it spans.
pub fn Grid.amount_at(self, location: Point) -> read T? {
  claim if @finest_at(location) is some(cell) {
    identical(result, @get(cell))
  } else {
    result is none
  }

  @get(try @finest_at(location))
}

// Names the cell of a level that a location falls in, whether or not a patch has that cell.
pub fn Grid.cell_at(self, level: Int, location: Point) -> Cell {
  require 0 <= level < @level_count()

  claim if level > 0 {
    result.point().coarsened(@ratio()) == @frame.cell_at(level - 1, location).point()
  } by {
    @frame.cells_are_stacked(level, location)
  }

  @frame.cell_at(level, location)
}

// Returns the locations that a cell spans, or none if it's outside the grid.
pub fn Grid.footprint(self, cell: Cell) -> Rect? {
  if @frame.has(cell) { @frame.footprint(cell) } else { none }
}

// The sum of the coarse cells, which include everything finer.
pub fn Grid.total(self) -> T fails Overflow {
  claim if succeeds { result.units() == @total_units() }

  add_up(@levels[0].amounts[0])
}

// Sets a cell that has no finer ones, and updates the sums in the cells under it.
pub fn Grid.set(edit self, cell: Cell, take amount: T) fails NotFinest | Overflow {
  claim (fails NotFinest) == ((old self).get(cell) is none or (old self).is_covered(cell))
  claim if fails { identical(self, old self) } else { identical(@get(cell), some(old amount)) }
  claim @has_same_shape(old self) and @differs_only_at(cell, old self)
  claim if succeeds {
    @total_units() == (old self).total_units() - (old self).units_in(cell) + amount.units()
  }

  if @get(cell) is none or @is_covered(cell) { fail NotFinest { cell } }

  set_finest(edit @levels, cell.level, cell.point(), amount, @frame.ratio)
}

// Adds to the finest cell at a location.
pub fn Grid.add_at(edit self, location: Point, amount: T) fails Outside | Overflow {
  claim (fails Outside) == ((old self).finest_at(location) is none)
  claim if fails { identical(self, old self) }
  claim @has_same_shape(old self)

  // That cell and the total gain exactly the amount, and no other finest cell changes.
  claim if succeeds and (old self).finest_at(location) is some(cell) {
    (old self).get(cell) is some(held)
      and identical(@get(cell), held.plus(amount))
      and @units_in(cell) == held.units() + amount.units()
      and @differs_only_at(cell, old self)
  }

  claim if succeeds { @total_units() == (old self).total_units() + amount.units() }

  cell = @finest_at(location) else fail Outside { location }
  sum = @levels[cell.level].at(cell.point()).plus(amount) else fail Overflow {}
  @set(cell, sum) catch NotFinest(_) { panic("no cell lies on the finest one") }
}

// Returns a grid with the same patches, in which each finest cell holds what `change` gives for it.
// `change` may read this grid, as a simulation's step does to see a cell's neighbors.
pub fn Grid.map<T: Amount, U: Amount, E>(self, change: fn(Cell, T) -> U fails E) -> Grid<U>
    fails E | Overflow {
  claim if succeeds { result.has_same_shape(self) }
  claim every cell: Cell {
    if succeeds and @get(cell) is some(amount) and not @is_covered(cell) {
      change(cell, amount) returns changed and identical(result.get(cell), some(changed))
    }
  }

  Grid<U> { frame: copy @frame, fit: @fit, levels: map_finest(@levels, @frame.ratio, change) }
}

// Visits every cell that has no finer ones, coarsest first. Together they tile the grid.
pub fn Grid.each_finest<T: Amount, E>(self, visit: fn(Cell, T) fails E) fails E {
  // If `visit` starts a walk of its own, the cells which that shows aren't counted here.
  claim before show<T>(cell, amount, _) {
    @is_finest(cell) and identical(@get(cell), some(amount))
  } except [visit]

  claim if succeeds {
    every cell: Cell { show<T>(cell).calls.size == Int(@is_finest(cell)) }
  } except [visit]

  visit_finest(@levels, @frame.ratio, visit)
}

// Lists a finest cell's borders, outer ones included: left, right, top and then bottom, and along
// each side from the top or left.
pub fn Grid.borders_of(self, cell: Cell) -> List<Border> fails NotFinest {
  claim fails == not @is_finest(cell)
  claim if succeeds {
    every border: Border {
      result.count_of(border) == Int(@is_border(border) and border.has(cell))
    }
  }

  claim if succeeds { @are_sides_covered_once(cell, result) }

  if @get(cell) is none or @is_covered(cell) { fail NotFinest { cell } }

  proof is_in_frame(@levels, @frame, cell.level, cell.point())
  borders_around(@levels, @frame, cell)
}

// Visits every border once. Their first cells come in the order of `each_finest`, and each one's
// borders in the order of `borders_of`.
pub fn Grid.each_border<T: Amount, E>(self, visit: fn(Border) fails E) fails E {
  claim before show_border(border, _) { @is_border(border) } except [visit]
  claim if succeeds {
    every border: Border { show_border(border).calls.size == Int(@is_border(border)) }
  } except [visit]

  visit_borders(@levels, @frame, finest_cells(@levels, @frame.ratio), visit)
}

// Moves amounts across every border at once, and returns the net amount that left the grid.
//
// `rule` is asked about each border, in the order of `each_border`. It gets what the first and
// second cells held before the step, with none for an outer border's second. Its answer is taken
// from the first cell, and is added to the second or leaves the grid. A negative one flows the
// other way. With floats, an answer of NaN fails the step at once, with `NanAnswer`.
pub fn Grid.flow<T: Flowing, E>(edit self, rule: fn(Border, T, T?) -> T fails E) -> T
    fails E | Overflow | T.BadAnswer {
  claim if fails { identical(self, old self) }
  claim @has_same_shape(old self)
  claim if succeeds { (old self).total_units() == @total_units() + result.units() }

  step = plan_step(@levels, @frame, rule)
  take_step(edit @levels, @frame, step)
}

// The same as `flow`, for the built-in amounts, but no cell gives more than it held beforehand. If
// one is asked for more, its outflows are all cut in proportion. What comes from outside never is.
pub fn Grid.flow_limited<T: Limited, E>(edit self, rule: fn(Border, T, T?) -> T fails E) -> T
    fails E | Overflow | T.BadAnswer {
  claim if fails { identical(self, old self) }
  claim @has_same_shape(old self)
  claim if succeeds { (old self).total_units() == @total_units() + result.units() }
  claim every cell: Cell {
    if (old self).is_finest(cell)
        and (old self).get(cell) is some(before)
        and @get(cell) is some(after) {
      not after.is_overdrawn(before)
    }
  }

  var step = plan_step(@levels, @frame, rule)
  T.limit(edit step.moves, step.held)
  take_step(edit @levels, @frame, step)
}

// Returns flags for `regrid`. Covered cells are asked about too, since they lose their detail
// unless they're flagged again. Those on the last level aren't, since nothing can cover them.
pub fn Grid.flags_where(self, needs_detail: fn(Cell, T) -> Bool) -> List<Cell> {
  var flags = List<Cell>()
  for n, level in @levels[..@levels.size - 1] {
    level.each((point, amount) => {
      cell = Cell.at(n, point)
      if needs_detail(cell, amount) { flags.push(cell) }
    })
  }

  flags
}

// Replaces all the patches with ones that cover these cells with finer cells. A flagged cell
// needn't exist yet. Cells that stay keep their amounts, new ones share the amount of the cell
// under them, and those that go leave their sum in it.
pub fn Grid.regrid(edit self, flags: [Cell]) fails BadFlag {
  claim fails == flags.any(flag => not @frame.can_refine(flag))
  claim if fails { identical(self, old self) }

  // Every flagged cell is covered.
  claim if succeeds {
    every flag in flags {
      covers_block(@levels[flag.level + 1].layout, flag.point(), @frame.ratio)
    }
  }

  // Every patch meets the fill target, or is too small to cut.
  claim if succeeds {
    every n in 1..@levels.size {
      is_fitted_to(@levels[n].layout, cells_to_refine(@frame, flags)[n - 1], @frame.ratio, @fit)
    }
  }

  // Every patch lies on a single patch of the level below.
  claim if succeeds {
    every n in 1..@levels.size {
      has_single_parents(@levels[n].layout, @levels[n - 1].layout, @frame.ratio)
    }
  }

  // Patches are trimmed to their flags, and one that meets the fill target isn't cut.
  claim if succeeds {
    every n in 1..@levels.size {
      has_no_needless_cuts(
        @levels[n].layout.coarsened(@frame.ratio),
        @levels[n - 1].layout,
        cells_to_refine(@frame, flags)[n - 1].keys(),
        @fit,
      )
    }
  }

  // Every cell that stays keeps its amount, and all the coarse cells stay.
  claim every n, level in @levels { level.agrees_with((old @levels)[n]) }
  claim identical(@levels[0], (old @levels)[0])

  @check_flags(flags)
  move_to_layouts(edit @levels, plan_layouts(@frame, flags, @fit), @frame.ratio)
}

// Covers these cells with finer ones as `regrid` does, but keeps every cell that the grid has. A
// flag on a cell that's already covered asks for nothing.
pub fn Grid.add_detail(edit self, flags: [Cell]) fails BadFlag {
  claim fails == flags.any(flag => not @frame.can_refine(flag))
  claim if fails or flags.all(flag => (old self).is_covered(flag)) { identical(self, old self) }
  claim if succeeds {
    every flag in flags { @is_covered(flag) }
  }

  // Every cell stays, with its amount.
  claim every cell: Cell {
    (old self).get(cell) is none or identical(@get(cell), (old self).get(cell))
  }

  claim identical(@levels[0], (old @levels)[0])

  // A lone flag changes no old patch, if its own has room around it for a new one.
  claim if flags is [flag] and (old self).has_room_at(flag) {
    every n in 0..@levels.size {
      every patch in (old self).patches(n) { @patches(n).has(patch) }
    }
  }

  // A level that's finer than any flag asks for keeps its patches.
  claim every n in 1..@levels.size {
    if flags.all(flag => flag.level + 1 < n) { @patches(n) == (old self).patches(n) }
  }

  // Every patch meets the fill target, or is too small to cut. Covered cells count as flagged.
  claim identical(self, old self) or every n in 1..@levels.size {
    uncovered = flags.filter(flag => not (old self).is_covered(flag))
    if cells_to_refine(@frame, uncovered) returns wanted
        and with_covered(wanted[n - 1], (old @levels)[n].layout, @frame.ratio) returns needed {
      is_fitted_to(@levels[n].layout, needed, @frame.ratio, @fit)
    }
  }

  @check_flags(flags)
  uncovered = flags.filter(flag => not @is_covered(flag))
  if uncovered.is_empty() { return }

  before = @levels.map(level => copy level.layout)
  prove identical(uncovered, flags.filter(flag => not (old self).is_covered(flag)))
  prove every n, layout in before { identical(layout, @levels[n].layout) }
  move_to_layouts(edit @levels, extend_layouts(before, @frame, uncovered, @fit), @frame.ratio)
}

// Fails on the first flag that no finer cells could cover.
fn Grid.check_flags(self, flags: [Cell]) fails BadFlag {
  if flags.first_where(flag => not @frame.can_refine(flag)) is some(cell) { fail BadFlag { cell } }
}

// The rest is for proofs about a grid.

pub spec fn Grid.options(self) -> Options {
  Options { levels: @level_count(), ratio: @ratio(), fit: @fit }
}

// The two have the same size, options and patches.
pub spec fn Grid.has_same_shape<T: Amount, U: Amount>(self, other: Grid<U>) -> Bool {
  identical(@frame, other.frame) and @fit == other.fit and have_same_layouts(@levels, other.levels)
}

pub spec fn Grid.is_finest(self, cell: Cell) -> Bool {
  @get(cell) is not none and not @is_covered(cell)
}

// Some square of the minimum size has this cell, lies on the same patch, and has no finer cells.
pub spec fn Grid.has_room_at(self, cell: Cell) -> Bool {
  @frame.can_refine(cell)
    and has_room(
      cell.point(),
      @levels[cell.level + 1].layout,
      @levels[cell.level].layout,
      @ratio(),
      @fit,
    )
}

// Its cells are finest ones, which share just that much edge with each other or with the grid.
pub spec fn Grid.is_border(self, border: Border) -> Bool {
  borders.is_border(@levels, @frame, border)
}

// Each place on a cell's four sides is on just one of these borders, and none runs past a corner.
pub spec fn Grid.are_sides_covered_once(self, cell: Cell, listed: [Border]) -> Bool {
  borders.cover_sides_once(@frame, listed, cell)
}

// A cell's amount as a whole number, or 0 if no patch has that cell.
pub spec fn Grid.units_in(self, cell: Cell) -> Int {
  if @get(cell) is some(amount) { amount.units() } else { 0 }
}

// What `total` gives as a whole number, though this can't overflow.
pub spec fn Grid.total_units(self) -> Int { @levels[0].total_units() }

// Every finest cell but this one holds the same amount in both grids.
pub spec fn Grid.differs_only_at(self, changed: Cell, other: Grid<T>) -> Bool {
  every cell: Cell {
    cell == changed or @is_covered(cell) or identical(@get(cell), other.get(cell))
  }
}

// One of the cells that cover this one. They're numbered from 0, row by row.
pub spec fn Grid.child(self, cell: Cell, part: Int) -> Cell {
  require @is_covered(cell) and 0 <= part < @ratio() * @ratio()

  ratio = @ratio()
  Cell { level: cell.level + 1, x: cell.x * ratio + part % ratio, y: cell.y * ratio + part / ratio }
}

pub proof fn Grid.covered_cell_holds_its_sum(self, cell: Cell) {
  spec parts = range_list(0, @ratio() * @ratio())

  require @is_covered(cell)

  claim @units_in(cell) == parts.sum(part => @units_in(@child(cell, part)))

  block = block_units(@levels[cell.level + 1], cell.point(), @ratio())
  prove parts.map(part => @units_in(@child(cell, part))) == block
  prove is_balanced(@levels[cell.level + 1], @levels[cell.level], @ratio())
  prove @levels[cell.level].units_at(cell.point()) == block.sum()
}

// What `each_finest` shows adds up to the total, since it claims these same counts of its visits.
pub proof fn Grid.finest_cells_add_up(self, shown: [Cell]) {
  require every cell: Cell { shown.count_of(cell) == Int(@is_finest(cell)) }

  claim shown.sum(cell => @units_in(cell)) == @total_units()

  totals.finest_add_up(@levels, @ratio(), shown)
}

// A grid has no holes, and nothing beyond its edges. So `add_at` refuses only what's really
// outside.
pub proof fn Grid.reads_just_its_locations(self, location: Point) {
  claim (@finest_at(location) is not none) == @bounds(@level_count() - 1).has(location)

  @frame.spans_its_locations(0, location)
  prove (@get(@cell_at(0, location)) is not none) == @bounds(@level_count() - 1).has(location)
  if @finest_at(location) is some(cell) { @rests_on_a_coarse_cell(cell.level, location) }
}

proof fn Grid.rests_on_a_coarse_cell(self, level: Int, location: Point) {
  require 0 <= level < @level_count()
    and @levels[level].layout.covers(@frame.cell_at(level, location).point())
  decreases level

  claim @frame.has(@frame.cell_at(0, location))

  if level > 0 {
    @frame.cells_are_stacked(level, location)
    covers_whole_blocks(@levels[level].layout, @ratio())
    @rests_on_a_coarse_cell(level - 1, location)
  }
}
