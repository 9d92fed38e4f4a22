// Runs a grid beside a model that keeps only its finest cells, and checks the spec's rules after
// every step. The grid chooses the patches, and the model does all of its own arithmetic.
import patchgrid {
  BadFlag, Border, Cell, Fit, Grid, NotFinest, Options, Outside, Overflow, Point, Rect,
}
import random
import /support/cells { cells_in }
import ./samples { all_borders }

type Few = Int where 1 <= it <= 4
type Percent = Int where 0 <= it <= 100
type SmallRatio = Int where 2 <= it <= 3
type LargeRatio = Int where 4 <= it <= 17

data Setup { width: Few, height: Few, fill_percent: Percent, min_side: Few }

type Step =
  | flag_afresh(Few)
  | flag_more(Few)
  | drop_some_flags
  | keep_flags
  | add_detail(Few)
  | add(Quantity)
  | set(Quantity)
  | scramble
  | level_out(Quantity)
  | flag_badly(Edge?)
  | add_outside(Edge)
  | set_other_level
  | flow(Quantity)

// The last two are about a half, a third or some such part of the most that a cell can hold.
type Quantity = small(i16) | near_max(Few, Few) | near_min(Few, Few)
type Edge = left | top | right | bottom

fn Quantity.amount(self) -> Int {
  match self {
    :small(amount) => amount
    :near_max(parts, gap) => Int.max_value() / parts - (gap - 1)
    :near_min(parts, gap) => Int.min_value() / parts + (gap - 1)
  }
}

type Model { ratio: Int, finest: Map<Cell, Int> }

fn Model.parent(self, cell: Cell) -> Cell {
  Cell { level: cell.level - 1, x: cell.x / @ratio, y: cell.y / @ratio }
}

fn Model.children(self, cell: Cell) -> List<Cell> {
  (left, top) = (cell.x * @ratio, cell.y * @ratio)
  cells_in(cell.level + 1, Rect { left, top, right: left + @ratio, bottom: top + @ratio })
}

// The cell, and then each one under it.
fn Model.lineage(self, cell: Cell) -> List<Cell> {
  var cells: List<Cell> = [cell]
  for n in 0..cell.level { cells.push(@parent(cells[n])) }
  cells
}

// What a cell holds, or none if that or a sum on the way to it doesn't fit in an Int.
fn Model.sum_in(self, cell: Cell) -> Int? { @finest.get(cell) else @sum_of(@children(cell)) }

fn Model.sum_of(self, cells: [Cell]) -> Int? {
  var sum = 0
  for cell in cells { sum = try Int.of(i128(sum) + try @sum_in(cell)) }
  sum
}

// Makes all of these changes, or none if they would overflow a cell. Returns whether it made them.
fn Model.write(edit self, changes: [(Cell, i128)]) -> Bool {
  var changed = copy self
  for (cell, amount) in changes { changed.finest[cell] = Int.of(amount) else return false }

  coarse = Set.of(changes.map(((cell, _)) => @lineage(cell)[cell.level]))
  if coarse.any(cell => changed.sum_in(cell) is none) { return false }

  self = changed
  true
}

// Makes all of these moves, and returns the net amount that left. If that or any sum on the way
// doesn't fit, it makes none.
fn Model.flow(edit self, moves: [(Border, Int)]) -> Int? {
  var amounts = copy @finest, left = 0
  for (border, amount) in moves {
    amounts[border.first] = try Int.of(i128(amounts[border.first]) - amount)
    match border.second {
      some(second) => amounts[second] = try Int.of(i128(amounts[second]) + amount)
      none => left = try Int.of(i128(left) + amount)
    }
  }

  if @write(amounts.map((cell, amount) => (cell, i128(amount)))) { left } else { none }
}

fn Model.finest_at(self, location: Cell) -> Cell {
  @lineage(location).first_where(cell => @finest.has(cell)) else panic("the cells tile the grid")
}

// Moves each amount down to the nearest cell that's left, and then deals it out to any finer ones.
fn Model.move_to(edit self, cells: Set<Cell>) {
  var waiting =
    @finest.map((cell, amount) => (@lineage(cell).filter(under => cells.has(under))[0], amount))

  // These are added in no particular order, so a sum on the way may not fit in an Int.
  var sums = Map<Cell, i128>()
  while waiting.pop() is some((cell, amount)) {
    children = @children(cell)
    if not cells.has(children[0]) {
      sums.get_or_insert(cell, 0) += amount
      continue
    }

    var rest = amount
    for n, child in children {
      share = rest.ceil_div(children.size - n)
      waiting.push((child, share))
      rest -= share
    }
  }

  @finest = Map.of_pairs(sums.map((cell, sum) => (cell, Int(sum))))
}

fn all_cells(grid: Grid<Int>) -> List<Cell> {
  var cells = List<Cell>()
  for level in 0..grid.level_count() {
    for patch in grid.patches(level) { cells.append(cells_in(level, patch)) }
  }

  cells
}

fn check_patches(grid: Grid<Int>, model: Model, flags: [Cell], fit: Fit) {
  listed = all_cells(grid)
  cells = Set.of(listed)
  expect cells.size == listed.size
  expect flags.all(flag => model.children(flag).all(child => cells.has(child)))
  expect cells.all(cell => cell.level == 0 or cells.has(model.parent(cell)))

  flagged = Set.of(flags.flat_map(flag => model.lineage(flag)))
  for level in 1..grid.level_count() {
    below = grid.bounds(level - 1)
    for patch in grid.patches(level) {
      width = (patch.right - patch.left) / model.ratio
      height = (patch.bottom - patch.top) / model.ratio
      expect width >= min(fit.min_side, below.right) and height >= min(fit.min_side, below.bottom)

      inside = cells_in(level, patch)
      wanted = inside.count(cell => flagged.has(model.parent(cell)))
      expect wanted > 0
      expect 100 * wanted >= fit.fill_percent * inside.size or max(width, height) < 2 * fit.min_side
    }
  }
}

fn check_cuts(grid: Grid<Int>, model: Model, flags: [Cell], fit: Fit) {
  flagged = Set.of(flags.flat_map(flag => model.lineage(flag)))
  for level in 1..grid.level_count() {
    below = grid.bounds(level - 1)
    for parent in grid.patches(level - 1) {
      cluster = cells_in(level - 1, parent).filter(cell => flagged.has(cell))
      if cluster.is_empty() { continue }

      width = max(span(cluster.map(cell => cell.x)), min(fit.min_side, below.right))
      height = max(span(cluster.map(cell => cell.y)), min(fit.min_side, below.bottom))
      if 100 * cluster.size < fit.fill_percent * width * height { continue }

      // These flags fill enough of the rectangle around them, so it's their only patch.
      on_parent = grid.patches(level).filter(patch => parent.has(Point {
        x: patch.left / model.ratio,
        y: patch.top / model.ratio,
      }))

      expect on_parent.map(patch => (patch.right - patch.left, patch.bottom - patch.top))
        == [(width * model.ratio, height * model.ratio)]
    }
  }
}

fn span(places: [Int]) -> Int {
  sorted = places.sorted()
  sorted[sorted.size - 1] - sorted[0] + 1
}

fn check_amounts(grid: Grid<Int>, model: Model) {
  var visited = Map<Cell, Int>()
  grid.each_finest((cell, amount) => { expect visited.put(cell, amount) is none })
  expect visited == model.finest

  match model.sum_of(cells_in(0, grid.bounds(0))) {
    some(total) => expect grid.total() == total
    none => expect grid.total() fails Overflow {}
  }

  var positive = List<Cell>()
  for cell in all_cells(grid) {
    sum = model.sum_in(cell) else panic("the model refuses a change that doesn't fit")
    expect grid.get(cell) == sum and grid.is_covered(cell) != model.finest.has(cell)
    if sum > 0 and cell.level < grid.level_count() - 1 { positive.push(cell) }
  }

  expect grid.flags_where((_, amount) => amount > 0) == positive
}

fn any_cell(grid: Grid<Int>, level: Int, edit rng: random.Rng) -> Cell {
  Cell { level, x: rng.below(grid.bounds(level).right), y: rng.below(grid.bounds(level).bottom) }
}

// Ragged clumps, on any level that can be flagged.
fn clumps(grid: Grid<Int>, count: Int, edit rng: random.Rng) -> List<Cell> {
  var flags = List<Cell>()
  if grid.level_count() == 1 { return flags }

  for _ in 0..count {
    corner = any_cell(grid, rng.below(grid.level_count() - 1), edit rng)
    for _ in 0..1 + rng.below(16) {
      flag = Cell { ..corner, x: corner.x + rng.below(4), y: corner.y + rng.below(4) }
      if grid.bounds(flag.level).has(flag.point()) { flags.push(flag) }
    }
  }

  flags
}

// The first cell beyond an edge of the grid, in line with this one.
fn beyond(edge: Edge, grid: Grid<Int>, cell: Cell) -> Cell {
  match edge {
    :left => Cell { ..cell, x: -1 }
    :top => Cell { ..cell, y: -1 }
    :right => Cell { ..cell, x: grid.bounds(cell.level).right }
    :bottom => Cell { ..cell, y: grid.bounds(cell.level).bottom }
  }
}

type Run { grid: Grid<Int>, model: Model, fit: Fit, flags: List<Cell>, rng: random.Rng }

fn Run.regrid(edit self, take flags: List<Cell>) {
  @grid.regrid(flags)
  check_patches(@grid, @model, flags, @fit)
  check_cuts(@grid, @model, flags, @fit)
  @model.move_to(Set.of(all_cells(@grid)))
  @flags = flags
}

fn Run.add_detail(edit self, flags: [Cell]) {
  before = copy @grid
  covered = all_cells(before).filter(cell => not @model.finest.has(cell))
  @grid.add_detail(flags)
  check_patches(@grid, @model, flags + covered, @fit)
  @model.move_to(Set.of(all_cells(@grid)))

  var again = copy @grid
  again.add_detail(flags)
  expect again == @grid

  // Neither the flags' order matters, nor repeats, nor flags on covered cells.
  var padded = copy before
  padded.add_detail(covered + flags.reversed() + flags)
  expect padded == @grid

  if covered.is_empty() {
    var regridded = copy before
    regridded.regrid(flags)
    expect regridded == @grid
  }
}

fn Run.add_at(edit self, location: Cell, amount: Int) {
  finest = @model.finest_at(location)
  if @model.write([(finest, i128(@model.finest[finest]) + amount)]) {
    @grid.add_at(location.point(), amount)
  } else {
    expect @grid.add_at(location.point(), amount) fails Overflow {}
  }
}

fn Run.set(edit self, cell: Cell, amount: Int) {
  if not @model.finest.has(cell) {
    expect @grid.set(cell, amount) fails NotFinest { cell: refused } and refused == cell
  } else if @model.write([(cell, i128(amount))]) {
    @grid.set(cell, amount)
  } else {
    expect @grid.set(cell, amount) fails Overflow {}
  }
}

fn Run.map(edit self, change: fn(Cell, Int) -> Int) {
  if @model.write(@model.finest.map((cell, amount) => (cell, i128(change(cell, amount))))) {
    // A closure may keep a tally, so it has to see each finest cell once, and no covered one.
    var seen = Set<Cell>()
    @grid = @grid.map((cell, amount) => {
      expect not seen.has(cell)
      seen.add(cell)
      change(cell, amount)
    })

    expect seen == Set.of(@model.finest.keys())
  } else {
    expect @grid.map(change) fails Overflow {}
  }
}

// A few borders get the amount, and the rest get small ones. borders.tests checks the borders.
fn Run.flow(edit self, amount: Int) {
  borders = all_borders(@grid)
  answers = borders.map(border => {
    (border, if @rng.below(borders.size) < 3 { amount } else { @rng.below(41) - 20 })
  })

  before = copy @model.finest
  if @model.flow(answers) is some(left) {
    expect flow_by(answers, before, edit @grid) == left
  } else {
    expect flow_by(answers, before, edit @grid) fails Overflow {}
  }
}

// Checks that the rule is asked about each border once, in order, with the amounts from before.
fn flow_by(answers: [(Border, Int)], before: Map<Cell, Int>, edit grid: Grid<Int>) -> Int {
  var waiting = answers.reversed()
  left = grid.flow((border, first, second) => answer(edit waiting, before, border, (first, second)))
  expect waiting.is_empty()
  left
}

fn answer(
  edit waiting: List<(Border, Int)>,
  before: Map<Cell, Int>,
  border: Border,
  shown: (Int, Int?),
) -> Int {
  (expected, amount) = waiting.pop() else panic("no border is asked about twice")
  expect border == expected
  expect shown == (before[border.first], border.second.map(cell => before[cell]))
  amount
}

fn Run.take_step(edit self, step: Step) {
  location = any_cell(@grid, @grid.level_count() - 1, edit @rng)
  finest = @model.finest_at(location)
  expect @grid.finest_at(location.point()) == finest
  expect @grid.amount_at(location.point()) == @model.finest[finest]

  match step {
    :flag_afresh(count) => @regrid(clumps(@grid, count, edit @rng))
    :flag_more(count) => @regrid(@flags + clumps(@grid, count, edit @rng))
    :drop_some_flags => @regrid(@flags.filter(_ => @rng.below(2) == 0))
    :keep_flags => @regrid(@flags)
    :add_detail(count) => @add_detail(clumps(@grid, count, edit @rng))
    :add(quantity) => @add_at(location, quantity.amount())
    :set(quantity) => @set(finest, quantity.amount())
    :scramble => @map((cell, amount) => (7 * cell.x + cell.y) -% amount)
    :level_out(quantity) => @map((_, _) => quantity.amount())
    :flow(quantity) => @flow(quantity.amount())
    :flag_badly(edge) => {
      cell = any_cell(@grid, @rng.below(@grid.level_count()), edit @rng)
      bad = edge.map(crossed => beyond(crossed, @grid, cell)) else location
      flags = clumps(@grid, 1, edit @rng) + [bad] + @flags
      expect @grid.regrid(flags) fails BadFlag { cell: refused } and refused == bad
      expect @grid.add_detail(flags) fails BadFlag { cell: unadded } and unadded == bad
    }
    :add_outside(edge) => {
      outside = beyond(edge, @grid, location).point()
      expect @grid.finest_at(outside) is none and @grid.amount_at(outside) is none
      expect @grid.add_at(outside, 1) fails Outside { location: refused } and refused == outside
    }
    :set_other_level => for cell in @model.lineage(location) {
      if cell != finest { @set(cell, 1) }
    }
  }
}

fn compare(width: Int, height: Int, options: Options, seed: u32, steps: [Step]) {
  grid = Grid<Int>.new(width, height, 77, options)
  coarse = cells_in(0, Rect { left: 0, top: 0, right: width, bottom: height })
  model = Model { ratio: options.ratio, finest: Map.of(coarse, cell => (cell, 77)) }
  var run = Run { grid, model, fit: options.fit, flags: [], rng: random.new(seed) }
  check_amounts(run.grid, run.model)

  // Only a step's own call comes before its check, since a regrid could hide a wrong write.
  var regridded = all_cells(run.grid)
  for step in steps {
    before = all_cells(run.grid)
    run.take_step(step)
    check_amounts(run.grid, run.model)
    match step {
      :flag_afresh(_) | :flag_more(_) | :drop_some_flags => regridded = all_cells(run.grid)
      :keep_flags => expect all_cells(run.grid) == regridded
      :add_detail(_) => expect Set.of(all_cells(run.grid)).has_all(Set.of(before))
      else => expect all_cells(run.grid) == before
    }
  }
}

fn Setup.fit(self) -> Fit { Fit { fill_percent: @fill_percent, min_side: @min_side } }

test "a grid keeps the rules, and agrees with the model" (
  setup: Setup,
  levels: Few,
  ratio: SmallRatio,
  seed: u32,
  steps: [Step; 24],
) {
  options = Options { levels, ratio, fit: setup.fit() }
  compare(3 * setup.width - 2, 2 * setup.height, options, seed, steps)
}

// These have fewer levels and coarse cells, since the model lists every finest cell.
test "a grid with a large ratio agrees with the model" (
  setup: Setup,
  ratio: LargeRatio,
  seed: u32,
  steps: [Step; 24],
) {
  options = Options { levels: if ratio <= 9 { 3 } else { 2 }, ratio, fit: setup.fit() }
  compare(setup.width, setup.height.ceil_div(2), options, seed, steps)
}

test "huge amounts of both signs can be coarsened" {
  lowest = Quantity.near_min(1, 1)
  steps: List<Step> = [
    :flag_afresh(1),
    :level_out(:near_max(1, 1)),
    :keep_flags,
    :set_other_level,
    :set(lowest),
    :scramble,
    :scramble,
    :level_out(:small(75)),
    :flag_badly(none),
    :set(lowest),
    :flag_more(1),
    :keep_flags,
    :flag_more(2),
    :add(lowest),
    :scramble,
  ]

  options = Options { levels: 2, ratio: 3, fit: Fit { fill_percent: 0, min_side: 1 } }
  compare(7, 4, options, 3, steps + List.filled(9, Step.drop_some_flags))
}
