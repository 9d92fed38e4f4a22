// Runs a grid beside a model that keeps only its finest cells, and checks the spec's rules after
// every step. The grid chooses the patches, and the model does all of its own arithmetic.
import patchgrid { Cell, Fit, Grid, Options, Point, Rect }
import random

type Few = Int where 1 <= it <= 4
type Percent = Int where 0 <= it <= 100

data Setup {
  width: Few,
  height: Few,
  levels: Few,
  is_tripled: Bool,
  fill_percent: Percent,
  min_side: Few,
}

type Step = flag_afresh(Few) | flag_more(Few) | drop_some_flags | add(i16) | set(i16) | scramble

type Model { ratio: Int, finest: Map<Cell, Int> }

fn Model.parent(self, cell: Cell) -> Cell {
  Cell { level: cell.level - 1, x: cell.x / @ratio, y: cell.y / @ratio }
}

fn Model.children(self, cell: Cell) -> List<Cell> {
  (left, top) = (cell.x * @ratio, cell.y * @ratio)
  cells_in(cell.level + 1, Rect { left, top, right: left + @ratio, bottom: top + @ratio })
}

// The cell, and then each one under it.
fn Model.lineage(self, cell: Cell) -> List<Cell> {
  var cells: List<Cell> = [cell]
  for n in 0..cell.level { cells.push(@parent(cells[n])) }
  cells
}

fn Model.sums(self) -> Map<Cell, Int> {
  var sums = Map<Cell, Int>()
  for finest, amount in @finest {
    for cell in @lineage(finest) { sums.get_or_insert(cell, 0) += amount }
  }

  sums
}

fn Model.finest_at(self, location: Cell) -> Cell {
  @lineage(location).first_where(cell => @finest.has(cell)) else panic("the cells tile the grid")
}

// Moves each amount down to the nearest cell that's left, and then deals it out to any finer ones.
fn Model.move_to(edit self, cells: Set<Cell>) {
  var waiting =
    @finest.map((cell, amount) => (@lineage(cell).filter(under => cells.has(under))[0], amount))
  @finest.clear()
  while waiting.pop() is some((cell, amount)) {
    children = @children(cell)
    if not cells.has(children[0]) {
      @finest.get_or_insert(cell, 0) += amount
      continue
    }

    var rest = amount
    for n, child in children {
      share = rest.ceil_div(children.size - n)
      waiting.push((child, share))
      rest -= share
    }
  }
}

fn cells_in(level: Int, rect: Rect) -> List<Cell> {
  var cells = List<Cell>()
  for y in rect.top..rect.bottom {
    for x in rect.left..rect.right { cells.push(Cell { level, x, y }) }
  }

  cells
}

fn all_cells(grid: Grid<Int>) -> List<Cell> {
  var cells = List<Cell>()
  for level in 0..grid.level_count() {
    for patch in grid.patches(level) { cells.append(cells_in(level, patch)) }
  }

  cells
}

fn check_patches(grid: Grid<Int>, model: Model, flags: [Cell], fit: Fit) {
  listed = all_cells(grid)
  cells = Set.of(listed)
  expect cells.size == listed.size
  expect flags.all(flag => model.children(flag).all(child => cells.has(child)))
  expect cells.all(cell => cell.level == 0 or cells.has(model.parent(cell)))

  flagged = Set.of(flags.flat_map(flag => model.lineage(flag)))
  coarse = grid.bounds(0)
  for level in 1..grid.level_count() {
    for patch in grid.patches(level) {
      width = (patch.right - patch.left) / model.ratio
      height = (patch.bottom - patch.top) / model.ratio
      expect width >= min(fit.min_side, coarse.right) and height >= min(fit.min_side, coarse.bottom)

      inside = cells_in(level, patch)
      wanted = inside.count(cell => flagged.has(model.parent(cell)))
      expect wanted > 0
      expect 100 * wanted >= fit.fill_percent * inside.size or max(width, height) < 2 * fit.min_side
    }
  }
}

fn check_amounts(grid: Grid<Int>, model: Model) {
  var visited = Map<Cell, Int>()
  grid.each_finest((cell, amount) => { expect visited.put(cell, amount) is none })
  expect visited == model.finest
  expect grid.total() == model.finest.values().sum()

  sums = model.sums()
  expect sums.all((cell, sum) => grid.get(cell) == sum)
  expect Set.of(grid.flags_where((_, amount) => amount > 0))
    == Set.of(sums.keys().filter(cell => sums[cell] > 0 and cell.level < grid.level_count() - 1))
}

fn any_cell(grid: Grid<Int>, level: Int, edit rng: random.Rng) -> Cell {
  Cell { level, x: rng.below(grid.bounds(level).right), y: rng.below(grid.bounds(level).bottom) }
}

// Ragged clumps, on any level that can be flagged.
fn clumps(grid: Grid<Int>, count: Int, edit rng: random.Rng) -> List<Cell> {
  var flags = List<Cell>()
  if grid.level_count() == 1 { return flags }

  for _ in 0..count {
    corner = any_cell(grid, rng.below(grid.level_count() - 1), edit rng)
    for _ in 0..1 + rng.below(16) {
      flag = Cell { ..corner, x: corner.x + rng.below(4), y: corner.y + rng.below(4) }
      if grid.bounds(flag.level).has(flag.point()) { flags.push(flag) }
    }
  }

  flags
}

test "a grid keeps the rules, and agrees with the model" (
  setup: Setup,
  seed: u32,
  steps: [Step; 12],
) {
  fit = Fit { fill_percent: setup.fill_percent, min_side: setup.min_side }
  options = Options { levels: setup.levels, ratio: if setup.is_tripled { 3 } else { 2 }, fit }
  var grid = Grid<Int>.new(3 * setup.width - 2, 2 * setup.height, 77, options)
  var model = Model { ratio: options.ratio, finest: Map.of(all_cells(grid), cell => (cell, 77)) }
  var rng = random.new(seed), flags = List<Cell>()
  for step in steps {
    location = any_cell(grid, setup.levels - 1, edit rng)
    finest = model.finest_at(location)
    expect grid.finest_at(location.point()) == finest
    expect grid.amount_at(location.point()) == model.finest[finest]

    match step {
      :flag_afresh(count) => flags = clumps(grid, count, edit rng)
      :flag_more(count) => flags.append(clumps(grid, count, edit rng))
      :drop_some_flags => flags.retain(_ => rng.below(2) == 0)
      :add(amount) => {
        grid.add_at(location.point(), amount)
        model.finest[finest] += amount
      }
      :set(amount) => {
        grid.set(finest, amount)
        model.finest[finest] = amount
      }
      :scramble => {
        grid = grid.map((cell, amount) => 7 * cell.x + cell.y - amount)
        model.finest =
          Map.of_pairs(model.finest.map((cell, amount) => (cell, 7 * cell.x + cell.y - amount)))
      }
    }

    grid.regrid(flags)
    check_patches(grid, model, flags, fit)
    model.move_to(Set.of(all_cells(grid)))
    check_amounts(grid, model)
  }
}
