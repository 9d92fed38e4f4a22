import patchgrid { Border, Cell, Direction, Grid, NotFinest, Options, Point }
import random
import /support/cells { cell }
import ./samples { Shape, all_borders, finest, pair_refined_at }

fn outer(first: Cell, side: Direction, length: Int) -> Border {
  Border { first, second: none, side, length }
}

fn beside(first: Cell, second: Cell, length: Int) -> Border {
  Border { first, second, side: :right, length }
}

fn above(first: Cell, second: Cell, length: Int) -> Border {
  Border { first, second, side: :bottom, length }
}

test "a cell's borders are listed side by side, whatever its neighbors' levels" {
  grid = pair_refined_at(cell(1, 2, 0))
  coarse = cell(0, 0, 0)
  expect grid.borders_of(coarse) == [
    outer(coarse, :left, 4),
    beside(coarse, cell(2, 4, 0), 1),
    beside(coarse, cell(2, 4, 1), 1),
    beside(coarse, cell(1, 2, 1), 2),
    outer(coarse, :top, 4),
    outer(coarse, :bottom, 4),
  ]

  expect grid.borders_of(cell(2, 4, 1))[0] == grid.borders_of(coarse)[2]
}

test "a coarse cell beside a patch makes 15 borders" {
  coarse = cell(0, 0, 0)
  expect all_borders(pair_refined_at(cell(0, 1, 0))) == [
    outer(coarse, :left, 2),
    beside(coarse, cell(1, 2, 0), 1),
    beside(coarse, cell(1, 2, 1), 1),
    outer(coarse, :top, 2),
    outer(coarse, :bottom, 2),
    beside(cell(1, 2, 0), cell(1, 3, 0), 1),
    outer(cell(1, 2, 0), :top, 1),
    above(cell(1, 2, 0), cell(1, 2, 1), 1),
    outer(cell(1, 3, 0), :right, 1),
    outer(cell(1, 3, 0), :top, 1),
    above(cell(1, 3, 0), cell(1, 3, 1), 1),
    beside(cell(1, 2, 1), cell(1, 3, 1), 1),
    outer(cell(1, 2, 1), :bottom, 1),
    outer(cell(1, 3, 1), :right, 1),
    outer(cell(1, 3, 1), :bottom, 1),
  ]
}

data Enough {}

test "a visit that fails ends the walk over the borders" {
  var visits = 0
  expect pair_refined_at(cell(0, 1, 0)).each_border(_ => {
    visits += 1
    if visits == 4 { fail Enough {} }
  }) fails Enough {}

  expect visits == 4
}

test "only a finest cell has borders" {
  grid = pair_refined_at(cell(0, 1, 0))
  other =
    each(cell(0, 1, 0), cell(1, 0, 0), cell(-1, 0, 0), cell(2, 0, 0), cell(0, Int.max_value(), 0))
  expect grid.borders_of(other) fails NotFinest { cell: refused } and refused == other
}

test "a side of 2^30 locations is listed by its 31 borders" {
  borders = pair_refined_at(cell(29, 1 << 29, 0)).borders_of(cell(0, 0, 0))
  lengths = borders.filter(border => border.side == :right).map(border => border.length)
  expect lengths == [1] + List.filled_by(30, n => 1 << n)
}

test "the largest cell has four outer borders" {
  grid = Grid<Int>.new(1, 1, 0, each(Options { levels: 32 }, Options { ratio: 1 << 31 }))
  only = cell(0, 0, 0)
  expect grid.borders_of(only) == Direction.all.map(side => outer(only, side, 1 << 31))
}

// The model looks across each side at every location, and counts how often it sees each neighbor.
fn model_borders(grid: Grid<Int>, own: Cell) -> List<Border> {
  ground = grid.footprint(own) else panic("a finest cell is in the grid")
  var borders = List<Border>()
  for side in [Direction.left, :right, :top, :bottom] {
    var lengths = Map<Cell?, Int>()
    for n in 0..ground.width() {
      lengths.increment(grid.finest_at(match side {
        :left => Point { x: ground.left - 1, y: ground.top + n }
        :right => Point { x: ground.right, y: ground.top + n }
        :top => Point { x: ground.left + n, y: ground.top - 1 }
        :bottom => Point { x: ground.left + n, y: ground.bottom }
      }))
    }

    for seen, length in lengths {
      borders.push(match (seen, side) {
        (none, _) => outer(own, side, length)
        (some(other), :left) => beside(other, own, length)
        (some(other), :right) => beside(own, other, length)
        (some(other), :top) => above(other, own, length)
        (some(other), :bottom) => above(own, other, length)
      })
    }
  }

  borders
}

test "each cell's borders are the model's, and its neighbors see the same ones" (
  shape: Shape,
  seed: u32,
) {
  var rng = random.new(seed)
  grid = shape.grid(edit rng)
  for own, _ in finest(grid) {
    borders = grid.borders_of(own)
    expect borders == model_borders(grid, own)
    for border in borders {
      expect grid.borders_of(border.first).has(border)
      if border.second is some(second) { expect grid.borders_of(second).has(border) }
    }
  }
}

test "every border is visited once, with its first cell" (shape: Shape, seed: u32) {
  var rng = random.new(seed)
  grid = shape.grid(edit rng)
  visited = all_borders(grid)
  expect Set.of(visited).size == visited.size
  expect visited == finest(grid).keys().flat_map(own => {
    model_borders(grid, own).filter(border => border.first == own)
  })
}
