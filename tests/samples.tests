// Small grids that the tests in this folder share, and ways to read and step them.
import patchgrid { Amount, Border, Cell, Fit, Grid, Options }
import random
import /support/cells { cell }

// 2 by 1 coarse cells, with one flag on the last level but one.
pub fn pair_refined_at(flag: Cell, amount: Int = 100) -> Grid<Int> {
  options = Options { levels: flag.level + 2, fit: Fit { min_side: 1 } }
  var grid = Grid<Int>.new(2, 1, amount, options)
  grid.regrid([flag])
  grid
}

// A grid of one level, one cell high.
pub fn row<T: Amount>(amounts: [T]) -> Grid<T> {
  Grid<T>.new(amounts.size, 1, amounts[0], Options { levels: 1 }).map((at, _) => amounts[at.x])
}

type Few = Int where 1 <= it <= 3
type Levels = Int where 1 <= it <= 4
type Ratio = Int where 2 <= it <= 3
type MinSide = Int where 1 <= it <= 2

pub data Shape { width: Few, height: Few, levels: Levels, ratio: Ratio, min_side: MinSide }

// A grid with a few flags on any levels, so that neighbors may be several levels apart.
pub fn Shape.grid(self, edit rng: random.Rng) -> Grid<Int> {
  options = Options { levels: @levels, ratio: @ratio, fit: Fit { min_side: @min_side } }
  var grid = Grid<Int>.new(@width, @height, 0, options)
  grid.regrid(List.filled_by(2 * (@levels - 1), _ => {
    level = rng.below(@levels - 1)
    cell(level, rng.below(grid.bounds(level).right), rng.below(grid.bounds(level).bottom))
  }))

  grid
}

// The finest cells and their amounts, in the order of `each_finest`.
pub fn finest<T: Amount>(grid: Grid<T>) -> Map<Cell, T> {
  var amounts = Map<Cell, T>()
  grid.each_finest((at, amount) => amounts[at] = amount)
  amounts
}

pub fn all_borders<T: Amount>(grid: Grid<T>) -> List<Border> {
  var borders = List<Border>()
  grid.each_border(border => borders.push(border))
  borders
}

// A rule's answer, if there's a wall around the grid.
pub fn walled(border: Border, amount: Int) -> Int {
  if border.second is none { 0 } else { amount }
}
