import patchgrid { BadFlag, Cell, Fit, Grid, Options, Point, Rect }
import random
import /support/cells { cell, cells_in, patches_only_in, rect }

fn new_grid() -> Grid<Int> { Grid<Int>.new(12, 8, 16, Options { levels: 3 }) }

// A level's patches, as sorted lists of their left, top, right and bottom.
fn patches(grid: Grid<Int>, level: Int) -> List<List<Int>> {
  grid.patches(level).map(patch => edges(patch)).sorted()
}

fn edges(patch: Rect) -> List<Int> { [patch.left, patch.top, patch.right, patch.bottom] }

fn breach() -> List<Cell> { [cell(0, 8, 4), cell(0, 9, 4), cell(0, 8, 5), cell(0, 9, 5)] }

fn two_places() -> Grid<Int> {
  var grid = new_grid()
  grid.regrid([cell(0, 1, 1)])
  grid.set(cell(1, 2, 2), 50)
  grid.add_detail(breach())
  grid
}

fn two_levels() -> Grid<Int> {
  var grid = two_places()
  grid.add_detail([cell(1, 2, 2)])
  grid
}

test "a flagged cell needn't exist yet" {
  var grid = new_grid()
  grid.add_detail([cell(1, 18, 10)])
  expect patches(grid, 1) == [[18, 10, 22, 14]] and patches(grid, 2) == [[36, 20, 40, 24]]
  expect grid.get(cell(1, 18, 10)) == 4 and grid.get(cell(2, 36, 20)) == 1 and grid.total() == 1536
}

test "detail in one place is kept when another gets some" {
  grid = two_places()
  expect patches(grid, 1) == [[2, 2, 6, 6], [16, 8, 20, 12]]
  expect grid.get(cell(1, 2, 2)) == 50 and grid.get(cell(1, 16, 8)) == 4 and grid.total() == 1582
}

test "detail on an old patch shares what its cells hold now" {
  grid = two_levels()
  expect patches(grid, 1) == patches(two_places(), 1) and patches(grid, 2) == [[4, 4, 8, 8]]
  (x, y, amount) = each((4, 4, 13), (5, 4, 13), (4, 5, 12), (5, 5, 12))
  expect grid.get(cell(2, x, y)) == amount and grid.total() == 1582
}

test "distant patches aren't joined, though a regrid of their cells would join them" {
  var grid = new_grid()
  grid.regrid([cell(0, 0, 0), cell(0, 1, 1), cell(0, 2, 0), cell(0, 3, 2)])
  expect patches(grid, 1) == [[0, 0, 4, 4], [4, 0, 8, 6]]

  grid.add_detail(breach())
  expect patches(grid, 1) == [[0, 0, 4, 4], [4, 0, 8, 6], [16, 8, 20, 12]]
  expect grid.get(cell(1, 0, 4)) is none
}

test "flags on covered cells change nothing" {
  var grid = two_levels()
  flags: List<Cell> = each([], [cell(0, 2, 2)], [cell(1, 2, 2), cell(1, 2, 2)])
  grid.add_detail(flags)
  expect grid == two_levels()
}

test "a bad flag is refused, and the good ones aren't covered" {
  var grid = two_levels()
  bad = each(cell(0, 12, 0), cell(2, 4, 4), cell(-1, 0, 0), cell(1, 0, Int.min_value()))
  expect grid.add_detail([cell(0, 5, 5), bad]) fails BadFlag { cell: refused } and refused == bad
  expect grid == two_levels() and not grid.is_covered(cell(0, 5, 5))
}

test "added cells have borders, and a regrid replaces them" {
  var grid = two_levels()
  on_right = grid.borders_of(cell(0, 7, 4))
    .filter(border => { border.first == cell(0, 7, 4) and border.side == :right })

  expect on_right.map(border => border.second) == [cell(1, 16, 8), cell(1, 16, 9)]
  expect on_right.all(border => border.length == 2)

  grid.regrid([cell(0, 1, 1)])
  expect patches(grid, 1) == [[2, 2, 6, 6]] and patches(grid, 2).is_empty()
  expect grid.get(cell(1, 2, 2)) == 50
  expect grid.get(cell(0, 8, 4)) == 16 and not grid.is_covered(cell(0, 8, 4))
}

test "a flag beside an old patch gets a patch that faces away from it" {
  var grid = two_places()
  grid.add_detail([cell(0, 7, 4)])
  expect patches(grid, 1) == [[2, 2, 6, 6], [12, 8, 16, 12], [16, 8, 20, 12]]
}

test "a patch grows into a thin gap that's all flagged" {
  var grid = new_grid()
  grid.regrid(cells_in(0, rect(0, 0, 11, 8)))
  grid.add_detail(cells_in(0, rect(11, 0, 12, 8)))
  expect patches(grid, 1) == [[0, 0, 24, 16]]
}

test "a patch that's divided for one flag leaves the patch on it whole" {
  var grid = new_grid()
  grid.regrid(cells_in(0, rect(1, 0, 12, 8)) + cells_in(1, rect(10, 2, 14, 8)))
  grid.set(cell(2, 20, 8), 50)
  grid.add_detail([cell(0, 0, 0)])
  expect patches(grid, 1) == [[0, 0, 4, 4], [2, 4, 24, 16], [4, 0, 24, 4]]
  expect patches(grid, 2) == [[20, 4, 28, 16]]
  expect grid.get(cell(2, 20, 8)) == 50
}

test "a patch that lies across two others keeps its sums, its borders and its amounts" {
  var grid = new_grid()
  flags = cells_in(0, rect(1, 0, 12, 8)) + cells_in(1, rect(10, 2, 14, 8))
  grid.regrid(flags)
  grid.add_detail([cell(0, 0, 0)])
  expect patches(grid, 2) == [[20, 4, 28, 16]]
  expect grid.patches(1).count(patch => patch.overlaps(grid.patches(2)[0].coarsened(2))) == 2

  (upper, lower) = (cell(2, 20, 7), cell(2, 20, 8))
  grid.set(upper, 30)
  grid.set(lower, 50)
  expect grid.get(cell(1, 10, 3)) == 33 and grid.get(cell(1, 10, 4)) == 53 and grid.total() == 1614
  between = grid.borders_of(upper).filter(border => border.second == lower)
  expect between.map(border => border.length) == [1]

  grid.regrid(flags)
  expect patches(grid, 1) == [[2, 0, 24, 16]] and grid.get(upper) == 30 and grid.get(lower) == 50

  grid.regrid([])
  expect grid.get(cell(0, 5, 1)) == 45 and grid.get(cell(0, 5, 2)) == 65
}

test "a patch grows into the gap between two, and its new cells share a debt" {
  var grid = Grid<Int>.new(5, 1, -10, Options { ratio: 3 })
  grid.regrid([cell(0, 0, 0), cell(0, 4, 0)])
  expect grid.patches(1).map(patch => edges(patch)) == [[0, 0, 6, 3], [9, 0, 15, 3]]

  grid.add_detail([cell(0, 2, 0)])
  expect grid.patches(1).map(patch => edges(patch)) == [[0, 0, 6, 3], [6, 0, 15, 3]]
  expect grid.get(cell(1, 6, 0)) == -1 and grid.get(cell(1, 7, 2)) == -1
  expect grid.get(cell(1, 8, 2)) == -2 and grid.total() == -50
}

test "the deepest grid can gain detail in two opposite corners" {
  var grid = Grid<Int>.new(1, 1, 7, Options { levels: 32 })
  last = (1 << 31) - 1
  grid.add_detail([cell(30, 0, 0)])
  grid.add_detail([cell(30, last / 2, last / 2)])
  expect List.filled_by(31, below => grid.patches(below + 1).size).sum() == 60

  (near, far) = (Point { x: 0, y: 0 }, Point { x: last, y: last })
  expect grid.amount_at(near) == 1 and grid.finest_at(near)?.level == 31
  expect grid.amount_at(far) == 0 and grid.finest_at(far)?.level == 31
  expect grid.total() == 7
}

test "flags all around an old patch get a few large patches, and leave it alone" {
  var grid = new_grid()
  grid.regrid([cell(0, 4, 3)])
  grid.add_detail(cells_in(0, rect(0, 0, 12, 8)))
  expect patches(grid, 1)
    == [[0, 0, 8, 16], [8, 0, 12, 6], [8, 6, 12, 10], [8, 10, 12, 16], [12, 0, 24, 16]]
}

fn finer_cells(grid: Grid<Int>) -> Int {
  var count = 0
  for level in 1..grid.level_count() { count += grid.patches(level).sum(patch => patch.area()) }
  count
}

test "each distant flag adds 48 cells to a ring, and changes none of its patches" {
  var grid = Grid<Int>.new(100, 100, 16, Options { levels: 4 })
  grid.regrid(cells_in(1, rect(0, 0, 200, 200)).filter(at => {
    60 * 60 <= (at.x - 100).pow(2) + (at.y - 100).pow(2) < 62 * 62
  }))

  ring = copy grid
  for count in 1..=10 {
    grid.add_detail([cell(2, 20 * count, 8)])
    expect finer_cells(grid) == finer_cells(ring) + 48 * count
  }

  expect patches_only_in(ring, grid, 1).is_empty() and patches_only_in(ring, grid, 2).is_empty()
}

// Whether some square of uncovered cells has the flag in it, on the patch that has the flag.
fn has_room(grid: Grid<Int>, flag: Cell, side: Int) -> Bool {
  parent = grid.patches(flag.level).first_where(patch => patch.has(flag.point())) else return false
  (left, top) = (max(flag.x - side + 1, 0), max(flag.y - side + 1, 0))
  cells_in(flag.level, rect(left, top, flag.x + 1, flag.y + 1)).any(corner => {
    square = cells_in(flag.level, rect(corner.x, corner.y, corner.x + side, corner.y + side))
    square.all(at => parent.has(at.point()) and not grid.is_covered(at))
  })
}

// This leaves many thin gaps, where one careless choice would recut hundreds of patches.
test "filling a grid one flag at a time never adds or disturbs much" {
  (min_side, fill_percent) = (each(1, 2, 3, 4), each(0, 70))
  var grid =
    Grid<Int>.new(10 * min_side, 10 * min_side, 1, Options { fit: Fit { min_side, fill_percent } })
  var flags = cells_in(0, grid.bounds(0)), rng = random.new(1)
  rng.shuffle(edit flags)
  for flag in flags {
    before = copy grid
    grid.add_detail([flag])
    added = finer_cells(grid) - finer_cells(before)
    changed = patches_only_in(before, grid, 1).size
    in_a_regrid = (2 * min_side).pow(2)
    if has_room(before, flag, min_side) {
      expect added == in_a_regrid and changed == 0
    } else {
      expect added <= 2 * in_a_regrid and changed <= 8
    }
  }
}

fn two_patches() -> Grid<Int> {
  var grid = Grid<Int>.new(8, 6, 16)
  grid.regrid([cell(0, 7, 3), cell(0, 3, 5)])
  grid
}

test "either of two flags between old patches has room by itself" {
  var grid = two_patches()
  (y, left, top) = each((1, 10, 2), (3, 8, 4))
  grid.add_detail([cell(0, 5, y)])
  expect patches(grid, 1) == [[6, 8, 10, 12], [left, top, left + 4, top + 4], [12, 6, 16, 10]]
}

test "two flags in one call may take each other's room, but every cell stays" {
  var grid = two_patches()
  grid.add_detail([cell(0, 5, 1), cell(0, 5, 3)])
  expect grid.is_covered(cell(0, 5, 1)) and grid.is_covered(cell(0, 5, 3))
  two_patches().each_finest((at, amount) => { expect grid.get(at) == amount })
}

test "on any level, a lone flag that has room changes no old patch" {
  (min_side, ratio, fill_percent) = (each(2, 3), each(2, 3), each(0, 70, 100))
  options = Options { levels: 4, ratio, fit: Fit { min_side, fill_percent } }
  var grid = Grid<Int>.new(4 * min_side, 3 * min_side, 1, options), rng = random.new(fill_percent)
  for _ in 0..200 {
    level = rng.below(3)
    flag = cell(level, rng.below(grid.bounds(level).right), rng.below(grid.bounds(level).bottom))
    before = copy grid
    grid.add_detail([flag])
    if has_room(before, flag, min_side) {
      expect [1, 2, 3].all(finer => patches_only_in(before, grid, finer).is_empty())
    }
  }
}
