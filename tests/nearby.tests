// What one flag changes stays near it, on grids where there's much more that it could change.
import patchgrid { Cell, Fit, Grid, Options, Rect }
import random
import /support/cells { cell, cells_in, patches_only_in }
import /support/lattices { Lattice }

// How far from the flag the farthest new cell is, in cells of the flag's level.
fn farthest_added(before: Grid<Int>, after: Grid<Int>, flag: Cell) -> Int {
  var farthest = 0
  for patch in patches_only_in(after, before, flag.level + 1) {
    for at in cells_in(flag.level, patch.coarsened(after.ratio())) {
      if before.is_covered(at) { continue }
      farthest = max(farthest, max((at.x - flag.x).abs(), (at.y - flag.y).abs()))
    }
  }

  farthest
}

// A place that's close to one end of a side, or to its middle.
fn near_a_junction(side: Int, min_side: Int, edit rng: random.Rng) -> Int {
  room = 2 * min_side
  rng.below(3) * (side - room) / 2 + rng.below(room)
}

// Their corners crowd together, which makes long, thin gaps and long, thin patches.
fn with_long_patches(side: Int, options: Options, edit rng: random.Rng) -> Grid<Int> {
  var grid = Grid<Int>.new(side, side, 1, options)
  for _ in 0..=rng.below(8) {
    places = List.filled_by(4, _ => near_a_junction(side, options.fit.min_side, edit rng))
    (across, down) = (places[..2].sorted(), places[2..].sorted())
    patch = Rect { left: across[0], top: down[0], right: across[1] + 1, bottom: down[1] + 1 }
    grid.add_detail(cells_in(0, patch))
  }

  grid
}

test "beside long patches, a flag adds nothing far away, and makes few patches" {
  set_time_limit(120s)
  (min_side, fill_percent, seed) = (each(2, 3, 4), each(0, 70, 100), each(0..20))
  side = 40 * min_side
  var rng = random.new(seed + fill_percent)
  var grid = with_long_patches(side, Options { fit: Fit { min_side, fill_percent } }, edit rng)
  for _ in 0..40 {
    x = near_a_junction(side, min_side, edit rng)
    flag = cell(0, x, near_a_junction(side, min_side, edit rng))
    before = copy grid
    grid.add_detail([flag])
    expect farthest_added(before, grid, flag) <= 5 * min_side
    expect patches_only_in(grid, before, 1).size <= 20
  }
}

test "beside long patches that lie across those below, a flag adds nothing far away" {
  set_time_limit(120s)
  (min_side, seed) = (each(2, 3), each(0..20))
  side = 20 * min_side
  var rng = random.new(seed)
  var grid = with_long_patches(side, Options { levels: 3, fit: Fit { min_side } }, edit rng)
  for patch in copy grid.patches(1) {
    inner = Rect {
      ..patch,
      left: patch.left + rng.below(min_side),
      top: patch.top + rng.below(min_side),
    }

    grid.add_detail(cells_in(1, inner))
  }

  for _ in 0..60 {
    level = rng.below(2)
    x = near_a_junction(side << level, min_side << level, edit rng)
    flag = cell(level, x, near_a_junction(side << level, min_side << level, edit rng))
    before = copy grid
    grid.add_detail([flag])
    expect farthest_added(before, grid, flag) <= 5 * min_side
    expect patches_only_in(grid, before, 2).size <= 20 * level
  }
}

// The patch stops short of the grid's edges by these margins, and the flag is in a corner.
fn added_at_corner(side: Int, margins: (Int, Int), corner: (Int, Int), min_side: Int) -> Int {
  var grid = Grid<Int>.new(side, side, 1, Options { fit: Fit { min_side } })
  (left, top) = margins
  patch = Rect { left, top, right: side - left, bottom: side - top }
  grid.regrid(cells_in(0, patch))
  grid.add_detail([cell(0, corner.0 * (side - 1), corner.1 * (side - 1))])
  grid.patches(1).sum(after => after.coarsened(2).area()) - patch.area()
}

test "at any corner, a longer patch never makes a flag add more" {
  min_side = each(2..=5)
  margins = (each(0..min_side), each(0..min_side))
  corner = (each(0, 1), each(0, 1))
  added = [5, 10, 20].map(length => added_at_corner(length * min_side, margins, corner, min_side))
  expect added.sorted() == added.reversed() and added[0] <= 3 * min_side.pow(2)
}

fn random_lattice(min_side: Int, edit rng: random.Rng) -> Lattice {
  Lattice {
    patch: (min_side + rng.below(3) / 2, min_side + rng.below(3) / 2),
    hole: (1 + rng.below(min_side - 1), 1 + rng.below(min_side - 1)),
    tilt: 2 * rng.below(2) - 1,
  }
}

// Edges line up again after `min_side` patches or so, and the grid reaches well beyond that.
test "in a lattice, a flag changes no more than a short row of patches" {
  set_time_limit(120s)
  (min_side, seed) = (each(2..=6), each(0..6))
  reach = (min_side + 2).pow(2)
  options = Options { ratio: 2 + seed % 2, fit: Fit { min_side } }
  var rng = random.new(seed)
  before = random_lattice(min_side, edit rng).grid(3 * reach, options)
  (low, high) = (3 * reach / 2 - reach / 4, 3 * reach / 2 + reach / 4)
  var holes = cells_in(0, Rect { left: low, top: low, right: high, bottom: high })
    .filter(at => not before.is_covered(at))
  rng.shuffle(edit holes)
  for flag in holes[..3] {
    var after = copy before
    after.add_detail([flag])
    expect after.is_covered(flag) and farthest_added(before, after, flag) <= reach
    expect patches_only_in(before, after, 1).size <= 3 * (min_side + 1)
  }
}
