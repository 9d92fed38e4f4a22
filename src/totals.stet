// Proves that a grid's finest cells add up to its total. None of this runs.
//
// A level's cells are either finest or covered, and the covered ones hold what the whole of the
// next level does. So the coarse cells hold what the finest ones below any level do, plus that
// level.

import ./amount { Amount }
import ./frame { Cell }
import ./geometry { Point, Ratio, Rect, are_disjoint }
import ./hierarchy { are_balanced, are_nested, has_finer, is_finest }
import ./layout { Layout }
import ./level { Level }
import ./nesting { is_nested }
import ./transfer { block_units, covers_whole_blocks, is_balanced, refines }

pub proof fn finest_add_up<T: Amount>(levels: [Level<T>], ratio: Ratio, cells: [Cell]) {
  require levels.size >= 1 and levels[0].layout.patches.size == 1
  require are_nested(levels, ratio) and are_balanced(levels, ratio)
  require every cell: Cell { cells.count_of(cell) == Int(is_finest(levels, cell, ratio)) }

  claim cells.sum(cell => units_in(levels, cell)) == levels[0].total_units()

  listed = finest_below(levels, levels.size, ratio)
  prove every cell: Cell { listed.count_of(cell) == cells.count_of(cell) } by {
    finest_are_listed_once(levels, levels.size, ratio, cell)
  }

  // The caller's list is only ours in another order, so it has the same sum.
  prove is_permutation(cells, listed)
  permutation_sum(cells, listed, cell => units_in(levels, cell))
  splits_below(levels, levels.size, ratio)
  one_patch_adds_up(levels[0])
}

pub spec fn units_in<T: Amount>(levels: [Level<T>], cell: Cell) -> Int {
  if levels.get(cell.level) is some(level) { level.units_at(cell.point()) } else { 0 }
}

// A patch's cells, row by row.
spec fn points_in(patch: Rect) -> [Point] {
  range_list(0, patch.area()).map(offset => patch.point_at(offset))
}

spec fn all_points(patches: [Rect]) -> [Point] { patches.flat_map(patch => points_in(patch)) }

// The cells of `above` that lie on this one.
spec fn block_on(parent: Point, above: Layout, ratio: Ratio) -> [Point] {
  if not refines(above, parent, ratio) { return [] }
  range_list(0, ratio * ratio).map(part => parent.child(part, ratio))
}

spec fn blocks_on(parents: [Point], above: Layout, ratio: Ratio) -> [Point] {
  parents.flat_map(parent => block_on(parent, above, ratio))
}

// The cells at these points of level `n` that have no finer ones.
spec fn finest_among<T: Amount>(
  points: [Point],
  levels: [Level<T>],
  n: Int,
  ratio: Ratio,
) -> [Cell] {
  require 0 <= n < levels.size

  points.filter(point => not has_finer(levels, n, point, ratio)).map(point => Cell.at(n, point))
}

spec fn finest_below<T: Amount>(levels: [Level<T>], n: Int, ratio: Ratio) -> [Cell] {
  require 0 <= n <= levels.size
  decreases n

  if n == 0 { return [] }
  finest_below(levels, n - 1, ratio)
    + finest_among(all_points(levels[n - 1].layout.patches), levels, n - 1, ratio)
}

spec fn units_over<T: Amount>(level: Level<T>, points: [Point]) -> Int {
  points.sum(point => level.units_at(point))
}

spec fn covered_units<T: Amount>(points: [Point], levels: [Level<T>], n: Int, ratio: Ratio) -> Int {
  require 0 <= n < levels.size

  points.sum(point => if has_finer(levels, n, point, ratio) {
    levels[n].units_at(point)
  } else {
    0
  })
}

// What all the cells of a level hold, or 0 beyond the last.
spec fn units_on<T: Amount>(levels: [Level<T>], n: Int) -> Int {
  if 0 <= n < levels.size { units_over(levels[n], all_points(levels[n].layout.patches)) } else { 0 }
}

// How the lists add up.

proof fn splits_below<T: Amount>(levels: [Level<T>], n: Int, ratio: Ratio) {
  require 0 <= n <= levels.size and are_nested(levels, ratio) and are_balanced(levels, ratio)
  decreases n

  claim units_on(levels, 0)
    == finest_below(levels, n, ratio).sum(cell => units_in(levels, cell)) + units_on(levels, n)

  if n > 0 {
    splits_below(levels, n - 1, ratio)
    level_splits(levels, n - 1, ratio)
  }
}

proof fn level_splits<T: Amount>(levels: [Level<T>], n: Int, ratio: Ratio) {
  spec points = all_points(levels[n].layout.patches)

  require 0 <= n < levels.size and are_nested(levels, ratio) and are_balanced(levels, ratio)

  claim units_on(levels, n)
    == finest_among(points, levels, n, ratio).sum(cell => units_in(levels, cell))
      + units_on(levels, n + 1)

  covered = covered_units(points, levels, n, ratio)
  points_split(points, levels, n, ratio)
  if n + 1 < levels.size {
    fine = levels[n + 1]
    blocks = blocks_on(points, fine.layout, ratio)
    blocks_add_up(points, fine, levels[n], ratio)
    prove covered == units_over(fine, blocks)

    // The blocks are the next level's cells in another order.
    blocks_fill_the_level(fine.layout, levels[n].layout, ratio)
    permutation_sum(blocks, all_points(fine.layout.patches), point => fine.units_at(point))
  }
}

proof fn points_split<T: Amount>(points: [Point], levels: [Level<T>], n: Int, ratio: Ratio) {
  require 0 <= n < levels.size

  claim units_over(levels[n], points)
    == finest_among(points, levels, n, ratio).sum(cell => units_in(levels, cell))
      + covered_units(points, levels, n, ratio)
}

proof fn blocks_add_up<T: Amount>(
  parents: [Point],
  fine: Level<T>,
  coarse: Level<T>,
  ratio: Ratio,
) {
  require is_balanced(fine, coarse, ratio)
  decreases parents.size

  claim units_over(fine, blocks_on(parents, fine.layout, ratio))
    == parents.sum(parent => if refines(fine.layout, parent, ratio) {
      coarse.units_at(parent)
    } else {
      0
    })

  if parents.last() is some(last) {
    rest = parents[..parents.size - 1]
    block = block_on(last, fine.layout, ratio)
    blocks_add_up(rest, fine, coarse, ratio)
    prove blocks_on(parents, fine.layout, ratio) == blocks_on(rest, fine.layout, ratio) + block
    if refines(fine.layout, last, ratio) {
      prove block.map(point => fine.units_at(point)) == block_units(fine, last, ratio)
      prove units_over(fine, block) == coarse.units_at(last)
    }
  }
}

proof fn one_patch_adds_up<T: Amount>(level: Level<T>) {
  require level.layout.patches.size == 1

  claim units_over(level, all_points(level.layout.patches)) == level.total_units()

  points = points_in(level.layout.patches[0])
  prove every offset, point in points { level.units_at(point) == level.amounts[0][offset].units() }
}

// How often a cell is in each list.

proof fn finest_are_listed_once<T: Amount>(levels: [Level<T>], n: Int, ratio: Ratio, cell: Cell) {
  require 0 <= n <= levels.size
  decreases n

  claim finest_below(levels, n, ratio).count_of(cell)
    == Int(cell.level < n and is_finest(levels, cell, ratio))

  if n > 0 {
    patches = levels[n - 1].layout.patches
    finest_are_listed_once(levels, n - 1, ratio, cell)
    patches_list_it_once(patches, cell.point())
    finest_keep_their_counts(all_points(patches), levels, n - 1, ratio, cell)
  }
}

proof fn finest_keep_their_counts<T: Amount>(
  points: [Point],
  levels: [Level<T>],
  n: Int,
  ratio: Ratio,
  cell: Cell,
) {
  spec is_kept = cell.level == n and not has_finer(levels, n, cell.point(), ratio)

  require 0 <= n < levels.size

  claim finest_among(points, levels, n, ratio).count_of(cell)
    == if is_kept { points.count_of(cell.point()) } else { 0 }
}

proof fn blocks_fill_the_level(above: Layout, below: Layout, ratio: Ratio) {
  spec blocks = blocks_on(all_points(below.patches), above, ratio)

  require is_nested(above, below, ratio)

  claim is_permutation(blocks, all_points(above.patches))

  covers_whole_blocks(above, ratio)
  prove every point: Point {
    blocks.count_of(point) == all_points(above.patches).count_of(point)
  } by {
    blocks_list_it_once_per_parent(all_points(below.patches), above, ratio, point)

    // The cell is on its level once, and so is its parent.
    patches_list_it_once(above.patches, point)
    patches_list_it_once(below.patches, point.coarsened(ratio))
  }
}

proof fn blocks_list_it_once_per_parent(
  parents: [Point],
  above: Layout,
  ratio: Ratio,
  point: Point,
) {
  spec parent = point.coarsened(ratio)

  decreases parents.size

  claim blocks_on(parents, above, ratio).count_of(point)
    == if refines(above, parent, ratio) { parents.count_of(parent) } else { 0 }

  if parents.last() is some(last) {
    rest = parents[..parents.size - 1]
    blocks_list_it_once_per_parent(rest, above, ratio, point)
    block_lists_it_once(last, above, ratio, point)
  }
}

proof fn block_lists_it_once(parent: Point, above: Layout, ratio: Ratio, point: Point) {
  spec is_in_block = refines(above, parent, ratio) and point.coarsened(ratio) == parent

  claim block_on(parent, above, ratio).count_of(point) == Int(is_in_block)

  is_only_at(
    block_on(parent, above, ratio),
    point,
    if is_in_block { point.part(ratio) } else { -1 },
  )
}

proof fn patches_list_it_once(patches: [Rect], point: Point) {
  require are_disjoint(patches)
  decreases patches.size

  claim all_points(patches).count_of(point) == Int(any patch in patches { patch.has(point) })

  if patches.last() is some(last) {
    rest = patches[..patches.size - 1]
    patches_list_it_once(rest, point)
    is_only_at(points_in(last), point, if last.has(point) { last.offset_of(point) } else { -1 })
  }
}

// `at` is -1 if the point isn't there at all.
proof fn is_only_at(points: [Point], point: Point, at: Int) {
  require every index, listed in points { (listed == point) == (index == at) }

  claim points.count_of(point) == Int(0 <= at < points.size)
}
