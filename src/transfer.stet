// Carries amounts between a level and the one above it. A cell's block is the finer cells that lie
// on it, and it's their parent.

import ./amount { Amount, Overflow, add_up }
import ./geometry { Point, Ratio, Rect }
import ./layout { Layout }
import ./level { Level }
import ./nesting { is_nested }

// Fills a new layout above `coarse`. A cell keeps what it had in `previous`, and one that wasn't
// there gets its share of its parent.
pub fn refine<T: Amount>(
  coarse: Level<T>,
  take layout: Layout,
  previous: Level<T>,
  ratio: Ratio,
) -> Level<T> {
  proved require is_nested(layout, coarse.layout, ratio)
  proved require previous.layout.is_aligned(ratio)
  proved require every parent: Point {
    if refines(layout, parent, ratio) and refines(previous.layout, parent, ratio) {
      holds_its_sum(parent, previous, coarse, ratio)
    }
  }

  claim identical(result.layout, old layout)
  claim result.agrees_with(previous)
  claim is_balanced(result, coarse, ratio)

  proof covers_whole_blocks(layout, ratio)
  proof covers_whole_blocks(previous.layout, ratio)
  prove every parent: Point {
    if refines(layout, parent, ratio) { coarse.layout.covers(parent) }
  }

  fine = Level<T>.filled_by(layout, point => kept_or_shared(point, previous, coarse, ratio))
  prove fine.agrees_with(previous)

  // A block is either kept whole or shared out whole. The steps are small so that this proof also
  // goes through for an importer's own amounts.
  prove every parent: Point {
    if refines(fine.layout, parent, ratio) { holds_its_sum(parent, fine, coarse, ratio) }
  } by {
    prove every part in 0..ratio * ratio { fine.layout.covers(parent.child(part, ratio)) }
    if refines(previous.layout, parent, ratio) {
      prove every part in 0..ratio * ratio {
        fine.units_at(parent.child(part, ratio)) == previous.units_at(parent.child(part, ratio))
      } by {
        point = parent.child(part, ratio)
        prove previous.layout.covers(point) and fine.layout.covers(point)
        prove identical(fine.get(point), previous.get(point))
      }

      prove block_units(fine, parent, ratio) == block_units(previous, parent, ratio)
      prove holds_its_sum(parent, previous, coarse, ratio)
      prove holds_its_sum(parent, fine, coarse, ratio)
    } else {
      shares = coarse.at(parent).unit_shares(ratio * ratio)
      prove every part in 0..ratio * ratio {
        fine.units_at(parent.child(part, ratio)) == shares[part]
      } by {
        point = parent.child(part, ratio)
        prove previous.get(point) is none and fine.layout.covers(point)
        prove point.coarsened(ratio) == parent and point.part(ratio) == part
        prove fine.units_at(point) == kept_or_shared(point, previous, coarse, ratio).units()
      }

      prove block_units(fine, parent, ratio) == shares
      prove coarse.at(parent).units() == coarse.units_at(parent)
      prove holds_its_sum(parent, fine, coarse, ratio)
    }
  }

  fine
}

fn kept_or_shared<T: Amount>(
  point: Point,
  previous: Level<T>,
  coarse: Level<T>,
  ratio: Ratio,
) -> T {
  previous.get(point) else coarse.at(point.coarsened(ratio)).share(point.part(ratio), ratio * ratio)
}

// Sets each cell that has a block to that block's sum.
pub fn coarsen<T: Amount>(edit coarse: Level<T>, fine: Level<T>, ratio: Ratio) fails Overflow {
  proved require is_nested(fine.layout, coarse.layout, ratio)

  claim identical(coarse.layout, (old coarse).layout)
  claim if succeeds { is_balanced(fine, coarse, ratio) }
  claim differs_only_under(fine.layout, coarse, old coarse, ratio)

  for index, patch in fine.layout.patches {
    // The patches that are done stay summed.
    invariant every done in fine.layout.patches[..index] {
      every parent: Point {
        if done.coarsened(ratio).has(parent) { holds_its_sum(parent, fine, coarse, ratio) }
      }
    }

    coarsen_rect(edit coarse, patch.coarsened(ratio), fine, ratio)
  }
}

fn coarsen_rect<T: Amount>(edit coarse: Level<T>, parents: Rect, fine: Level<T>, ratio: Ratio)
    fails Overflow {
  proved require coarse.layout.covers_all(parents)
  proved require fine.layout.is_aligned(ratio)
  proved require any patch in fine.layout.patches { patch.coarsened(ratio) == parents }

  claim identical(coarse.layout, (old coarse).layout)
  claim every parent: Point {
    if succeeds and (parents.has(parent) or holds_its_sum(parent, fine, old coarse, ratio)) {
      holds_its_sum(parent, fine, coarse, ratio)
    }
  }

  claim every point: Point {
    parents.has(point) or identical(coarse.get(point), (old coarse).get(point))
  }

  for offset in 0..parents.area() {
    invariant identical(coarse.layout, (old coarse).layout)
    invariant every point: Point {
      parents.has(point) or identical(coarse.get(point), (old coarse).get(point))
    }

    invariant every done: Point {
      if (parents.has(done) and parents.offset_of(done) < offset)
          or holds_its_sum(done, fine, old coarse, ratio) {
        holds_its_sum(done, fine, coarse, ratio)
      }
    }

    parent = parents.point_at(offset)
    block = block_of(fine, parent, ratio)
    prove block.map(amount => amount.units()) == block_units(fine, parent, ratio)
    coarse.set(parent, add_up(block))
  }
}

// Any one amount from a cell's block, or none if it has no block.
pub fn sample_of_block<T: Amount>(fine: Level<T>, parent: Point, ratio: Ratio) -> T? {
  claim if fine.layout.is_aligned(ratio) {
    (result is not none) == refines(fine.layout, parent, ratio)
  }

  fine.get(parent.child(0, ratio))
}

pub fn has_block(above: Layout, parent: Point, ratio: Ratio) -> Bool {
  claim if above.is_aligned(ratio) { result == refines(above, parent, ratio) }

  parent.is_in_range() and above.has(parent.child(0, ratio))
}

// The amounts in a cell's block, row by row.
pub fn block_of<T: Amount>(fine: Level<T>, parent: Point, ratio: Ratio) -> List<T> {
  proved require fine.layout.is_aligned(ratio) and refines(fine.layout, parent, ratio)

  claim result.size == ratio * ratio
  claim every part, amount in result { amount.units() == fine.units_at(parent.child(part, ratio)) }

  fine.amounts_in(parent.cell().refined(ratio))
}

// Every cell that has a block holds exactly what its block does.
pub spec fn is_balanced<T: Amount>(fine: Level<T>, coarse: Level<T>, ratio: Ratio) -> Bool {
  every parent: Point {
    if refines(fine.layout, parent, ratio) { holds_its_sum(parent, fine, coarse, ratio) }
  }
}

pub spec fn holds_its_sum<T: Amount>(
  parent: Point,
  fine: Level<T>,
  coarse: Level<T>,
  ratio: Ratio,
) -> Bool {
  parent.is_in_range() and coarse.units_at(parent) == block_units(fine, parent, ratio).sum()
}

pub spec fn refines(above: Layout, parent: Point, ratio: Ratio) -> Bool {
  parent.is_in_range() and any patch in above.patches { patch.coarsened(ratio).has(parent) }
}

// The two levels hold the same amount in every cell that has no block.
pub spec fn differs_only_under<T: Amount>(
  above: Layout,
  level: Level<T>,
  other: Level<T>,
  ratio: Ratio,
) -> Bool {
  every point: Point {
    refines(above, point, ratio) or identical(level.get(point), other.get(point))
  }
}

pub spec fn block_units<T: Amount>(fine: Level<T>, parent: Point, ratio: Ratio) -> [Int] {
  require parent.is_in_range()

  range_list(0, ratio * ratio).map(part => fine.units_at(parent.child(part, ratio)))
}

pub proof fn covers_whole_blocks(layout: Layout, ratio: Ratio) {
  require layout.is_aligned(ratio)

  claim every point: Point {
    layout.covers(point) == refines(layout, point.coarsened(ratio), ratio)
  }
}
