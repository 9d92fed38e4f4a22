// Carries amounts between a level and the one above it. A cell's block is the finer cells that lie
// on it, and it's their parent.

import ./amount { Amount }
import ./geometry { Point, Ratio }
import ./layout { Layout }
import ./level { Level }
import ./nesting { is_nested }

// Fills a new layout above `coarse`. A cell keeps what it had in `previous`, and one that wasn't
// there gets its share of its parent.
pub fn refine<T: Amount>(
  coarse: Level<T>,
  take layout: Layout,
  previous: Level<T>,
  ratio: Ratio,
) -> Level<T> {
  proved require is_nested(layout, coarse.layout, ratio)
  proved require every patch in previous.layout.patches { patch.is_aligned(ratio) }
  proved require every parent: Point {
    if refines(layout, parent, ratio) and refines(previous.layout, parent, ratio) {
      coarse.units_at(parent) == block_units(previous, parent, ratio)
    }
  }

  claim identical(result.layout, old layout)
  claim result.agrees_with(previous)
  claim is_balanced(result, coarse, ratio)

  proof covers_whole_blocks(layout, ratio)
  proof covers_whole_blocks(previous.layout, ratio)
  prove every parent: Point {
    if refines(layout, parent, ratio) { coarse.layout.covers(parent) }
  }

  fine = Level<T>.filled_by(layout, point => kept_or_shared(point, previous, coarse, ratio))
  prove every parent: Point {
    if refines(fine.layout, parent, ratio) {
      coarse.units_at(parent) == block_units(fine, parent, ratio)
    }
  } by {
    prove every part in 0..ratio * ratio { fine.layout.covers(parent.child(part, ratio)) }
    if refines(previous.layout, parent, ratio) {
      prove every part in 0..ratio * ratio {
        fine.units_at(parent.child(part, ratio)) == previous.units_at(parent.child(part, ratio))
      }

      prove block_units(fine, parent, ratio) == block_units(previous, parent, ratio)
      prove coarse.units_at(parent) == block_units(previous, parent, ratio)
    } else {
      shares = coarse.at(parent).unit_shares(ratio * ratio)
      prove every part in 0..ratio * ratio {
        fine.units_at(parent.child(part, ratio)) == shares[part]
      }

      prove range_list(0, ratio * ratio).map(part => fine.units_at(parent.child(part, ratio)))
        == shares
      prove block_units(fine, parent, ratio) == shares.sum()
      prove coarse.at(parent).units() == shares.sum()
      prove coarse.at(parent).units() == coarse.units_at(parent)
    }
  }

  fine
}

fn kept_or_shared<T: Amount>(
  point: Point,
  previous: Level<T>,
  coarse: Level<T>,
  ratio: Ratio,
) -> T {
  previous.get(point) else coarse.at(point.coarsened(ratio)).share(point.part(ratio), ratio * ratio)
}

pub fn has_block(above: Layout, parent: Point, ratio: Ratio) -> Bool {
  proved require every patch in above.patches { patch.is_aligned(ratio) }

  claim result == refines(above, parent, ratio)

  proof covers_whole_blocks(above, ratio)
  parent.is_in_range() and above.has(parent.child(0, ratio))
}

// The amounts in a cell's block, row by row.
pub fn block_of<T: Amount>(fine: Level<T>, parent: Point, ratio: Ratio) -> List<T> {
  proved require every patch in fine.layout.patches { patch.is_aligned(ratio) }
  proved require refines(fine.layout, parent, ratio)

  claim result.size == ratio * ratio
  claim every part, amount in result { amount.units() == fine.units_at(parent.child(part, ratio)) }

  proof covers_whole_blocks(fine.layout, ratio)
  List<T>.filled_by(ratio * ratio, part => fine.at(parent.child(part, ratio)))
}

// Every cell that has a block holds exactly what its block does.
pub spec fn is_balanced<T: Amount>(fine: Level<T>, coarse: Level<T>, ratio: Ratio) -> Bool {
  every parent: Point {
    if refines(fine.layout, parent, ratio) {
      coarse.units_at(parent) == block_units(fine, parent, ratio)
    }
  }
}

pub spec fn refines(above: Layout, parent: Point, ratio: Ratio) -> Bool {
  parent.is_in_range() and any patch in above.patches { patch.coarsened(ratio).has(parent) }
}

pub spec fn block_units<T: Amount>(fine: Level<T>, parent: Point, ratio: Ratio) -> Int {
  require parent.is_in_range()

  range_list(0, ratio * ratio).sum(part => fine.units_at(parent.child(part, ratio)))
}

pub proof fn covers_whole_blocks(layout: Layout, ratio: Ratio) {
  require every patch in layout.patches { patch.is_aligned(ratio) }

  claim every point: Point {
    layout.covers(point) == refines(layout, point.coarsened(ratio), ratio)
  }
}

pub proof fn block_adds_up<T: Amount>(block: [T], fine: Level<T>, parent: Point, ratio: Ratio) {
  require parent.is_in_range() and block.size == ratio * ratio
  require every part, amount in block { amount.units() == fine.units_at(parent.child(part, ratio)) }

  claim block.sum(amount => amount.units()) == block_units(fine, parent, ratio)

  prove block.map(amount => amount.units())
    == range_list(0, ratio * ratio).map(part => fine.units_at(parent.child(part, ratio)))
}
