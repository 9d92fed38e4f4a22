// Changes that reach across a grid's levels, which are listed from the coarsest.

import ./amount { Amount, Overflow, add_up }
import ./frame { Cell }
import ./geometry { Point, Ratio }
import ./layout { Layout }
import ./level { Level }
import ./nesting { is_nested }
import ./transfer {
  block_of, block_units, coarsen, covers_whole_blocks, differs_only_under, holds_its_sum,
  is_balanced, refine, refines, sample_of_block,
}

// Gives each level above the coarse one a new layout.
pub fn move_to_layouts<T: Amount>(edit levels: [Level<T>], layouts: [Layout], ratio: Ratio) {
  proved require layouts.size == levels.size and levels.size >= 1
  proved require layouts[0].patches == levels[0].layout.patches
  proved require every n in 1..layouts.size { is_nested(layouts[n], layouts[n - 1], ratio) }
  proved require are_nested(levels, ratio) and are_balanced(levels, ratio)

  claim identical(levels[0], (old levels)[0])
  claim every n in 1..levels.size { identical(levels[n].layout, layouts[n]) }
  claim every n, level in levels { level.agrees_with((old levels)[n]) }
  claim are_balanced(levels, ratio)

  for n in 1..levels.size {
    invariant identical(levels[0], (old levels)[0])
    invariant every later in n..levels.size { identical(levels[later], (old levels)[later]) }
    invariant every done in 1..n { identical(levels[done].layout, layouts[done]) }
    invariant every done in 0..n { levels[done].agrees_with((old levels)[done]) }

    levels[n] = refine(levels[n - 1], layouts[n], levels[n], ratio)
  }
}

// Sets a cell on level `n`, and each cell under it to the new sum of its block.
pub fn set_finest<T: Amount>(
  edit levels: [Level<T>],
  n: Int,
  point: Point,
  take amount: T,
  ratio: Ratio,
) fails Overflow {
  require 0 <= n < levels.size
  proved require levels[n].layout.covers(point) and not has_finer(levels, n, point, ratio)
  proved require are_nested(levels, ratio) and are_balanced(levels, ratio)

  claim if fails {
    identical(levels, old levels)
  } else {
    identical(levels[n].get(point), some(old amount))
  }

  claim have_same_layouts(levels, old levels) and are_balanced(levels, ratio)
  claim every k, level in levels {
    every other: Point {
      (k, other) == (n, point)
        or has_finer(levels, k, other, ratio)
        or identical(level.get(other), (old levels)[k].get(other))
    }
  }

  claim if succeeds {
    levels[0].total_units()
      == (old levels)[0].total_units() - (old levels)[n].units_at(point) + amount.units()
  }

  set_and_sum(edit levels, n, point, amount, ratio)

  // The cell has no block, so the level above can't disagree with it.
  prove if n + 1 < levels.size { is_balanced(levels[n + 1], levels[n], ratio) }
}

// Every sum is worked out before the first write, so an overflow changes nothing.
fn set_and_sum<T: Amount>(
  edit levels: [Level<T>],
  n: Int,
  point: Point,
  take amount: T,
  ratio: Ratio,
) fails Overflow {
  require 0 <= n < levels.size
  proved require levels[n].layout.covers(point)
  proved require are_nested(levels, ratio) and are_balanced(levels, ratio)
  decreases n

  claim if fails { identical(levels, old levels) }
  claim have_same_layouts(levels, old levels)
  claim every k in n + 1..levels.size { identical(levels[k], (old levels)[k]) }
  claim if succeeds { identical(levels[n].get(point), some(old amount)) }
  claim levels[n].differs_only_at(point, (old levels)[n])
  claim every k in 0..n {
    differs_only_under(levels[k + 1].layout, levels[k], (old levels)[k], ratio)
  }

  claim every k in 1..=n { is_balanced(levels[k], levels[k - 1], ratio) }
  claim if succeeds {
    levels[0].total_units()
      == (old levels)[0].total_units() - (old levels)[n].units_at(point) + amount.units()
  }

  if n == 0 { return levels[0].set(point, amount) }

  parent = point.coarsened(ratio)
  proof covers_whole_blocks(levels[n].layout, ratio)
  var block = block_of(levels[n], parent, ratio)
  block[point.part(ratio)] = amount

  // allow(deep-input): there's one call for each level, and a frame has room for 32 at most.
  set_and_sum(edit levels, n - 1, parent, add_up(block), ratio)
  levels[n].set(point, amount)

  prove parent.child(point.part(ratio), ratio) == point
  prove every part, each in block {
    each.units() == levels[n].units_at(parent.child(part, ratio))
  }

  prove block.map(each => each.units()) == block_units(levels[n], parent, ratio)
  proof stays_balanced((old levels)[n], (old levels)[n - 1], levels[n], levels[n - 1], point, ratio)

  // The parent gains just what this cell does.
  spec before = block_units((old levels)[n], parent, ratio)
  prove block_units(levels[n], parent, ratio)
    == before.with_item_at(point.part(ratio), (old amount).units())
  prove before.sum() == (old levels)[n - 1].units_at(parent)
  prove before[point.part(ratio)] == (old levels)[n].units_at(point)
  prove block.sum(each => each.units())
    == before.sum() - (old levels)[n].units_at(point) + (old amount).units()
}

// Works from the last level down, since a covered cell's new amount comes from the level above.
pub fn map_finest<T: Amount, U: Amount, E>(
  levels: [Level<T>],
  ratio: Ratio,
  change: fn(Cell, T) -> U fails E,
) -> List<Level<U>> fails E | Overflow {
  require levels.size >= 1
  proved require are_nested(levels, ratio)

  claim if succeeds {
    have_same_layouts(result, levels) and are_balanced(result, ratio)
  }

  claim every n, level in levels {
    every point: Point {
      if succeeds and level.get(point) is some(amount) and not has_finer(levels, n, point, ratio) {
        change(Cell.at(n, point), amount) returns changed
          and identical(result[n].get(point), some(changed))
      }
    }
  }

  last = levels.size - 1
  var mapped: List<Level<U>> = [
    levels[last].map((point, amount) => change(Cell.at(last, point), amount)),
  ]
  for n in reverse 0..last {
    invariant have_same_layouts(mapped, levels[n..]) and are_balanced(mapped, ratio)
    invariant every done in n..levels.size {
      every point: Point {
        if levels[done].get(point) is some(amount) and not has_finer(levels, done, point, ratio) {
          change(Cell.at(done, point), amount) returns changed
            and identical(mapped[done - n].get(point), some(changed))
        }
      }
    }

    // `change` mustn't see a covered cell, so that holds a stand-in until it gets its sum.
    var level = levels[n].map((point, amount) => {
      sample_of_block(mapped[0], point, ratio) else change(Cell.at(n, point), amount)
    })

    coarsen(edit level, mapped[0], ratio)
    mapped.insert(0, level)
  }

  mapped
}

pub spec fn has_finer<T: Amount>(levels: [Level<T>], n: Int, point: Point, ratio: Ratio) -> Bool {
  0 <= n < levels.size - 1 and refines(levels[n + 1].layout, point, ratio)
}

pub spec fn is_finest<T: Amount>(levels: [Level<T>], cell: Cell, ratio: Ratio) -> Bool {
  levels.get(cell.level) is some(level)
    and level.layout.covers(cell.point())
    and not has_finer(levels, cell.level, cell.point(), ratio)
}

pub spec fn have_same_layouts<T: Amount, U: Amount>(these: [Level<T>], those: [Level<U>]) -> Bool {
  these.size == those.size and every n, level in these { identical(level.layout, those[n].layout) }
}

pub spec fn are_nested<T: Amount>(levels: [Level<T>], ratio: Ratio) -> Bool {
  every n in 1..levels.size { is_nested(levels[n].layout, levels[n - 1].layout, ratio) }
}

pub spec fn are_balanced<T: Amount>(levels: [Level<T>], ratio: Ratio) -> Bool {
  every n in 1..levels.size { is_balanced(levels[n], levels[n - 1], ratio) }
}

// A change to one cell can unbalance only its parent.
proof fn stays_balanced<T: Amount>(
  old_fine: Level<T>,
  old_coarse: Level<T>,
  fine: Level<T>,
  coarse: Level<T>,
  point: Point,
  ratio: Ratio,
) {
  spec parent = point.coarsened(ratio)

  require is_balanced(old_fine, old_coarse, ratio) and identical(fine.layout, old_fine.layout)
  require fine.differs_only_at(point, old_fine) and coarse.differs_only_at(parent, old_coarse)
  require holds_its_sum(parent, fine, coarse, ratio)

  claim is_balanced(fine, coarse, ratio)

  prove every other: Point {
    if other.is_in_range() and other != parent {
      block_units(fine, other, ratio) == block_units(old_fine, other, ratio)
    }
  }
}
