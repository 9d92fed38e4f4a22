// Changes that reach across a grid's levels, which are listed from the coarsest.

import ./amount { Amount }
import ./geometry { Point, Ratio }
import ./layout { Layout }
import ./level { Level }
import ./nesting { is_nested }
import ./transfer { block_units, is_balanced, refine, refines }

// Gives each level above the coarse one a new layout.
pub fn move_to_layouts<T: Amount>(edit levels: [Level<T>], layouts: [Layout], ratio: Ratio) {
  proved require layouts.size == levels.size and levels.size >= 1
  proved require layouts[0].patches == levels[0].layout.patches
  proved require every n in 1..layouts.size { is_nested(layouts[n], layouts[n - 1], ratio) }
  proved require are_nested(levels, ratio) and are_balanced(levels, ratio)

  claim identical(levels[0], (old levels)[0])
  claim every n in 1..levels.size { identical(levels[n].layout, layouts[n]) }
  claim every n, level in levels { level.agrees_with((old levels)[n]) }
  claim are_balanced(levels, ratio)

  for n in 1..levels.size {
    invariant identical(levels[0], (old levels)[0])
    invariant every later in n..levels.size { identical(levels[later], (old levels)[later]) }
    invariant every done in 1..n { identical(levels[done].layout, layouts[done]) }
    invariant every done in 0..n { levels[done].agrees_with((old levels)[done]) }
    invariant every done in 1..n { is_balanced(levels[done], levels[done - 1], ratio) }

    levels[n] = refine(levels[n - 1], layouts[n], levels[n], ratio)
  }
}

pub spec fn are_nested<T: Amount>(levels: [Level<T>], ratio: Ratio) -> Bool {
  every n in 1..levels.size { is_nested(levels[n].layout, levels[n - 1].layout, ratio) }
}

pub spec fn are_balanced<T: Amount>(levels: [Level<T>], ratio: Ratio) -> Bool {
  every n in 1..levels.size { is_balanced(levels[n], levels[n - 1], ratio) }
}
