// Shows a grid's finest cells to a user's closure.

import ./amount { Amount }
import ./frame { Cell }
import ./geometry { Ratio }
import ./hierarchy { are_nested, has_finer, is_finest }
import ./level { Level }
import ./transfer { has_block }

pub fn visit_finest<T: Amount, E>(levels: [Level<T>], ratio: Ratio, visit: fn(Cell, T) fails E)
    fails E {
  proved require are_nested(levels, ratio)

  claim before show<T>(cell, amount, _) {
    is_finest(levels, cell, ratio) and identical(levels[cell.level].get(cell.point()), some(amount))
  } except [visit]

  claim if succeeds {
    every cell: Cell {
      show<T>(cell).calls.size == Int(is_finest(levels, cell, ratio))
    }
  } except [visit]

  for n, level in levels {
    for index, patch in level.layout.patches {
      for offset, amount in level.amounts[index] {
        invariant has_shown_up_to(levels, ratio, n, index, offset)

        point = patch.point_at(offset)
        is_covered = levels.get(n + 1) is some(above) and has_block(above.layout, point, ratio)
        prove is_covered == has_finer(levels, n, point, ratio)
        prove identical(level.get(point), some(amount))
        if not is_covered { show(Cell.at(n, point), amount, visit) }
      }
    }
  }
}

// The cells that `visit_finest` shows, in its order. A proof can't count a closure's calls, so this
// has a loop of its own.
pub fn finest_cells<T: Amount>(levels: [Level<T>], ratio: Ratio) -> List<Cell> {
  proved require are_nested(levels, ratio)

  claim lists_finest(result, levels, ratio)

  var cells = List<Cell>()
  for n, level in levels {
    for index, patch in level.layout.patches {
      for offset in 0..patch.area() {
        invariant every cell: Cell {
          cells.count_of(cell) == Int(
            is_finest(levels, cell, ratio) and is_stored_before(levels, cell, n, index, offset)
          )
        }

        point = patch.point_at(offset)
        is_covered = levels.get(n + 1) is some(above) and has_block(above.layout, point, ratio)
        prove is_covered == has_finer(levels, n, point, ratio)
        prove level.layout.find(point) == index and patch.offset_of(point) == offset
        if not is_covered { cells.push(Cell.at(n, point)) }
      }
    }
  }

  cells
}

// A claim can't name a closure's calls, so every call of `visit` has to go through this.
pub fn show<T: Amount, E>(cell: Cell, amount: T, visit: fn(Cell, T) fails E) fails E {
  visit(cell, amount)
}

// The list has each finest cell once, and no other.
pub spec fn lists_finest<T: Amount>(cells: [Cell], levels: [Level<T>], ratio: Ratio) -> Bool {
  every cell: Cell { cells.count_of(cell) == Int(is_finest(levels, cell, ratio)) }
}

// Each finest cell that's stored before this place has been shown once, and no other cell has.
spec fn has_shown_up_to<T: Amount>(
  levels: [Level<T>],
  ratio: Ratio,
  n: Int,
  index: Int,
  offset: Int,
) -> Bool {
  every cell: Cell {
    show<T>(cell).calls.size
      == Int(is_finest(levels, cell, ratio) and is_stored_before(levels, cell, n, index, offset))
  }
}

spec fn is_stored_before<T: Amount>(
  levels: [Level<T>],
  cell: Cell,
  n: Int,
  index: Int,
  offset: Int,
) -> Bool {
  levels.get(cell.level) is some(level)
    and level.layout.find(cell.point()) is some(found)
    and (cell.level, Int(found), level.layout.patches[found].offset_of(cell.point()))
      < (n, index, offset)
}
