// Numbers a grid's finest cells, so that a step can keep their amounts in one list.

import ./amount { Amount }
import ./frame { Cell }
import ./geometry { Ratio }
import ./hierarchy { are_nested, have_same_layouts, is_finest }
import ./level { Level }
import ./visiting { finest_cells, lists_finest }

// In `numbers`, each finest cell holds its position in `cells`, and a covered one holds -1.
pub type Numbering { pub readonly cells: List<Cell>, numbers: List<Level<Int>> }

pub fn Numbering.new<T: Amount>(levels: [Level<T>], ratio: Ratio) -> Numbering {
  proved require are_nested(levels, ratio)

  claim result.fits(levels, ratio)

  cells = finest_cells(levels, ratio)
  var numbers = levels.map(level => level.map((_, _) => -1))
  for number, cell in cells {
    invariant have_same_layouts(numbers, levels)
    invariant every other: Cell {
      if cells[..number].count_of(other) > 0 { is_numbered(other, cells, numbers) }
    }

    prove cells.count_of(cell) > 0
    numbers[cell.level].set(cell.point(), number)
  }

  Numbering { cells, numbers }
}

pub fn Numbering.number_of(self, cell: Cell) -> Int {
  claim result == @position_of(cell)

  @numbers[cell.level].at(cell.point())
}

// What `number_of` gives, though this can't panic.
pub spec fn Numbering.position_of(self, cell: Cell) -> Int { number_in(@numbers, cell) }

// It lists each finest cell of these levels once, and knows where.
pub spec fn Numbering.fits<T: Amount>(self, levels: [Level<T>], ratio: Ratio) -> Bool {
  lists_finest(@cells, levels, ratio) and every cell: Cell {
    if is_finest(levels, cell, ratio) { is_numbered(cell, @cells, @numbers) }
  }
}

pub proof fn Numbering.finds_each_cell<T: Amount>(self, levels: [Level<T>], ratio: Ratio) {
  require @fits(levels, ratio)

  claim every number, cell in @cells {
    is_finest(levels, cell, ratio) and @position_of(cell) == number
  }
}

spec fn is_numbered(cell: Cell, cells: [Cell], numbers: [Level<Int>]) -> Bool {
  0 <= number_in(numbers, cell) < cells.size and cells[number_in(numbers, cell)] == cell
}

spec fn number_in(numbers: [Level<Int>], cell: Cell) -> Int {
  numbers.get(cell.level)?.get(cell.point()) else -1
}
