// Numbers a grid's finest cells, so that a step can keep their amounts in one list.

import ./amount { Amount }
import ./frame { Cell }
import ./geometry { Ratio }
import ./hierarchy { are_nested }
import ./level { Level }
import ./visiting { finest_cells }

// In `numbers`, each finest cell holds its position in `cells`, and a covered one holds -1.
pub type Numbering { pub readonly cells: List<Cell>, numbers: List<Level<Int>> }

pub fn Numbering.new<T: Amount>(levels: [Level<T>], ratio: Ratio) -> Numbering {
  proved require are_nested(levels, ratio)

  cells = finest_cells(levels, ratio)
  var numbers = levels.map(level => level.map((_, _) => -1))
  for number, cell in cells { numbers[cell.level].set(cell.point(), number) }
  Numbering { cells, numbers }
}

pub fn Numbering.number_of(self, cell: Cell) -> Int { @numbers[cell.level].at(cell.point()) }
