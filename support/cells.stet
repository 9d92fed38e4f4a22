// Short ways for tests to write cells and patches, and to compare them.
import patchgrid { Cell, Grid, Rect }

pub fn cell(level: Int, x: Int, y: Int) -> Cell { Cell { level, x, y } }

pub fn rect(left: Int, top: Int, right: Int, bottom: Int) -> Rect {
  Rect { left, top, right, bottom }
}

pub fn cells_in(level: Int, rect: Rect) -> List<Cell> {
  var cells = List<Cell>()
  for y in rect.top..rect.bottom {
    for x in rect.left..rect.right { cells.push(Cell { level, x, y }) }
  }

  cells
}

pub fn patches_only_in(grid: Grid<Int>, other: Grid<Int>, level: Int) -> Set<Rect> {
  Set.of(grid.patches(level)).difference(Set.of(other.patches(level)))
}
