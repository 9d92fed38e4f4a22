// Finds where the finest cells meet each other, and the edge of the grid.

import ./amount { Amount }
import ./frame { Cell, Frame }
import ./geometry { Direction, Span }
import ./level { Level }
import ./tiling { fill_frame, finest_near, is_tile }

// A stretch of edge that two finest cells share, or a side of one that's on the grid's edge.
pub data Border {
  // The left or upper cell, or the only one.
  first: Cell,
  // An outer border has none.
  second: Cell?,
  // Which side of the first cell it's on.
  side: Direction,
  // In locations.
  length: Int,
}

// A finest cell's borders on its left, right, top and then bottom.
pub fn borders_around<T: Amount>(levels: [Level<T>], frame: Frame, cell: Cell) -> List<Border> {
  proved require fill_frame(levels, frame) and is_tile(levels, frame, cell)

  Direction.all.flat_map(side => borders_on(levels, frame, cell, side))
}

// Visits each border when it comes to its first cell. `cells` lists the finest cells.
pub fn visit_borders<T: Amount, E>(
  levels: [Level<T>],
  frame: Frame,
  cells: [Cell],
  visit: fn(Border) fails E,
) fails E {
  proved require fill_frame(levels, frame)

  for cell in cells {
    for side in Direction.all {
      if side is :left | :top and not is_outer(frame, cell, side) { continue }
      for border in borders_on(levels, frame, cell, side) { visit(border) }
    }
  }
}

// The borders on one side of a finest cell, from the top or left.
fn borders_on<T: Amount>(
  levels: [Level<T>],
  frame: Frame,
  cell: Cell,
  side: Direction,
) -> List<Border> {
  proved require fill_frame(levels, frame) and is_tile(levels, frame, cell)

  ground = frame.footprint(cell)
  Span { start, end } = ground.span(side)
  if is_outer(frame, cell, side) {
    return [Border { first: cell, second: none, side, length: end - start }]
  }

  // Each pass steps over a whole neighbor, however many locations that is.
  var borders = List<Border>(), at = start
  while at < end {
    decreases end - at

    neighbor = finest_near(levels, frame, ground.beyond(side, at), cell.level)
    next = min(end, frame.footprint(neighbor).span(side).end)
    borders.push(Border.between(cell, neighbor, side, next - at))
    at = next
  }

  borders
}

// The border with a neighbor on that side of a cell.
fn Border.between(cell: Cell, neighbor: Cell, side: Direction, length: Int) -> Border {
  match side {
    :right | :bottom => Border { first: cell, second: neighbor, side, length }
    :left | :top => Border { first: neighbor, second: cell, side: side.opposite(), length }
  }
}

// Whether that side of a cell lies on the grid's edge.
fn is_outer(frame: Frame, cell: Cell, side: Direction) -> Bool {
  require frame.has(cell)

  frame.footprint(cell).edge(side) == frame.locations().edge(side)
}
