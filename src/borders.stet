// Finds where the finest cells meet each other, and the edge of the grid.

import ./amount { Amount }
import ./frame { Cell, Frame }
import ./geometry { Direction, Point, Rect, Span }
import ./hierarchy { is_finest }
import ./level { Level }
import ./tiling { fill_frame, finest_near, is_in_frame, is_tile, tiles_dont_overlap }
import ./visiting { lists_finest }

// A stretch of edge that two finest cells share, or a side of one that's on the grid's edge.
pub data Border {
  // The left or upper cell, or the only one.
  first: Cell,
  // An outer border has none.
  second: Cell?,
  // Which side of the first cell it's on.
  side: Direction,
  // In locations.
  length: Int,
}

// A finest cell's borders on its left, right, top and then bottom.
pub fn borders_around<T: Amount>(levels: [Level<T>], frame: Frame, cell: Cell) -> List<Border> {
  proved require fill_frame(levels, frame) and is_tile(levels, frame, cell)

  claim every border: Border {
    result.count_of(border) == Int(is_border(levels, frame, border) and border.has(cell))
  }

  claim cover_sides_once(frame, result, cell)

  borders_on(levels, frame, cell, :left)
    + borders_on(levels, frame, cell, :right)
    + borders_on(levels, frame, cell, :top)
    + borders_on(levels, frame, cell, :bottom)
}

// Visits each border when it comes to its first cell.
pub fn visit_borders<T: Amount, E>(
  levels: [Level<T>],
  frame: Frame,
  cells: [Cell],
  visit: fn(Border) fails E,
) fails E {
  proved require fill_frame(levels, frame) and lists_finest(cells, levels, frame.ratio)

  claim before show_border(border, _) { is_border(levels, frame, border) } except [visit]
  claim if succeeds {
    every border: Border {
      show_border(border).calls.size == Int(is_border(levels, frame, border))
    }
  } except [visit]

  for done, cell in cells {
    invariant every border: Border {
      show_border(border).calls.size
        == if is_border(levels, frame, border) { cells[..done].count_of(border.first) } else { 0 }
    }

    prove cells.count_of(cell) > 0
    show_each(borders_from(levels, frame, cell), visit)
  }
}

fn show_each<E>(borders: [Border], visit: fn(Border) fails E) fails E {
  claim before show_border(border, _) { borders.count_of(border) > 0 } except [visit]
  claim if succeeds {
    every border: Border { show_border(border).calls.size == borders.count_of(border) }
  } except [visit]

  for done, border in borders {
    invariant every other: Border {
      show_border(other).calls.size == borders[..done].count_of(other)
    }

    show_border(border, visit)
  }
}

// A claim can't name a closure's calls, so every call of `visit` has to go through this.
pub fn show_border<E>(border: Border, visit: fn(Border) fails E) fails E { visit(border) }

// The borders whose first cell is this one, in the order of its list.
pub fn borders_from<T: Amount>(levels: [Level<T>], frame: Frame, cell: Cell) -> List<Border> {
  proved require fill_frame(levels, frame) and is_finest(levels, cell, frame.ratio)

  claim every border: Border {
    result.count_of(border) == Int(is_border(levels, frame, border) and border.first == cell)
  }

  proof is_in_frame(levels, frame, cell.level, cell.point())
  first_borders_on(levels, frame, cell, :left)
    + first_borders_on(levels, frame, cell, :right)
    + first_borders_on(levels, frame, cell, :top)
    + first_borders_on(levels, frame, cell, :bottom)
}

// The borders on one side of a finest cell, if it's their first cell.
fn first_borders_on<T: Amount>(
  levels: [Level<T>],
  frame: Frame,
  cell: Cell,
  side: Direction,
) -> List<Border> {
  proved require fill_frame(levels, frame) and is_tile(levels, frame, cell)

  claim every border: Border {
    result.count_of(border)
      == Int(is_border(levels, frame, border) and border.first == cell and border.side == side)
  }

  // Nothing lies beyond the grid's edge, so only an outer border can be on it.
  prove every border: Border {
    if is_border(levels, frame, border) and border.is_on(cell, side) {
      (border.first == cell) == (side is :right | :bottom or is_outer(frame, cell, side))
    }
  } by {
    prove frame.has(border.first)
    prove frame.locations().encloses(ground_of(frame, border.first)) by {
      frame.encloses_its_cells(border.first)
    }

    prove is_outer(frame, cell, side)
      == (ground_of(frame, cell).edge(side) == frame.locations().edge(side))
  }

  if side is :left | :top and not is_outer(frame, cell, side) { return [] }
  borders_on(levels, frame, cell, side)
}

// The borders on one side of a finest cell, from the top or left.
fn borders_on<T: Amount>(
  levels: [Level<T>],
  frame: Frame,
  cell: Cell,
  side: Direction,
) -> List<Border> {
  proved require fill_frame(levels, frame) and is_tile(levels, frame, cell)

  claim every border: Border {
    result.count_of(border) == Int(is_border(levels, frame, border) and border.is_on(cell, side))
  }

  claim every other: Direction {
    every at: Int {
      times_covered(frame, result, cell, other, at)
        == Int(other == side and ground_of(frame, cell).span(side).has(at))
    }
  }

  ground = frame.footprint(cell)
  prove ground == ground_of(frame, cell)
  Span { start, end } = ground.span(side)
  proof stay_on_their_side(levels, frame, cell, side)
  if is_outer(frame, cell, side) {
    outer = Border { first: cell, second: none, side, length: end - start }
    prove is_border(levels, frame, outer) and start_of(frame, outer) == start
    proof overlaps_no_other(levels, frame, cell, side, outer)
    return [outer]
  }

  // Each pass steps over a whole neighbor, however many locations that is.
  var borders = List<Border>(), at = start
  while at < end {
    invariant start <= at <= end
    invariant are_listed_up_to(levels, frame, borders, cell, side, at)
    decreases end - at

    proof frame.encloses_its_cells(cell)
    neighbor = finest_near(levels, frame, ground.beyond(side, at), cell.level)
    next = min(end, frame.footprint(neighbor).span(side).end)
    proof one_more_is_listed(levels, frame, borders, cell, side, at, neighbor, next)
    borders.push(Border.between(cell, neighbor, side, next - at))
    at = next
  }

  borders
}

// The border with a neighbor on that side of a cell.
fn Border.between(cell: Cell, neighbor: Cell, side: Direction, length: Int) -> Border {
  match side {
    :right | :bottom => Border { first: cell, second: neighbor, side, length }
    :left | :top => Border { first: neighbor, second: cell, side: side.opposite(), length }
  }
}

// Whether that side of a cell lies on the grid's edge.
fn is_outer(frame: Frame, cell: Cell, side: Direction) -> Bool {
  require frame.has(cell)

  frame.footprint(cell).edge(side) == frame.locations().edge(side)
}

// What a border is, apart from how it's found.
pub spec fn is_border<T: Amount>(levels: [Level<T>], frame: Frame, border: Border) -> Bool {
  opaque

  (first, side) = (ground_of(frame, border.first), border.side)
  end = start_of(frame, border) + border.length
  is_tile(levels, frame, border.first) and border.length > 0 and match border.second {
    none => first.edge(side) == frame.locations().edge(side) and end == first.span(side).end
    some(second) => is_tile(levels, frame, second)
      and side is :right | :bottom
      and first.edge(side) == ground_of(frame, second).edge(side.opposite())
      and end == min(first.span(side).end, ground_of(frame, second).span(side).end)
  }
}

// Every grid has an outer border, such as the one to the left of its first location.
pub spec fn corner_border<T: Amount>(levels: [Level<T>], frame: Frame) -> Border {
  opaque

  require fill_frame(levels, frame)

  claim is_border(levels, frame, result)
    and result.second is none
    and is_finest(levels, result.first, frame.ratio)

  first = finest_near(levels, frame, Point { x: 0, y: 0 }, 0)
  Border { first, second: none, side: :left, length: ground_of(frame, first).height() }
}

// A cell's footprint. Proofs about borders are quicker if they don't see how that's worked out.
spec fn ground_of(frame: Frame, cell: Cell) -> Rect {
  opaque

  if frame.has(cell) { frame.footprint(cell) } else { frame.locations() }
}

// Where a border starts along its line.
spec fn start_of(frame: Frame, border: Border) -> Int {
  opaque

  max(
    ground_of(frame, border.first).span(border.side).start,
    ground_of(frame, border.second else border.first).span(border.side).start,
  )
}

pub spec fn Border.has(self, cell: Cell) -> Bool { @first == cell or @second == cell }

spec fn Border.is_on(self, cell: Cell, side: Direction) -> Bool {
  if @first == cell { @side == side } else { @second == cell and @side == side.opposite() }
}

pub spec fn cover_sides_once(frame: Frame, borders: [Border], cell: Cell) -> Bool {
  every side: Direction {
    every at: Int {
      times_covered(frame, borders, cell, side, at)
        == Int(ground_of(frame, cell).span(side).has(at))
    }
  }
}

// How many of these borders run past a place on the line of a cell's side.
spec fn times_covered(
  frame: Frame,
  borders: [Border],
  cell: Cell,
  side: Direction,
  at: Int,
) -> Int {
  borders.count(
    border => border.is_on(cell, side) and 0 <= at - start_of(frame, border) < border.length
  )
}

// These are the borders on a side that start before `at`, and they cover it just that far.
spec fn are_listed_up_to<T: Amount>(
  levels: [Level<T>],
  frame: Frame,
  borders: [Border],
  cell: Cell,
  side: Direction,
  at: Int,
) -> Bool {
  start = ground_of(frame, cell).span(side).start
  are_listed = every border: Border {
    if is_border(levels, frame, border)
        and border.is_on(cell, side)
        and start_of(frame, border) < at {
      borders.count_of(border) == 1 and start_of(frame, border) + border.length <= at
    } else {
      borders.count_of(border) == 0
    }
  }

  are_listed and every other: Direction {
    every place: Int {
      times_covered(frame, borders, cell, other, place)
        == Int(other == side and start <= place < at)
    }
  }
}

proof fn one_more_is_listed<T: Amount>(
  levels: [Level<T>],
  frame: Frame,
  borders: [Border],
  cell: Cell,
  side: Direction,
  at: Int,
  neighbor: Cell,
  next: Int,
) {
  spec ground = ground_of(frame, cell)

  require fill_frame(levels, frame) and is_tile(levels, frame, cell) and ground.span(side).has(at)
  require is_tile(levels, frame, neighbor)
    and ground_of(frame, neighbor).has(ground.beyond(side, at))
  require next == min(ground.span(side).end, ground_of(frame, neighbor).span(side).end)
  require are_listed_up_to(levels, frame, borders, cell, side, at)

  claim at < next
  claim are_listed_up_to(
    levels,
    frame,
    borders + [Border.between(cell, neighbor, side, next - at)],
    cell,
    side,
    next,
  )

  // The two cells have a border, which runs past `at`.
  start = max(ground.span(side).start, ground_of(frame, neighbor).span(side).start)
  found = Border.between(cell, neighbor, side, next - start)
  prove neighbor != cell and start <= at < next
  prove not ground.overlaps(ground_of(frame, neighbor)) by {
    tiles_dont_overlap(levels, frame, cell, neighbor)
  }

  // A border that starts before `at` is listed, and so ends by it. This one must start there.
  prove is_border(levels, frame, found) by { cases side }
  prove start == at
  overlaps_no_other(levels, frame, cell, side, found)
}

proof fn stay_on_their_side<T: Amount>(
  levels: [Level<T>],
  frame: Frame,
  cell: Cell,
  side: Direction,
) {
  spec span = ground_of(frame, cell).span(side)

  claim every border: Border {
    if is_border(levels, frame, border) and border.is_on(cell, side) {
      span.start <= start_of(frame, border) < start_of(frame, border) + border.length <= span.end
    }
  }
}

proof fn overlaps_no_other<T: Amount>(
  levels: [Level<T>],
  frame: Frame,
  cell: Cell,
  side: Direction,
  one: Border,
) {
  require fill_frame(levels, frame) and is_border(levels, frame, one) and one.is_on(cell, side)

  claim every other: Border {
    if is_border(levels, frame, other) and other.is_on(cell, side) and other != one {
      other.length > 0
        and (start_of(frame, one) + one.length <= start_of(frame, other)
          or start_of(frame, other) + other.length <= start_of(frame, one))
    }
  } by {
    borders_dont_overlap(levels, frame, cell, side, one, other)
  }
}

// Two neighbors would overlap if their borders did, and one across an outer border would be
// outside.
proof fn borders_dont_overlap<T: Amount>(
  levels: [Level<T>],
  frame: Frame,
  cell: Cell,
  side: Direction,
  one: Border,
  other: Border,
) {
  require fill_frame(levels, frame) and is_border(levels, frame, one) and one.is_on(cell, side)
  require is_border(levels, frame, other) and other.is_on(cell, side) and other != one

  claim other.length > 0
  claim start_of(frame, one) + one.length <= start_of(frame, other)
    or start_of(frame, other) + other.length <= start_of(frame, one)

  this = if one.first == cell { one.second else cell } else { one.first }
  that = if other.first == cell { other.second else cell } else { other.first }
  prove frame.locations().encloses(ground_of(frame, that)) by { frame.encloses_its_cells(that) }
  prove this == that or not ground_of(frame, this).overlaps(ground_of(frame, that)) by {
    tiles_dont_overlap(levels, frame, this, that)
  }
}
