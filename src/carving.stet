// Cuts holes out of rectangles.

import ./geometry { Direction, Point, Rect, Side, are_apart, is_in_any }

// No part is thinner than this, so it suits a caller to whom thin parts don't matter.
const any_side = 1

// Returns rectangles that have just the cells of `wholes` that are in no hole.
pub fn carve(wholes: [Rect], holes: [Rect], min_side: Side = any_side) -> List<Rect> {
  claim is_carved(result, wholes, holes)
  claim every part in result {
    any whole in wholes { is_cut_along(part, whole, holes) }
  }

  wholes.flat_map(whole => carve_one(whole, holes, min_side))
}

fn carve_one(whole: Rect, holes: [Rect], min_side: Side) -> List<Rect> {
  claim is_carved(result, [whole], holes)
  claim every part in result { is_cut_along(part, whole, holes) }

  var parts: List<Rect> = [whole]
  for hole in holes {
    invariant every part in parts { is_cut_along(part, whole, holes) }

    if whole.overlaps(hole) {
      parts = parts.flat_map(part => without(part, hole, min_side))
    }
  }

  parts
}

// Of the two ways to cut around a hole, this takes the one that leaves less in thin parts, or else
// the one with shorter cuts.
pub fn without(whole: Rect, hole: Rect, min_side: Side = any_side) -> List<Rect> {
  claim surround(result, hole, whole)
  claim every part in result { is_cut_along(part, whole, [hole]) }

  if not whole.overlaps(hole) { return [whole] }

  core = whole.intersection(hole)
  in_rows = parts_around(core, whole, is_in_rows: true)
  in_columns = parts_around(core, whole, is_in_rows: false)
  if (thin_area(in_rows, min_side), whole.width())
      <= (thin_area(in_columns, min_side), whole.height()) {
    in_rows
  } else {
    in_columns
  }
}

// The corners go to the parts above and below the core, or else to those beside it.
fn parts_around(core: Rect, whole: Rect, is_in_rows: Bool) -> List<Rect> {
  require whole.encloses(core)

  claim surround(result, core, whole) and result.size <= 4
  claim every part in result { is_cut_along(part, whole, [core]) }

  (across, down) = if is_in_rows { (whole, core) } else { (core, whole) }
  var parts = List<Rect>()
  if whole.top < core.top {
    parts.push(Rect { ..across, top: whole.top, bottom: core.top })
  }

  if whole.left < core.left {
    parts.push(Rect { ..down, left: whole.left, right: core.left })
  }

  if core.right < whole.right {
    parts.push(Rect { ..down, left: core.right, right: whole.right })
  }

  if core.bottom < whole.bottom {
    parts.push(Rect { ..across, top: core.bottom, bottom: whole.bottom })
  }

  parts
}

fn thin_area(parts: [Rect], min_side: Side) -> i128 {
  parts.sum(part => if min(part.width(), part.height()) < min_side { i128(part.area()) } else { 0 })
}

// The parts have each cell of `whole` that's not in the hole, once.
spec fn surround(parts: [Rect], hole: Rect, whole: Rect) -> Bool {
  are_apart(parts)
    and every part in parts { whole.encloses(part) and not part.overlaps(hole) }
    and every point: Point {
      if whole.has(point) { hole.has(point) or is_in_any(parts, point) }
    }
}

pub spec fn is_carved(parts: [Rect], wholes: [Rect], holes: [Rect]) -> Bool {
  (are_apart(parts) or not are_apart(wholes))
    and every part in parts {
      any whole in wholes { whole.encloses(part) }
    }
    and every part in parts {
      every hole in holes { not part.overlaps(hole) }
    }
    and every point: Point {
      if is_in_any(wholes, point) { is_in_any(holes, point) or is_in_any(parts, point) }
    }
}

// It's a part of `whole`, and each of its sides lies on that one's edge, or in line with a hole's.
pub spec fn is_cut_along(part: Rect, whole: Rect, holes: [Rect]) -> Bool {
  whole.encloses(part) and every side: Direction {
    part.edge(side) == whole.edge(side) or any hole in holes {
      hole.overlaps(whole)
        and (part.edge(side) == hole.edge(side) or part.edge(side) == hole.edge(side.opposite()))
    }
  }
}
