// Chooses where to cut a patch in two, after Berger and Rigoutsos, "An algorithm for point
// clustering and grid generation" (1991).

import ./geometry { Point, Rect }

// A place to cut one side. `offset` is the number of rows or columns that come before it.
data Cut { offset: Int, merit: Merit }

// The greater merit wins, and earlier fields count first.
data Merit { is_beside_gap: Bool, edge_strength: Int, smaller_half: Int }

Merit is Ordered

// Cuts a patch that holds all of `flags` in two, or returns none if a half would have to be thinner
// than `min_side`.
pub fn cut_in_two(patch: Rect, flags: [Point], min_side: Int) -> (Rect, Rect)? {
  require min_side >= 1
  proved require every flag in flags { patch.has(flag) }

  claim (result is none) == (patch.width() < 2 * min_side and patch.height() < 2 * min_side)
  claim if result is some((first, second)) { are_halves(patch, first, second, min_side) }

  var columns = List<Size>.filled(patch.width(), 0), rows = List<Size>.filled(patch.height(), 0)
  for flag in flags {
    columns[flag.x - patch.left] += 1
    rows[flag.y - patch.top] += 1
  }

  between_rows = best_cut(rows, min_side)
  if best_cut(columns, min_side) is some(cut) and not beats(between_rows, cut) {
    x = patch.left + cut.offset
    return (Rect { ..patch, right: x }, Rect { ..patch, left: x })
  }

  y = patch.top + (try between_rows).offset
  (Rect { ..patch, bottom: y }, Rect { ..patch, top: y })
}

// `counts` has the number of flags in each row, or in each column.
fn best_cut(counts: [Size], min_side: Int) -> Cut? {
  require min_side >= 1

  claim (result is none) == (counts.size < 2 * min_side)
  claim if result is some(cut) { min_side <= cut.offset <= counts.size - min_side }

  // Each cut takes off at least an eighth. Otherwise some patterns would be peeled a row at a time,
  // with a pass over all of their flags for each row.
  margin = max(min_side, counts.size / 8)
  var best: Cut? = none
  for offset in margin..counts.size - margin + 1 {
    cut = Cut { offset, merit: merit_at(counts, offset) }
    if not beats(best, cut) { best = cut }
  }

  best
}

fn beats(rival: Cut?, cut: Cut) -> Bool { rival is some(other) and other.merit > cut.merit }

fn merit_at(counts: [Size], offset: Int) -> Merit {
  require 0 < offset < counts.size

  // A cluster has an edge where the counts change from curving one way to curving the other.
  before = curvature(counts, offset - 1)
  after = curvature(counts, offset)
  is_beside_gap = counts[offset - 1] == 0 or counts[offset] == 0
  is_edge = not is_beside_gap and before.sign() * after.sign() < 0
  Merit {
    is_beside_gap,
    edge_strength: if is_edge { (after - before).abs() } else { 0 },
    smaller_half: min(offset, counts.size - offset),
  }
}

// The second difference. The two ends lack a neighbor, and count as straight.
fn curvature(counts: [Size], at: Int) -> Int {
  if 0 < at < counts.size - 1 { counts[at - 1] - 2 * counts[at] + counts[at + 1] } else { 0 }
}

// The two make up the whole, and neither is thinner than `min_side` across the cut.
pub spec fn are_halves(whole: Rect, first: Rect, second: Rect, min_side: Int) -> Bool {
  is_side_by_side = first.right == second.left
    and first.bottom == whole.bottom
    and second.top == whole.top
    and min(first.width(), second.width()) >= min_side
  is_stacked = first.bottom == second.top
    and first.right == whole.right
    and second.left == whole.left
    and min(first.height(), second.height()) >= min_side

  first.left == whole.left
    and first.top == whole.top
    and second.right == whole.right
    and second.bottom == whole.bottom
    and (is_side_by_side or is_stacked)
}
