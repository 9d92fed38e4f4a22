// Swaps a draft's regions for those of another layout, here called a pattern, around one cell.
//
// Both are divided into pieces of about the minimum size. The pattern's piece on the cell goes in,
// so the draft's pieces under that come out, so the pattern's pieces on those go in, and so on
// until the two have an outline in common. Only whole pieces are swapped, so no sliver is left.

import ./draft { Draft }
import ./geometry { Edge, Point, Rect, Side, Span, rects_of }
import ./layout { Layout }

// The windows go in, and the bites come out of the draft's regions.
pub data Swap { windows: List<Rect>, bites: List<Rect> }

// Returns none if that would take over `budget` windows, or a cell that the pattern doesn't have.
pub fn swap_around(
  cell: Rect,
  draft: Draft,
  pattern: Layout,
  min_side: Side,
  budget: Int,
) -> Swap? {
  mesh = Mesh { x: cell.left, y: cell.top, min_side }
  var windows = Set<Rect>(), bites = Set<Rect>(), bare = Set.of([cell])
  while not bare.is_empty() {
    if not bare.all(piece => pattern.has_all(piece)) { return none }

    fresh = mesh.pieces_on(bare, cells => pattern.overlapping(cells)).difference(windows)
    bare = mesh.pieces_on(fresh, cells => draft.overlapping(cells).keys())
    windows.add_all(fresh)
    bites.add_all(bare)
    if windows.size > budget { return none }
  }

  Swap { windows: windows.keys(), bites: bites.keys() }
}

// Lines that are `min_side` apart, two of which cross at x and y. Every rectangle is cut along the
// same ones, or else a swap would run the whole length of two long ones.
data Mesh { x: Edge, y: Edge, min_side: Side }

// The pieces that overlap these areas, of the rectangles that `wholes_on` finds there.
fn Mesh.pieces_on(self, areas: Set<Rect>, wholes_on: fn(Rect) -> List<Rect>) -> Set<Rect> {
  var pieces = Set<Rect>()
  for area in areas {
    for whole in wholes_on(area) { pieces.extend(@pieces_of(whole, whole.intersection(area))) }
  }

  pieces
}

fn Mesh.pieces_of(self, whole: Rect, part: Rect) -> List<Rect> {
  rows = spans_of(whole.span(:left), part.span(:left), @y, @min_side)
  columns = spans_of(whole.span(:top), part.span(:top), @x, @min_side)
  rects_of(rows, columns)
}

// The spans from one cut of `whole` to the next, for those that overlap `part`.
fn spans_of(whole: Span, part: Span, origin: Edge, min_side: Side) -> List<Span> {
  var start = part.start
  while not is_cut(start, whole, origin, min_side) { start -= 1 }

  var spans = List<Span>(), end = start
  while start < part.end {
    end += 1
    if is_cut(end, whole, origin, min_side) {
      spans.push(Span { start, end })
      start = end
    }
  }

  spans
}

fn is_cut(at: Edge, whole: Span, origin: Edge, min_side: Side) -> Bool {
  leaves_no_sliver = whole.start + min_side <= at <= whole.end - min_side
  at == whole.start or at == whole.end or (leaves_no_sliver and (at - origin) % min_side == 0)
}
