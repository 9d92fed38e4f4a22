// Divides rectangles into pieces of about the minimum size, so that they can be swapped.

import ./carving { is_cut_along }
import ./cluster { Fit, is_no_sliver }
import ./draft { Draft }
import ./geometry { Edge, Point, Rect, Side, Span, is_in_any, rects_of }
import ./layout { Layout }

// Lines that are `min_side` apart, two of which cross at x and y. Every rectangle is cut along the
// same ones, or else a swap would run the whole length of two long ones.
pub data Mesh { x: Edge, y: Edge, min_side: Side }

pub fn Mesh.through(point: Point, min_side: Side) -> Mesh {
  Mesh { x: point.x, y: point.y, min_side }
}

pub fn Mesh.pieces_over(self, areas: Set<Rect>, pattern: Layout) -> Set<Rect> {
  claim every piece in result {
    any patch in pattern.patches { @is_piece(piece, patch) }
  }

  claim every point: Point {
    if is_in(areas, point) and pattern.covers(point) { is_in(result, point) }
  }

  var pieces = Set<Rect>()
  for area in areas { @add_pieces(edit pieces, area, pattern.overlapping(area)) }
  pieces
}

pub fn Mesh.pieces_under(self, areas: Set<Rect>, draft: Draft) -> Set<Rect> {
  claim every piece in result {
    any region in draft.regions { @is_piece(piece, region) }
  }

  claim every point: Point {
    if is_in(areas, point) and draft.covers(point) { is_in(result, point) }
  }

  var pieces = Set<Rect>()
  for area in areas {
    invariant every piece in pieces {
      any region in draft.regions { @is_piece(piece, region) }
    }

    invariant every done in areas {
      every point: Point {
        if not _rest.has(done) and done.has(point) and draft.covers(point) { is_in(pieces, point) }
      }
    }

    regions = draft.overlapping(area).keys()
    prove every region in draft.regions { regions.has(region) == region.overlaps(area) }
    @add_pieces(edit pieces, area, regions)
  }

  pieces
}

// Adds the pieces of these wholes that overlap `area`.
fn Mesh.add_pieces(self, edit pieces: Set<Rect>, area: Rect, wholes: [Rect]) {
  claim every piece in old pieces { pieces.has(piece) }
  claim every piece in pieces {
    (old pieces).has(piece) or any whole in wholes { @is_piece(piece, whole) }
  }

  claim every point: Point {
    if area.has(point) and is_in_any(wholes, point) { is_in(pieces, point) }
  }

  for whole in wholes { pieces.extend(@pieces_of(whole, whole.intersection(area))) }
}

fn Mesh.pieces_of(self, whole: Rect, part: Rect) -> List<Rect> {
  require whole.encloses(part)

  claim every piece in result { @is_piece(piece, whole) }
  claim every point: Point {
    if part.has(point) { is_in_any(result, point) }
  }

  rows = spans_of(whole.span(:left), part.span(:left), @y, @min_side)
  columns = spans_of(whole.span(:top), part.span(:top), @x, @min_side)
  rects_of(rows, columns)
}

// The spans from one cut of `whole` to the next, for those that overlap `part`.
fn spans_of(whole: Span, part: Span, origin: Edge, min_side: Side) -> List<Span> {
  require whole.start <= part.start < part.end <= whole.end

  claim every span in result { is_between_cuts(span, whole, origin, min_side) }
  claim every at in part.start..part.end {
    any span in result { span.has(at) }
  }

  var start = part.start
  while not is_cut(start, whole, origin, min_side) {
    invariant whole.start <= start <= part.start
    invariant every at in start + 1..=part.start { not is_cut(at, whole, origin, min_side) }

    start -= 1
  }

  var spans = List<Span>(), end = part.start
  while start < part.end {
    invariant whole.start <= start <= end <= whole.end and is_cut(start, whole, origin, min_side)
    invariant every at in start + 1..=end { not is_cut(at, whole, origin, min_side) }
    invariant every span in spans { is_between_cuts(span, whole, origin, min_side) }
    invariant every at in part.start..start {
      any span in spans { span.has(at) }
    }

    end += 1
    if is_cut(end, whole, origin, min_side) {
      spans.push(Span { start, end })
      start = end
    }
  }

  spans
}

fn is_cut(at: Edge, whole: Span, origin: Edge, min_side: Side) -> Bool {
  leaves_no_sliver = whole.start + min_side <= at <= whole.end - min_side
  at == whole.start or at == whole.end or (leaves_no_sliver and (at - origin) % min_side == 0)
}

spec fn is_between_cuts(span: Span, whole: Span, origin: Edge, min_side: Side) -> Bool {
  whole.start <= span.start < span.end <= whole.end
    and is_cut(span.start, whole, origin, min_side)
    and is_cut(span.end, whole, origin, min_side)
    and every at in span.start + 1..span.end { not is_cut(at, whole, origin, min_side) }
}

pub spec fn Mesh.is_piece(self, piece: Rect, whole: Rect) -> Bool {
  is_between_cuts(piece.span(:left), whole.span(:left), @y, @min_side)
    and is_between_cuts(piece.span(:top), whole.span(:top), @x, @min_side)
}

pub spec fn is_in(rects: Set<Rect>, point: Point) -> Bool {
  any rect in rects { rect.has(point) }
}

// What whole pieces leave of a region lies between two of its cuts, and those are never too close.
pub proof fn Mesh.leaves_no_sliver(self, part: Rect, bites: [Rect], draft: Draft, fit: Fit) {
  require @min_side == fit.min_side
  require every bite in bites {
    any region in draft.regions { @is_piece(bite, region) }
  }

  claim every region in draft.regions {
    if is_cut_along(part, region, bites) { is_no_sliver(part, region, fit) }
  } by {
    // A bite that overlaps the region is a piece of it, so all four sides are on its cuts.
    prove is_cut(part.edge(:left), region.span(:top), @x, @min_side)
      and is_cut(part.edge(:right), region.span(:top), @x, @min_side)
      and is_cut(part.edge(:top), region.span(:left), @y, @min_side)
      and is_cut(part.edge(:bottom), region.span(:left), @y, @min_side)
  }
}
