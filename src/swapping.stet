// Swaps a draft's regions for those of another layout, here called a pattern, around one cell.
//
// Both are divided into pieces of about the minimum size. The pattern's piece on the cell goes in,
// so the draft's pieces under that come out, so the pattern's pieces on those go in, and so on
// until the two have an outline in common. Only whole pieces are swapped, so no sliver is left.

import ./carving { is_cut_along }
import ./cluster { is_no_sliver }
import ./draft { Draft }
import ./geometry { Edge, Point, Rect, Side, Span, are_apart, is_in_any, rects_of }
import ./layout { Layout }
import ./proposal { Proposal, have_the_same_cells }
import ./seams { seams_near }
import ./site { Site }

// How many windows a swap may have at first.
const first_budget = 8

// The windows go in, and the bites come out of the draft's regions.
pub data Swap { windows: List<Rect>, bites: List<Rect> }

// The budget doubles until some swap is within it, so the work goes with the shortest one.
pub fn best_swap(draft: Draft, point: Point, site: Site) -> Proposal {
  proved require site.bounds.has(point) and site.suits(draft)

  claim result.makes_room_for(point, draft, site)

  var budget = first_budget
  loop {
    var swaps = List<Proposal>()
    for seam in seams_near(point.cell(), budget.saturating_mul(site.fit.min_side), draft, site) {
      invariant every found in swaps { found.makes_room_for(point, draft, site) }

      pattern = seam.pattern(draft, site)
      if propose_swap(pattern, budget, draft, point, site) is some(found) { swaps.push(found) }
    }

    // A seam may run off the level below, but that level's own patches always make a pattern.
    if propose_swap(site.below, budget, draft, point, site) is some(found) { swaps.push(found) }

    // A swap fills every hole along its way, so waste counts first here. By `Cost`'s own order, one
    // that spared a single region would win, however many more cells it added.
    if swaps.min_by(found => (found.cost.waste, found.cost)) is some(best) { return best }
    budget = budget.saturating_mul(2)
  }
}

fn propose_swap(pattern: Layout, budget: Int, draft: Draft, point: Point, site: Site) -> Proposal? {
  proved require site.bounds.has(point) and site.suits(draft)
  proved require every patch in pattern.patches { site.fits(patch) }

  claim if result is some(proposal) { proposal.makes_room_for(point, draft, site) }

  Swap { windows, bites } = try swap_around(point, draft, pattern, site.fit.min_side, budget)
  proposal = Proposal.with_bites(windows, bites, draft, site)
  prove every window in proposal.windows { site.fits(window) }
  prove every part in proposal.remains { is_no_sliver(part, site.bounds, site.fit) } by {
    Mesh.through(point, site.fit.min_side).leaves_no_sliver(part, bites, draft, site)
  }

  proposal
}

// Returns none if that would take over `budget` windows, or a cell that the pattern doesn't have.
pub fn swap_around(
  point: Point,
  draft: Draft,
  pattern: Layout,
  min_side: Side,
  budget: Int,
) -> Swap? {
  require point.is_in_range()

  claim if result is some(found) { are_apart(found.windows) and is_in_any(found.windows, point) }
  claim if result is some(found) { have_the_same_cells(found.bites, found.windows, draft) }
  claim if result is some(found) {
    Mesh.through(point, min_side).swaps_whole_pieces(found, draft, pattern)
  }

  mesh = Mesh.through(point, min_side)
  var windows = Set<Rect>(), bites = Set<Rect>()

  // These still need windows.
  var bare = Set.of([point.cell()])
  while not bare.is_empty() {
    invariant every window in windows {
      any patch in pattern.patches { mesh.is_piece(window, patch) }
    }

    invariant every bite in bites {
      any region in draft.regions { mesh.is_piece(bite, region) }
    }

    invariant is_in(windows, point) or is_in(bare, point)
    invariant every other: Point {
      if is_in(bites, other) { is_in(windows, other) or is_in(bare, other) }
    }

    invariant every other: Point {
      if is_in(windows, other) and draft.covers(other) { is_in(bites, other) }
    }

    if not bare.all(piece => pattern.has_all(piece)) { return none }

    fresh = mesh.pieces_over(bare, pattern).difference(windows)
    bare = mesh.pieces_under(fresh, draft)
    windows.add_all(fresh)
    bites.add_all(bare)
    if windows.size > budget { return none }
  }

  Swap { windows: windows.keys(), bites: bites.keys() }
}

// Lines that are `min_side` apart, two of which cross at x and y. Every rectangle is cut along the
// same ones, or else a swap would run the whole length of two long ones.
data Mesh { x: Edge, y: Edge, min_side: Side }

fn Mesh.through(point: Point, min_side: Side) -> Mesh { Mesh { x: point.x, y: point.y, min_side } }

fn Mesh.pieces_over(self, areas: Set<Rect>, pattern: Layout) -> Set<Rect> {
  claim every piece in result {
    any patch in pattern.patches { @is_piece(piece, patch) }
  }

  claim every point: Point {
    if is_in(areas, point) and pattern.covers(point) { is_in(result, point) }
  }

  var pieces = Set<Rect>()
  for area in areas { @add_pieces(edit pieces, area, pattern.overlapping(area)) }
  pieces
}

fn Mesh.pieces_under(self, areas: Set<Rect>, draft: Draft) -> Set<Rect> {
  claim every piece in result {
    any region in draft.regions { @is_piece(piece, region) }
  }

  claim every point: Point {
    if is_in(areas, point) and draft.covers(point) { is_in(result, point) }
  }

  var pieces = Set<Rect>()
  for area in areas {
    invariant every piece in pieces {
      any region in draft.regions { @is_piece(piece, region) }
    }

    invariant every done in areas {
      every point: Point {
        if not _rest.has(done) and done.has(point) and draft.covers(point) { is_in(pieces, point) }
      }
    }

    regions = draft.overlapping(area).keys()
    prove every region in draft.regions { regions.has(region) == region.overlaps(area) }
    @add_pieces(edit pieces, area, regions)
  }

  pieces
}

// Adds the pieces of these wholes that overlap `area`.
fn Mesh.add_pieces(self, edit pieces: Set<Rect>, area: Rect, wholes: [Rect]) {
  claim every piece in old pieces { pieces.has(piece) }
  claim every piece in pieces {
    (old pieces).has(piece) or any whole in wholes { @is_piece(piece, whole) }
  }

  claim every point: Point {
    if area.has(point) and is_in_any(wholes, point) { is_in(pieces, point) }
  }

  for whole in wholes { pieces.extend(@pieces_of(whole, whole.intersection(area))) }
}

fn Mesh.pieces_of(self, whole: Rect, part: Rect) -> List<Rect> {
  require whole.encloses(part)

  claim every piece in result { @is_piece(piece, whole) }
  claim every point: Point {
    if part.has(point) { is_in_any(result, point) }
  }

  rows = spans_of(whole.span(:left), part.span(:left), @y, @min_side)
  columns = spans_of(whole.span(:top), part.span(:top), @x, @min_side)
  rects_of(rows, columns)
}

// The spans from one cut of `whole` to the next, for those that overlap `part`.
fn spans_of(whole: Span, part: Span, origin: Edge, min_side: Side) -> List<Span> {
  require whole.start <= part.start < part.end <= whole.end

  claim every span in result { is_between_cuts(span, whole, origin, min_side) }
  claim every at in part.start..part.end {
    any span in result { span.has(at) }
  }

  var start = part.start
  while not is_cut(start, whole, origin, min_side) {
    invariant whole.start <= start <= part.start
    invariant every at in start + 1..=part.start { not is_cut(at, whole, origin, min_side) }

    start -= 1
  }

  var spans = List<Span>(), end = part.start
  while start < part.end {
    invariant whole.start <= start <= end <= whole.end and is_cut(start, whole, origin, min_side)
    invariant every at in start + 1..=end { not is_cut(at, whole, origin, min_side) }
    invariant every span in spans { is_between_cuts(span, whole, origin, min_side) }
    invariant every at in part.start..start {
      any span in spans { span.has(at) }
    }

    end += 1
    if is_cut(end, whole, origin, min_side) {
      spans.push(Span { start, end })
      start = end
    }
  }

  spans
}

fn is_cut(at: Edge, whole: Span, origin: Edge, min_side: Side) -> Bool {
  leaves_no_sliver = whole.start + min_side <= at <= whole.end - min_side
  at == whole.start or at == whole.end or (leaves_no_sliver and (at - origin) % min_side == 0)
}

spec fn is_between_cuts(span: Span, whole: Span, origin: Edge, min_side: Side) -> Bool {
  whole.start <= span.start < span.end <= whole.end
    and is_cut(span.start, whole, origin, min_side)
    and is_cut(span.end, whole, origin, min_side)
    and every at in span.start + 1..span.end { not is_cut(at, whole, origin, min_side) }
}

spec fn Mesh.is_piece(self, piece: Rect, whole: Rect) -> Bool {
  is_between_cuts(piece.span(:left), whole.span(:left), @y, @min_side)
    and is_between_cuts(piece.span(:top), whole.span(:top), @x, @min_side)
}

spec fn is_in(rects: Set<Rect>, point: Point) -> Bool {
  any rect in rects { rect.has(point) }
}

spec fn Mesh.swaps_whole_pieces(self, found: Swap, draft: Draft, pattern: Layout) -> Bool {
  every window in found.windows {
    any patch in pattern.patches { @is_piece(window, patch) }
  }
    and every bite in found.bites {
      any region in draft.regions { @is_piece(bite, region) }
    }
}

// What whole pieces leave of a region lies between two of its cuts, and those are never too close.
proof fn Mesh.leaves_no_sliver(self, part: Rect, bites: [Rect], draft: Draft, site: Site) {
  require @min_side == site.fit.min_side and site.suits(draft)
  require every bite in bites {
    any region in draft.regions { @is_piece(bite, region) }
  }

  claim every region in draft.regions {
    if is_cut_along(part, region, bites) { is_no_sliver(part, site.bounds, site.fit) }
  } by {
    prove every bite in bites {
      if bite.overlaps(region) { @is_piece(bite, region) }
    }

    prove is_cut(part.edge(:left), region.span(:top), @x, @min_side)
    prove is_cut(part.edge(:right), region.span(:top), @x, @min_side)
    prove is_cut(part.edge(:top), region.span(:left), @y, @min_side)
    prove is_cut(part.edge(:bottom), region.span(:left), @y, @min_side)
    prove is_no_sliver(part, region, site.fit)
  }
}
