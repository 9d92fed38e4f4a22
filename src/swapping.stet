// Swaps a draft's regions for those of another layout, here called a pattern, around one cell.
//
// Both are divided into pieces of about the minimum size. The pattern's piece on the cell goes in,
// so the draft's pieces under that come out, so the pattern's pieces on those go in, and so on
// until the two have an outline in common. Only whole pieces are swapped, so no sliver is left.

import ./cluster { is_no_sliver }
import ./draft { Draft }
import ./geometry { Point, Rect, Side, are_apart, is_in_any }
import ./layout { Layout }
import ./mesh { Mesh, is_in }
import ./proposal { Proposal, have_the_same_cells }
import ./seams { seams_near }
import ./site { Site }

// How many windows a swap may have at first.
const first_budget = 8

// The windows go in, and the bites come out of the draft's regions.
pub data Swap { windows: List<Rect>, bites: List<Rect> }

// The budget doubles until some swap is within it, so the work goes with the shortest one.
pub fn best_swap(draft: Draft, point: Point, site: Site) -> Proposal {
  proved require site.bounds.has(point) and site.is_valid_draft(draft)

  claim result.makes_room_for(point, draft, site)

  var budget = first_budget
  loop {
    var swaps = List<Proposal>()
    for seam in seams_near(point.cell(), budget.saturating_mul(site.fit.min_side), draft, site) {
      invariant every found in swaps { found.makes_room_for(point, draft, site) }

      pattern = seam.pattern(draft, site)
      if propose_swap(pattern, budget, draft, point, site) is some(found) { swaps.push(found) }
    }

    // A seam may run off the level below, but that level's own patches always make a pattern.
    if propose_swap(site.below, budget, draft, point, site) is some(found) { swaps.push(found) }

    // A swap fills every hole along its way, so waste counts first here. By `Cost`'s own order, one
    // that spared a single region would win, however many more cells it added.
    if swaps.min_by(found => (found.cost.waste, found.cost)) is some(best) { return best }
    budget = budget.saturating_mul(2)
  }
}

fn propose_swap(pattern: Layout, budget: Int, draft: Draft, point: Point, site: Site) -> Proposal? {
  proved require site.bounds.has(point) and site.is_valid_draft(draft)
  proved require every patch in pattern.patches { site.is_valid_region(patch) }

  claim if result is some(proposal) { proposal.makes_room_for(point, draft, site) }

  Swap { windows, bites } = try swap_around(point, draft, pattern, site.fit.min_side, budget)
  proposal = Proposal.with_bites(windows, bites, draft, site)
  prove every window in proposal.windows { site.is_valid_region(window) }
  prove every part in proposal.remains { is_no_sliver(part, site.bounds, site.fit) } by {
    Mesh.through(point, site.fit.min_side).leaves_no_sliver(part, bites, draft, site.fit)
  }

  proposal
}

// Returns none if that would take over `budget` windows, or a cell that the pattern doesn't have.
pub fn swap_around(
  point: Point,
  draft: Draft,
  pattern: Layout,
  min_side: Side,
  budget: Int,
) -> Swap? {
  require point.is_in_range()

  claim if result is some(found) { are_apart(found.windows) and is_in_any(found.windows, point) }
  claim if result is some(found) { have_the_same_cells(found.bites, found.windows, draft) }
  claim if result is some(found) {
    found.is_of_whole_pieces(Mesh.through(point, min_side), draft, pattern)
  }

  mesh = Mesh.through(point, min_side)
  var windows = Set<Rect>(), bites = Set<Rect>()

  // These still need windows.
  var bare = Set.of([point.cell()])
  while not bare.is_empty() {
    invariant every window in windows {
      any patch in pattern.patches { mesh.is_piece(window, patch) }
    }

    invariant every bite in bites {
      any region in draft.regions { mesh.is_piece(bite, region) }
    }

    invariant is_in(windows, point) or is_in(bare, point)
    invariant every other: Point {
      if is_in(bites, other) { is_in(windows, other) or is_in(bare, other) }
    }

    invariant every other: Point {
      if is_in(windows, other) and draft.covers(other) { is_in(bites, other) }
    }

    if not bare.all(piece => pattern.has_all(piece)) { return none }

    fresh = mesh.pieces_over(bare, pattern).difference(windows)
    bare = mesh.pieces_under(fresh, draft)
    windows.add_all(fresh)
    bites.add_all(bare)
    if windows.size > budget { return none }
  }

  Swap { windows: windows.keys(), bites: bites.keys() }
}

spec fn Swap.is_of_whole_pieces(self, mesh: Mesh, draft: Draft, pattern: Layout) -> Bool {
  every window in @windows {
    any patch in pattern.patches { mesh.is_piece(window, patch) }
  }
    and every bite in @bites {
      any region in draft.regions { mesh.is_piece(bite, region) }
    }
}
