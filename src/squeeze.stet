// Makes room in a draft for one more cell, even in a gap that's thinner than the minimum size.
//
// The cell gets a new region, here called a window, which is carved out of any that are in its way.
// If that leaves a sliver of one, the sliver gets a window in turn. A poor choice of windows can
// ripple through a whole crowded level, so several are followed at once, and only for a few steps.
// If none of them ends, the regions along a seam are swapped for new ones.

import ./carving { carve, is_carved, without }
import ./cluster { is_no_sliver }
import ./draft { Draft }
import ./geometry { Direction, Edge, Point, Rect, Side, Span, are_apart, is_in_any, rects_of }
import ./layout { Layout }
import ./proposal { Proposal, are_windows_for }
import ./room { offer_room }
import ./seams { seams_near }
import ./site { Site }
import ./swapping { swap_around }
import ./windows { widenings }

// How many unfinished proposals are followed, and for how many windows.
const beam_width = 8
const beam_depth = 12

// How many windows a swap may have at first.
const first_budget = 8

pub fn squeeze_in(edit draft: Draft, point: Point, site: Site) {
  proved require site.bounds.has(point) and site.suits(draft)

  claim draft.covers(point)
  claim every other: Point {
    if (old draft).covers(other) { draft.covers(other) }
  }

  claim every region in draft.regions { (old draft).regions.has(region) or site.fits(region) }

  claim if site.has_room_for(point.cell(), (old draft).regions) {
    draft.regions.has_all((old draft).regions)
  }

  proposal = best_proposal(draft, point, site)

  // A displaced region's cells are in a window, or in what remains of it.
  spec added = proposal.windows + proposal.remains
  prove every region in proposal.windows { added.has(region) }
  prove every region in proposal.remains { added.has(region) }
  prove every other: Point {
    if is_in_any(proposal.displaced, other) { is_in_any(added, other) }
  }

  draft.replace(proposal.displaced, proposal.windows + proposal.remains)
}

// It's better to grow a neighbor than to divide it, but not if that adds a long, empty side to it.
fn best_proposal(draft: Draft, point: Point, site: Site) -> Proposal {
  proved require site.bounds.has(point) and site.suits(draft)

  claim result.is_for(point, draft, site) and result.is_finished(site)
  claim if site.has_room_for(point.cell(), draft.regions) { result.displaced.is_empty() }

  var best = search(draft, point, site) else best_swap(draft, point, site)
  if best.displaced.is_empty() { return best }

  for neighbor in draft.overlapping(site.reach_of(point.cell())) {
    window = neighbor.joined(point.cell())
    if not are_mostly_needed(without(window, neighbor, 1), draft, site) { continue }
    if not site.allows(window) { continue }

    grown = Proposal.new([window], draft, site)
    if grown.sliver(site) is none and grown.cost < best.cost { best = grown }
  }

  best
}

// Whether these cells are all free, and those that aren't needed never get ahead of those that are
// by a whole patch of the minimum size. It stops early, since a neighbor's side may be very long.
fn are_mostly_needed(strips: [Rect], draft: Draft, site: Site) -> Bool {
  strips.all(strip => {
    var unneeded = 0
    for offset in 0..strip.area() {
      point = strip.point_at(offset)
      unneeded += if site.needed.has(point) { -1 } else { 1 }
      if unneeded >= site.fit.min_side * site.fit.min_side or draft.has(point) { return false }
    }

    true
  })
}

// Each round adds one small window beside the others, so a proposal stays near the cell.
fn search(draft: Draft, point: Point, site: Site) -> Proposal? {
  proved require site.bounds.has(point) and site.suits(draft)

  claim if result is some(proposal) {
    proposal.is_for(point, draft, site) and proposal.is_finished(site)
  }

  claim if site.has_room_for(point.cell(), draft.regions) {
    result is some(proposal) and proposal.displaced.is_empty()
  }

  var choices = widenings([], point.cell(), draft, site)
  var finished: Proposal? = none
  for _ in 0..beam_depth {
    invariant if site.has_room_for(point.cell(), draft.regions) {
      offer_room(choices, point.cell(), draft, site)
    }

    invariant if finished is some(proposal) {
      proposal.is_for(point, draft, site) and proposal.is_finished(site)
    }

    invariant every windows in choices { are_windows_for(point, windows) }

    var proposals = List<Proposal>()
    for at, windows in choices {
      invariant if offer_room(choices[..at], point.cell(), draft, site) {
        any proposal in proposals { proposal.cost.disturbs_nothing() }
      }

      invariant every proposal in proposals { proposal.is_for(point, draft, site) }

      if not windows.all(window => site.allows(window)) { continue }
      proposals.push(Proposal.new(windows, draft, site))
    }

    proposals.sort_by(proposal => proposal.cost)
    if (try proposals.first()).sliver(site) is none { return proposals[0] }

    // A finished proposal is kept, in case those ahead of it end up costing more.
    finished = proposals.first_where(proposal => proposal.sliver(site) is none)
    var next = Set<List<Rect>>()
    for rank, proposal in proposals {
      invariant every windows in next { are_windows_for(point, windows) }

      match proposal.sliver(site) {
        none => next.add(proposal.windows)
        some(sliver) => if rank < beam_width {
          next.extend(widenings(proposal.windows, near_end(sliver, point, site), draft, site))
        }
      }
    }

    choices = next.into_list()
  }

  finished
}

// The budget doubles until some swap is within it, so the work goes with the shortest one.
fn best_swap(draft: Draft, point: Point, site: Site) -> Proposal {
  proved require site.bounds.has(point) and site.suits(draft)

  claim result.is_for(point, draft, site) and result.is_finished(site)

  var budget = first_budget
  loop {
    var proposals = List<Proposal>()
    for seam in seams_near(point.cell(), budget.saturating_mul(site.fit.min_side), draft, site) {
      invariant every proposal in proposals {
        proposal.is_for(point, draft, site) and proposal.is_finished(site)
      }

      pattern = seam.pattern(draft, site)
      if swap_proposal(pattern, budget, draft, point, site) is some(proposal) {
        proposals.push(proposal)
      }
    }

    // A seam may run off the level below, but that level's own patches always make a pattern.
    if swap_proposal(site.below, budget, draft, point, site) is some(proposal) {
      proposals.push(proposal)
    }

    if proposals.min_by(proposal => (proposal.cost.waste, proposal.cost)) is some(best) {
      return best
    }

    budget = budget.saturating_mul(2)
  }
}

fn swap_proposal(
  pattern: Layout,
  budget: Int,
  draft: Draft,
  point: Point,
  site: Site,
) -> Proposal? {
  proved require site.bounds.has(point) and site.suits(draft)

  claim if result is some(proposal) {
    proposal.is_for(point, draft, site) and proposal.is_finished(site)
  }

  found = try swap_around(point, draft, pattern, site.fit.min_side, budget)
  proposal = Proposal.with_bites(found.windows, found.bites, draft, site)

  // This always holds, but it's much easier to check than to prove.
  is_sound = proposal.windows.all(window => site.allows(window)) and proposal.sliver(site) is none
  if is_sound { proposal } else { none }
}

// A long sliver gets a window only at its nearest cell, which lets the rest be cut another way.
fn near_end(sliver: Rect, point: Point, site: Site) -> Rect {
  claim sliver.encloses(result)

  if max(sliver.width(), sliver.height()) < 2 * site.fit.min_side { return sliver }

  x = point.x.clamp(sliver.left, sliver.right - 1)
  y = point.y.clamp(sliver.top, sliver.bottom - 1)
  Point { x, y }.cell()
}
