// Makes room for a cell by growing a region that's near it.

import ./carving { without }
import ./draft { Draft }
import ./geometry { Point, Rect }
import ./proposal { Proposal }
import ./site { Site }

// A neighbor isn't grown if that would add a long, empty side to it.
pub fn best_growth(draft: Draft, point: Point, site: Site) -> Proposal? {
  proved require site.bounds.has(point) and site.is_valid_draft(draft)

  claim if result is some(found) { found.makes_room_for(point, draft, site) }

  var best: Proposal? = none
  for neighbor in draft.overlapping(site.reach_of(point.cell())) {
    window = neighbor.joined(point.cell())
    if not are_mostly_needed(without(window, neighbor), draft, site) { continue }
    if not site.validates_region(window) { continue }

    grown = Proposal.new([window], draft, site)
    if best is some(rival) and rival.cost <= grown.cost { continue }
    if grown.sliver(site) is none { best = grown }
  }

  best
}

// Whether these cells are all free, and those that aren't needed never get ahead of those that are
// by a whole patch of the minimum size. It stops early, since a neighbor's side may be very long.
fn are_mostly_needed(strips: [Rect], draft: Draft, site: Site) -> Bool {
  strips.all(strip => {
    var unneeded = 0
    for offset in 0..strip.area() {
      point = strip.point_at(offset)
      unneeded += if site.needed.has(point) { -1 } else { 1 }
      if unneeded >= site.fit.min_side * site.fit.min_side or draft.has(point) { return false }
    }

    true
  })
}
