// Makes room in a draft for one more cell, even in a gap that's thinner than the minimum size.

import ./draft { Draft }
import ./geometry { Point, is_in_any }
import ./growing { best_growth }
import ./proposal { Proposal }
import ./searching { search }
import ./site { Site }
import ./swapping { best_swap }

pub fn squeeze_in(edit draft: Draft, point: Point, site: Site) {
  proved require site.bounds.has(point) and site.is_valid_draft(draft)

  claim draft.covers(point)
  claim every other: Point {
    if (old draft).covers(other) { draft.covers(other) }
  }

  claim every region in draft.regions {
    (old draft).regions.has(region) or site.is_valid_region(region)
  }

  claim if site.has_room_for(point.cell(), (old draft).regions) {
    draft.regions.has_all((old draft).regions)
  }

  proposal = best_proposal(draft, point, site)

  // A displaced region's cells are in a window, or in what remains of it.
  spec added = proposal.windows + proposal.remains
  prove every region in proposal.windows { added.has(region) }
  prove every region in proposal.remains { added.has(region) }
  prove every other: Point {
    if is_in_any(proposal.displaced, other) { is_in_any(added, other) }
  }

  draft.replace(proposal.displaced, proposal.windows + proposal.remains)
}

// There are three ways to make room. A short search for small windows usually works, and where it
// doesn't, a row of regions is swapped for new ones. If either would displace a region, growing a
// neighbor is tried too, and wins if it costs less.
fn best_proposal(draft: Draft, point: Point, site: Site) -> Proposal {
  proved require site.bounds.has(point) and site.is_valid_draft(draft)

  claim result.makes_room_for(point, draft, site)
  claim if site.has_room_for(point.cell(), draft.regions) { result.displaced.is_empty() }

  found = search(draft, point, site) else best_swap(draft, point, site)
  if found.displaced.is_empty() { return found }
  if best_growth(draft, point, site) is some(grown) and grown.cost < found.cost { return grown }
  found
}
