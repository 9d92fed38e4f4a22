// Makes room for a cell with a few small windows.
//
// If the cell's window leaves a sliver of some region, the sliver gets a window in turn. A poor
// choice of windows can ripple through a whole crowded level, so several are followed at once, and
// only for a few rounds.

import ./draft { Draft }
import ./geometry { Point, Rect }
import ./proposal { Proposal, are_windows_for }
import ./room { offer_room }
import ./site { Site }
import ./windows { widenings }

// How many unfinished proposals are followed, and for how many windows.
const beam_width = 8
const beam_depth = 12

// Each round adds one small window beside the others, so a proposal stays near the cell. Returns
// none if they all still leave a sliver after the last round.
pub fn search(draft: Draft, point: Point, site: Site) -> Proposal? {
  proved require site.bounds.has(point) and site.is_valid_draft(draft)

  claim if result is some(found) { found.makes_room_for(point, draft, site) }
  claim if site.has_room_for(point.cell(), draft.regions) {
    result is some(found) and found.displaced.is_empty()
  }

  var choices = widenings([], point.cell(), draft, site)
  var finished: Proposal? = none
  for _ in 0..beam_depth {
    invariant if site.has_room_for(point.cell(), draft.regions) {
      offer_room(choices, point.cell(), draft, site)
    }

    invariant every windows in choices { are_windows_for(point, windows) }

    var proposals = List<Proposal>()
    for at, windows in choices {
      invariant if offer_room(choices[..at], point.cell(), draft, site) {
        any proposal in proposals { proposal.cost.disturbs_nothing() }
      }

      invariant every proposal in proposals { proposal.is_for(point, draft, site) }

      if not windows.all(window => site.validates_region(window)) { continue }
      proposals.push(Proposal.new(windows, draft, site))
    }

    proposals.sort_by(proposal => proposal.cost)

    // A proposal that disturbs nothing sorts first, and leaves no sliver.
    proof if site.has_room_for(point.cell(), draft.regions) {
      prove proposals.size > 0 and proposals[0].cost.disturbs_nothing()
      prove proposals[0].displaced.is_empty() and proposals[0].remains.is_empty()
    }

    if (try proposals.first()).sliver(site) is none { return proposals[0] }

    finished = proposals.first_where(proposal => proposal.sliver(site) is none)
    choices = next_choices(proposals, draft, point, site)
  }

  finished
}

// The first few proposals each gain a window. A finished one is kept as it is, in case those ahead
// of it end up costing more.
fn next_choices(proposals: [Proposal], draft: Draft, point: Point, site: Site) -> List<List<Rect>> {
  proved require every proposal in proposals { proposal.is_for(point, draft, site) }

  claim every windows in result { are_windows_for(point, windows) }

  var choices = Set<List<Rect>>()
  for rank, proposal in proposals {
    invariant every windows in choices { are_windows_for(point, windows) }

    match proposal.sliver(site) {
      none => choices.add(proposal.windows)
      some(sliver) => if rank < beam_width {
        choices.extend(widenings(proposal.windows, near_end(sliver, point, site), draft, site))
      }
    }
  }

  choices.into_list()
}

// A long sliver gets a window only at its nearest cell, which lets the rest be cut another way.
fn near_end(sliver: Rect, point: Point, site: Site) -> Rect {
  claim sliver.encloses(result)

  if max(sliver.width(), sliver.height()) < 2 * site.fit.min_side { return sliver }

  x = point.x.clamp(sliver.left, sliver.right - 1)
  y = point.y.clamp(sliver.top, sliver.bottom - 1)
  Point { x, y }.cell()
}
