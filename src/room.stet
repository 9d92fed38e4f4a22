// What it means for a flag to have room, and why the search then finds some. None of this runs.
//
// The room can be slid until it's one of the windows that the search tries. That window disturbs
// nothing, so it costs less than any that does.

import ./cluster { Fit }
import ./draft { Draft }
import ./geometry { Point, Ratio, Rect }
import ./layout { Layout }
import ./site { Site }

// Some square of the minimum size has this cell, is on one patch, and has no patch on it. This is
// the user's meaning of room, so it's kept separate from the search's own, `Site.is_room_for`.
pub spec fn has_room(point: Point, above: Layout, below: Layout, ratio: Ratio, fit: Fit) -> Bool {
  any room: Rect {
    room.has(point)
      and room.width() == fit.min_side
      and room.height() == fit.min_side
      and any parent in below.patches { parent.encloses(room) }
      and every patch in above.patches { not patch.coarsened(ratio).overlaps(room) }
  }
}

pub spec fn is_lone_with_room(lone: Point, flags: [Point], site: Site) -> Bool {
  lone.is_in_range()
    and site.has_room_for(lone.cell(), site.settled)
    and every flag in flags { flag == lone }
}

// A cell that has room among a level's patches has it among the site's settled regions too.
pub proof fn room_carries_over(lone: Point, above: Layout, site: Site, ratio: Ratio) {
  require has_room(lone, above, site.below, ratio, site.fit)
  require every parent in site.below.patches { site.bounds.encloses(parent) }
  require every region in site.settled {
    any patch in above.patches { patch.coarsened(ratio) == region }
  }

  claim lone.is_in_range() and site.has_room_for(lone.cell(), site.settled)
}

pub spec fn offer_room(choices: [List<Rect>], piece: Rect, draft: Draft, site: Site) -> Bool {
  any windows in choices {
    windows.size == 1 and site.is_room_for(piece, windows[0], draft.regions)
  }
}

// Slides a room left and up until something stops it both ways.
pub spec fn slid_to_a_corner(room: Rect, piece: Rect, draft: Draft, site: Site) -> Rect {
  spec reach = site.reach_of(piece)

  require site.is_room_for(piece, room, draft.regions)
  decreases room.left + room.top

  claim site.is_room_for(piece, result, draft.regions) and reach.encloses(result)
  claim result.left == reach.left
    or any region in draft.regions { region.overlaps(reach) and region.right == result.left }
    or any parent in site.below.patches { parent.overlaps(reach) and parent.left == result.left }
  claim result.top == reach.top
    or any region in draft.regions { region.overlaps(reach) and region.bottom == result.top }
    or any parent in site.below.patches { parent.overlaps(reach) and parent.top == result.top }

  if room.left > 0 {
    further = Rect { ..room, left: room.left - 1, right: room.right - 1 }
    if site.is_room_for(piece, further, draft.regions) {
      return slid_to_a_corner(further, piece, draft, site)
    }
  }

  if room.top > 0 {
    further = Rect { ..room, top: room.top - 1, bottom: room.bottom - 1 }
    if site.is_room_for(piece, further, draft.regions) {
      return slid_to_a_corner(further, piece, draft, site)
    }
  }

  room
}
