// One way to make room in a draft for a cell, and what it would cost.
//
// The cell gets a new region, here called a window, which is carved out of any that are in its way.
// It may take more windows to leave no sliver of those.

import ./carving { carve, is_carved, is_cut_along }
import ./cluster { is_no_sliver }
import ./draft { Draft }
import ./geometry { Point, Rect, are_apart, is_in_any }
import ./site { Site }

// The windows replace the regions that they displace, along with what remains of those.
pub data Proposal { windows: List<Rect>, displaced: List<Rect>, remains: List<Rect>, cost: Cost }

// The lesser cost wins, and earlier fields count first.
pub data Cost {
  // Windows that lie across patches of the level below. Where there are many such regions, a later
  // flag by a hole in that level may have to recut them all.
  across: Size,
  settled: Size,
  displaced: Size,
  slivers: Size,
  remains: Size,
  // New cells that aren't needed.
  waste: Size,
}

Cost is Ordered

pub fn Proposal.new(windows: [Rect], draft: Draft, site: Site) -> Proposal {
  proved require site.is_valid_draft(draft)

  Proposal.with_bites(copy windows, windows, draft, site)
}

// The bites say how to cut the windows' cells out of the regions that have them.
pub fn Proposal.with_bites(
  take windows: List<Rect>,
  bites: [Rect],
  draft: Draft,
  site: Site,
) -> Proposal {
  proved require site.is_valid_draft(draft) and have_the_same_cells(bites, windows, draft)

  claim result.windows == old windows and result.is_worked_out(draft)
  claim every part in result.remains { site.is_on_level_below(part) }
  claim every part in result.remains {
    any region in draft.regions { is_cut_along(part, region, bites) }
  }

  claim every piece: Rect {
    if result.windows.size == 1 and site.is_room_for(piece, result.windows[0], draft.regions) {
      result.cost.disturbs_nothing()
    }
  }

  displaced = in_the_way(windows, draft).keys()
  remains = carve(displaced, bites, site.fit.min_side)
  prove every part in remains {
    every window in windows { not part.overlaps(window) }
  } by {
    corner = Point { x: max(part.left, window.left), y: max(part.top, window.top) }
    prove if part.has(corner) { draft.covers(corner) and not is_in_any(bites, corner) }
    prove not (part.has(corner) and window.has(corner))
  }

  prove every region in displaced { site.is_on_level_below(region) }
  prove every part in remains { site.is_on_level_below(part) }
  gained = carve(windows, displaced).flat_map(part => part.points())
  cost = Cost {
    across: windows.count(window => not site.below.has_in_one(window)),
    settled: displaced.count(region => site.settled.has(region)),
    displaced: displaced.size,
    slivers: remains.count(part => site.is_too_thin(part)),
    remains: remains.size,
    waste: gained.count(point => not site.needed.has(point)),
  }

  Proposal { windows, displaced, remains, cost }
}

fn in_the_way(windows: [Rect], draft: Draft) -> Set<Rect> {
  claim every region: Rect {
    result.has(region)
      == (draft.regions.has(region) and any window in windows { region.overlaps(window) })
  }

  var regions = Set<Rect>()
  for window in windows { regions.add_all(draft.overlapping(window)) }
  regions
}

pub fn Proposal.sliver(self, site: Site) -> Rect? {
  claim (result is none) == @is_finished(site)
  claim if result is some(sliver) { @remains.has(sliver) }

  @remains.first_where(part => site.is_too_thin(part))
}

pub spec fn are_windows_for(point: Point, windows: [Rect]) -> Bool {
  are_apart(windows) and is_in_any(windows, point)
}

// Only the draft's cells count.
pub spec fn have_the_same_cells(bites: [Rect], windows: [Rect], draft: Draft) -> Bool {
  every point: Point {
    if draft.covers(point) { is_in_any(bites, point) == is_in_any(windows, point) }
  }
}

// What it says is displaced, and what remains, follow from its windows.
spec fn Proposal.is_worked_out(self, draft: Draft) -> Bool {
  is_carved(@remains, @displaced, @windows)
    and @cost.displaced == @displaced.size
    and every region: Rect {
      @displaced.has(region)
        == (draft.regions.has(region) and any window in @windows { region.overlaps(window) })
    }
}

// It gives the cell a window, and keeps every rule, except that it may leave slivers.
pub spec fn Proposal.is_for(self, point: Point, draft: Draft, site: Site) -> Bool {
  are_windows_for(point, @windows)
    and every window in @windows { site.is_valid_region(window) }
    and @is_worked_out(draft)
    and every part in @remains { site.is_on_level_below(part) }
}

spec fn Proposal.is_finished(self, site: Site) -> Bool {
  every part in @remains { is_no_sliver(part, site.bounds, site.fit) }
}

pub spec fn Proposal.makes_room_for(self, point: Point, draft: Draft, site: Site) -> Bool {
  @is_for(point, draft, site) and @is_finished(site)
}

pub spec fn Cost.disturbs_nothing(self) -> Bool {
  @across == 0 and @settled == 0 and @displaced == 0
}
