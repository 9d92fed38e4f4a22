// What stays the same while one level's regions are worked out.

import ./cluster { Fit, is_no_sliver }
import ./draft { Draft }
import ./geometry { Point, Rect, are_apart }
import ./layout { Layout }

pub data Site {
  // The level below, and the whole grid in its cells.
  below: read Layout,
  bounds: Rect,
  fit: Fit,
  // Every cell that has to be in a region in the end.
  needed: read Set<Point>,
  // The patches from before, which are to be disturbed least.
  settled: read Set<Rect>,
}

pub fn Site.is_too_thin(self, part: Rect) -> Bool {
  (part.width() < @fit.min_side and part.width() < @bounds.width())
    or (part.height() < @fit.min_side and part.height() < @bounds.height())
}

// The test that runs for `is_valid_region`. They're kept separate, so that a slip can't
// change both.
pub fn Site.validates_region(self, region: Rect) -> Bool {
  claim if result { @is_valid_region(region) }

  @bounds.encloses(region) and not @is_too_thin(region) and @below.has_all(region)
}

// The cells that a window around `piece` could have.
pub fn Site.reach_of(self, piece: Rect) -> Rect {
  proved require @bounds.encloses(piece)

  Rect {
    left: (piece.right - @fit.min_side).clamp(@bounds.left, piece.left),
    top: (piece.bottom - @fit.min_side).clamp(@bounds.top, piece.top),
    right: (piece.left + @fit.min_side).clamp(piece.right, @bounds.right),
    bottom: (piece.top + @fit.min_side).clamp(piece.bottom, @bounds.bottom),
  }
}

// A region may go here, were no other in its way.
pub spec fn Site.is_valid_region(self, region: Rect) -> Bool {
  @is_on_level_below(region) and is_no_sliver(region, @bounds, @fit)
}

pub spec fn Site.is_on_level_below(self, cells: Rect) -> Bool {
  @bounds.encloses(cells) and @below.covers_all(cells)
}

// Its regions are all valid. So are the patches below, since a swap may put in pieces of those.
pub spec fn Site.is_valid_draft(self, draft: Draft) -> Bool {
  every region in draft.regions { @is_valid_region(region) }
    and every patch in @below.patches { @is_valid_region(patch) }
}

// The old patches keep the rules, and their cells are the needed ones but for these flags.
pub spec fn Site.is_ready_for(self, flags: [Point]) -> Bool {
  are_apart(@settled.keys())
    and every patch in @settled { @is_valid_region(patch) }
    and every patch in @settled {
      every point: Point {
        if patch.has(point) { @needed.has(point) }
      }
    }
    and every patch in @below.patches { @is_valid_region(patch) }
    and every flag in flags { @below.covers(flag) }
    and every point in @needed {
      flags.has(point) or any patch in @settled { patch.has(point) }
    }
}

// A free square of the minimum size around `piece`, on one patch of the level below. `has_room`, in
// room.stet, says this of a grid's patches, and `room_carries_over` proves that it then holds here.
pub spec fn Site.is_room_for(self, piece: Rect, room: Rect, regions: Set<Rect>) -> Bool {
  room.encloses(piece)
    and room.width() == @fit.min_side
    and room.height() == @fit.min_side
    and @bounds.encloses(room)
    and any parent in @below.patches { parent.encloses(room) }
    and every region in regions { not region.overlaps(room) }
}

pub spec fn Site.has_room_for(self, piece: Rect, regions: Set<Rect>) -> Bool {
  any room: Rect { @is_room_for(piece, room, regions) }
}
