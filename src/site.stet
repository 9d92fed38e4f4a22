// What stays the same while one level's regions are worked out.

import ./cluster { Fit, is_no_sliver }
import ./draft { Draft }
import ./geometry { Point, Rect }

pub data Site {
  // The patch of the level below that's being worked on.
  parent: Rect,
  fit: Fit,
  // Every cell that has to be in a region in the end.
  needed: read Set<Point>,
  // The patches from before, which are to be disturbed least.
  settled: read Set<Rect>,
}

pub fn Site.is_too_thin(self, part: Rect) -> Bool {
  (part.width() < @fit.min_side and part.width() < @parent.width())
    or (part.height() < @fit.min_side and part.height() < @parent.height())
}

pub spec fn Site.fits(self, region: Rect) -> Bool {
  @parent.encloses(region) and is_no_sliver(region, @parent, @fit)
}

// Each region fits on the parent, or is wholly off it.
pub spec fn Site.suits(self, draft: Draft) -> Bool {
  every region in draft.regions { @fits(region) or not region.overlaps(@parent) }
}
