// Terms and lemmas for what adding detail keeps. None of this runs.

import ./cluster { Fit, counts_every_cell, is_well_fitted }
import ./frame { Cell, Frame }
import ./geometry { Point, Ratio, Rect }
import ./layout { Layout }
import ./nesting { is_nested }
import ./plan { are_all_needed, is_fitted_to, wants_nothing_finer }
import ./transfer { covers_whole_blocks, refines }

pub spec fn are_covered(points: Set<Point>, above: Layout, ratio: Ratio) -> Bool {
  every point in points { refines(above, point, ratio) }
}

pub spec fn keeps_cells(layout: Layout, before: Layout) -> Bool {
  every point: Point {
    if before.covers(point) { layout.covers(point) }
  }
}

pub spec fn keeps_patches(layout: Layout, before: Layout) -> Bool {
  every patch in before.patches { layout.patches.has(patch) }
}

// A patch is full if all of its own cells count as flagged.
pub proof fn is_fitted_to_itself(layout: Layout, flagged: Set<Point>, ratio: Ratio, fit: Fit) {
  require every point: Point {
    if refines(layout, point, ratio) { flagged.has(point) }
  }

  claim is_fitted_to(layout, flagged, ratio, fit)

  prove every patch in layout.patches {
    is_well_fitted(patch.coarsened(ratio), flagged.keys(), fit)
  } by {
    counts_every_cell(patch.coarsened(ratio), flagged.keys())
  }
}
