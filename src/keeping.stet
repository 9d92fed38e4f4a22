// Terms and lemmas for what adding detail keeps. None of this runs.

import ./cluster { Fit, counts_every_cell, is_well_fitted }
import ./frame { Cell, Frame }
import ./geometry { Point, Ratio, Rect }
import ./layout { Layout }
import ./nesting { is_nested }
import ./plan { are_all_needed, is_fitted_to, wants_nothing_finer }
import ./transfer { covers_whole_blocks, refines }

pub spec fn are_covered(points: Set<Point>, above: Layout, ratio: Ratio) -> Bool {
  every point in points { refines(above, point, ratio) }
}

pub spec fn keeps_cells(layout: Layout, before: Layout) -> Bool {
  every point: Point {
    if before.covers(point) { layout.covers(point) }
  }
}

pub spec fn keeps_patches(layout: Layout, before: Layout) -> Bool {
  every patch in before.patches { layout.patches.has(patch) }
}

// Some square of the minimum size has this cell, is on one patch, and has no patch on it.
pub spec fn has_room(point: Point, above: Layout, below: Layout, ratio: Ratio, fit: Fit) -> Bool {
  any room: Rect {
    room.has(point)
      and room.width() == fit.min_side
      and room.height() == fit.min_side
      and any parent in below.patches { parent.encloses(room) }
      and every patch in above.patches { not patch.coarsened(ratio).overlaps(room) }
  }
}

pub proof fn wants_only_its_own_cell(
  wanted: [Set<Point>],
  frame: Frame,
  flags: [Cell],
  layouts: [Layout],
  level: Int,
) {
  require wanted.size == frame.bounds.size and are_all_needed(wanted, frame, flags)
  require layouts.size == wanted.size
    and every n in 1..layouts.size { is_nested(layouts[n], layouts[n - 1], frame.ratio) }
  require flags.size == 1
    and frame.can_refine(flags[0])
    and layouts[flags[0].level].covers(flags[0].point())
  require 0 <= level < wanted.size - 1
  decreases wanted.size - level

  claim every point in wanted[level] { layouts[level].covers(point) }
  claim if level == flags[0].level {
    every point in wanted[level] { point == flags[0].point() }
  } else {
    are_covered(wanted[level], layouts[level + 1], frame.ratio)
  }

  if level < flags[0].level {
    wants_only_its_own_cell(wanted, frame, flags, layouts, level + 1)
    covers_whole_blocks(layouts[level + 1], frame.ratio)
  } else {
    wants_nothing_finer(wanted, frame, flags, max(level, flags[0].level + 1))
  }
}

// A patch is full if all of its own cells count as flagged.
pub proof fn is_fitted_to_itself(layout: Layout, flagged: Set<Point>, ratio: Ratio, fit: Fit) {
  require every point: Point {
    if refines(layout, point, ratio) { flagged.has(point) }
  }

  claim is_fitted_to(layout, flagged, ratio, fit)

  prove every patch in layout.patches {
    is_well_fitted(patch.coarsened(ratio), flagged.keys(), fit)
  } by {
    counts_every_cell(patch.coarsened(ratio), flagged.keys())
  }
}
