// Turns flags on any levels into patches on all of them.

import ./cluster { Fit, is_no_sliver, is_well_fitted }
import ./frame { Cell, Frame }
import ./geometry { Point, Ratio, Rect, max_side }
import ./layout { Layout }
import ./nesting { has_no_needless_cuts, has_single_parents, is_nested, layout_above }

// Returns a layout for each of the frame's levels.
pub fn plan_layouts(frame: Frame, flags: [Cell], fit: Fit) -> List<Layout> {
  proved require every flag in flags { frame.can_refine(flag) }

  claim result.size == frame.bounds.size and result[0].patches == [frame.bounds[0]]
  claim every level in 1..result.size { is_nested(result[level], result[level - 1], frame.ratio) }
  claim every level in 1..result.size {
    has_single_parents(result[level], result[level - 1], frame.ratio)
  }

  claim every flag in flags {
    covers_block(result[flag.level + 1], flag.point(), frame.ratio)
  }

  claim every level in 1..result.size {
    is_fitted_to(result[level], cells_to_refine(frame, flags)[level - 1], frame.ratio, fit)
  }

  claim every level in 1..result.size {
    has_no_slivers(result[level], frame.bounds[level - 1], frame.ratio, fit)
  }

  claim every level in 1..result.size {
    has_no_needless_cuts(
      result[level].coarsened(frame.ratio),
      result[level - 1],
      cells_to_refine(frame, flags)[level - 1].keys(),
      fit,
    )
  }

  wanted = cells_to_refine(frame, flags)
  var layouts: List<Layout> = [Layout.new([frame.bounds[0]])]
  for level in 1..frame.bounds.size {
    invariant layouts.size == level and layouts[0].patches == [frame.bounds[0]]

    invariant every done in 1..level {
      every point in wanted[done - 1] { covers_block(layouts[done], point, frame.ratio) }
    }

    invariant can_build_on(layouts[level - 1], wanted[level - 1], frame.bounds[level - 1], fit)

    proof has_room_to_refine(layouts[level - 1], frame.bounds[level], frame.ratio)
    layouts.push(layout_above(layouts[level - 1], wanted[level - 1].keys(), frame.ratio, fit))
    proof can_build_on_it_too(layouts[level], layouts[level - 1], level, wanted, frame, fit)
  }

  layouts
}

// The cells of each level that need finer ones. Those are the flagged cells, and the coarser cells
// under them, since a flagged cell has to exist before it can be covered.
pub fn cells_to_refine(frame: Frame, flags: [Cell]) -> List<Set<Point>> {
  proved require every flag in flags { frame.can_refine(flag) }

  claim result.size == frame.bounds.size
  claim every flag in flags { result[flag.level].has(flag.point()) }
  claim every level in 1..result.size { has_parents(result[level - 1], result[level], frame.ratio) }
  claim come_from_flags(result, frame, flags)

  var wanted = List.filled(frame.bounds.size, Set<Point>())
  for at, flag in flags {
    invariant every seen in flags[..at] { wanted[seen.level].has(seen.point()) }
    invariant come_from_flags(wanted, frame, flags)

    wanted[flag.level].add(flag.point())
  }

  for level in reverse 1..wanted.size {
    invariant every done in level..wanted.size {
      has_parents(wanted[done - 1], wanted[done], frame.ratio)
    }

    invariant come_from_flags(wanted, frame, flags)

    parents = wanted[level].map(point => point.coarsened(frame.ratio))
    wanted[level - 1].extend(parents)
  }

  wanted
}

// The layout has every finer cell that lies on `parent`.
pub spec fn covers_block(layout: Layout, parent: Point, ratio: Ratio) -> Bool {
  every point: Point {
    if point.coarsened(ratio) == parent { layout.covers(point) }
  }
}

pub spec fn is_fitted_to(layout: Layout, wanted_below: Set<Point>, ratio: Ratio, fit: Fit) -> Bool {
  every patch in layout.patches {
    is_well_fitted(patch.coarsened(ratio), wanted_below.keys(), fit)
  }
}

// No patch is below the minimum size, unless the whole grid is on the level below.
pub spec fn has_no_slivers(layout: Layout, bounds_below: Rect, ratio: Ratio, fit: Fit) -> Bool {
  every patch in layout.patches { is_no_sliver(patch.coarsened(ratio), bounds_below, fit) }
}

// The next level can be laid out on this one. It has every cell that's to be covered, and a patch
// of the minimum size has room on each of its own.
pub spec fn can_build_on(layout: Layout, wanted: Set<Point>, bounds: Rect, fit: Fit) -> Bool {
  every point in wanted { layout.covers(point) } and every patch in layout.patches {
    bounds.encloses(patch) and is_no_sliver(patch, bounds, fit)
  }
}

spec fn has_parents(below: Set<Point>, above: Set<Point>, ratio: Ratio) -> Bool {
  every point in above { below.has(point.coarsened(ratio)) }
}

// Each wanted cell is in the frame, and either is flagged or lies under another that's wanted.
pub spec fn come_from_flags(wanted: [Set<Point>], frame: Frame, flags: [Cell]) -> Bool {
  every level in 0..frame.bounds.size {
    wanted.get(level) is some(points) and every point in points {
      frame.bounds[level].has(point)
        and (flags.has(Cell.at(level, point))
          or (level + 1 < wanted.size
            and any finer in wanted[level + 1] { finer.coarsened(frame.ratio) == point }))
    }
  }
}

pub proof fn wants_nothing_finer(wanted: [Set<Point>], frame: Frame, flags: [Cell], level: Int) {
  require wanted.size == frame.bounds.size and come_from_flags(wanted, frame, flags)
  require 0 <= level < wanted.size and every flag in flags { flag.level < level }
  decreases wanted.size - level

  claim every point: Point { not wanted[level].has(point) }

  if level + 1 < wanted.size { wants_nothing_finer(wanted, frame, flags, level + 1) }
}

// A level that's laid out by the rules is in turn ready for the next.
pub proof fn can_build_on_it_too(
  layout: Layout,
  below: Layout,
  level: Int,
  wanted: [Set<Point>],
  frame: Frame,
  fit: Fit,
) {
  require 1 <= level < wanted.size and wanted.size == frame.bounds.size
  require has_parents(wanted[level - 1], wanted[level], frame.ratio)
  require can_build_on(below, wanted[level - 1], frame.bounds[level - 1], fit)
  require is_nested(layout, below, frame.ratio)
  require has_no_slivers(layout, frame.bounds[level - 1], frame.ratio, fit)
  require every point in wanted[level - 1] { covers_block(layout, point, frame.ratio) }

  claim can_build_on(layout, wanted[level], frame.bounds[level], fit)

  stays_in_bounds(layout, below, frame.bounds[level], frame.ratio)

  // Each wanted cell is now in a patch, because the cell under it was wanted too.
  prove every point in wanted[level] { layout.covers(point) }

  prove every patch in layout.patches { is_no_sliver(patch, frame.bounds[level], fit) } by {
    is_no_sliver_when_refined(patch, frame.bounds[level], frame.ratio, fit)
  }
}

proof fn is_no_sliver_when_refined(patch: Rect, bounds: Rect, ratio: Ratio, fit: Fit) {
  require patch.is_aligned(ratio) and bounds.is_aligned(ratio)
  require is_no_sliver(patch.coarsened(ratio), bounds.coarsened(ratio), fit)

  claim is_no_sliver(patch, bounds, fit)
}

proof fn has_room_to_refine(below: Layout, bounds: Rect, ratio: Ratio) {
  require bounds.is_aligned(ratio)
  require every patch in below.patches { bounds.coarsened(ratio).encloses(patch) }

  claim every patch in below.patches { max(patch.right, patch.bottom) * ratio <= max_side }
}

proof fn stays_in_bounds(above: Layout, below: Layout, bounds: Rect, ratio: Ratio) {
  require bounds.is_aligned(ratio) and is_nested(above, below, ratio)
  require every patch in below.patches { bounds.coarsened(ratio).encloses(patch) }

  claim every patch in above.patches { bounds.encloses(patch) } by {
    below.keeps_within(bounds.coarsened(ratio), patch.coarsened(ratio))
  }
}
