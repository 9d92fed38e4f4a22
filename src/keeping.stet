// Terms and lemmas for what adding detail keeps. None of this runs.

import ./cluster { Fit, counts_every_cell, is_well_fitted }
import ./frame { Cell, Frame }
import ./geometry { Point, Ratio, Rect, are_apart }
import ./layout { Layout }
import ./nesting { is_nested }
import ./plan {
  come_from_flags, can_build_on, covers_block, has_no_slivers, is_fitted_to, wants_nothing_finer,
}
import ./room { has_room, is_lone_with_room, room_carries_over }
import ./site { Site }
import ./transfer { covers_whole_blocks, has_block, refines }

pub spec fn are_covered(points: Set<Point>, above: Layout, ratio: Ratio) -> Bool {
  every point in points { refines(above, point, ratio) }
}

pub spec fn keeps_cells(layout: Layout, before: Layout) -> Bool {
  every point: Point {
    if before.covers(point) { layout.covers(point) }
  }
}

pub spec fn keeps_patches(layout: Layout, before: Layout) -> Bool {
  every patch in before.patches { layout.patches.has(patch) }
}

// A level's new layout has all of its old cells, and covers the wanted ones. It's unchanged if they
// were covered already.
pub spec fn is_extension(layout: Layout, before: Layout, wanted: Set<Point>, ratio: Ratio) -> Bool {
  keeps_cells(layout, before)
    and every point in wanted { covers_block(layout, point, ratio) }
    and (layout.patches == before.patches or not are_covered(wanted, before, ratio))
}

pub spec fn wants_one_with_room(
  wanted: Set<Point>,
  above: Layout,
  below: Layout,
  ratio: Ratio,
  fit: Fit,
) -> Bool {
  any lone: Point {
    has_room(lone, above, below, ratio, fit) and every point in wanted { point == lone }
  }
}

// Each level that's been laid out so far extends its old layout, as `extended` claims.
pub spec fn are_extensions(
  layouts: [Layout],
  before: [Layout],
  wanted: [Set<Point>],
  ratio: Ratio,
  fit: Fit,
) -> Bool {
  layouts.size <= before.size and wanted.size == before.size and every n in 1..layouts.size {
    is_extension(layouts[n], before[n], wanted[n - 1], ratio)
      and (keeps_patches(layouts[n], before[n])
        or not wants_one_with_room(wanted[n - 1], before[n], layouts[n - 1], ratio, fit))
  }
}

// A site that's made from a level's old layout can be drafted, and has the room that it had.
pub proof fn site_is_ready(
  site: Site,
  flags: [Point],
  before: Layout,
  wanted: Set<Point>,
  ratio: Ratio,
) {
  require before.is_aligned(ratio) and has_no_slivers(before, site.bounds, ratio, site.fit)
  require can_build_on(site.below, site.needed, site.bounds, site.fit)
  require flags == wanted.keys().filter(point => not has_block(before, point, ratio))
  require are_apart(site.settled.keys()) and every region: Rect {
    site.settled.has(region) == any patch in before.patches { patch.coarsened(ratio) == region }
  }

  require every point: Point {
    site.needed.has(point) == (wanted.has(point) or refines(before, point, ratio))
  }

  claim site.is_ready_for(flags)
  claim every patch in before.patches {
    site.settled.has(patch.coarsened(ratio)) and patch.coarsened(ratio).refined(ratio) == patch
  }

  claim every lone: Point {
    if has_room(lone, before, site.below, ratio, site.fit)
        and every point in wanted { point == lone } {
      is_lone_with_room(lone, flags, site)
    }
  } by {
    room_carries_over(lone, before, site, ratio)
  }

  prove every region in site.settled { site.bounds.encloses(region) } by {
    site.below.keeps_within(site.bounds, region)
  }

  prove every point in site.needed { flags.has(point) or refines(before, point, ratio) } by {
    prove wanted.keys().has(point) == wanted.has(point)
  }

  prove every patch in before.patches { site.settled.has(patch.coarsened(ratio)) }
}

pub proof fn finer_levels_stay(
  layouts: [Layout],
  before: [Layout],
  wanted: [Set<Point>],
  frame: Frame,
  flags: [Cell],
  fit: Fit,
) {
  require wanted.size == frame.bounds.size and come_from_flags(wanted, frame, flags)
  require are_extensions(layouts, before, wanted, frame.ratio, fit)

  claim every level in 1..layouts.size {
    if flags.all(flag => flag.level + 1 < level) { layouts[level].patches == before[level].patches }
  } by {
    wants_nothing_finer(wanted, frame, flags, level - 1)
  }
}

pub proof fn lone_flag_changes_no_patch(
  layouts: [Layout],
  before: [Layout],
  wanted: [Set<Point>],
  frame: Frame,
  flags: [Cell],
  fit: Fit,
) {
  require wanted.size == frame.bounds.size and come_from_flags(wanted, frame, flags)
  require every flag in flags { frame.can_refine(flag) }
  require are_extensions(layouts, before, wanted, frame.ratio, fit)
  require layouts.size == before.size and layouts[0].patches == before[0].patches
  require every n in 1..before.size { is_nested(before[n], before[n - 1], frame.ratio) }

  claim if flags is [flag]
      and has_room(flag.point(), before[flag.level + 1], before[flag.level], frame.ratio, fit) {
    every level, layout in layouts { keeps_patches(layout, before[level]) }
  }

  if flags is [flag]
      and has_room(flag.point(), before[flag.level + 1], before[flag.level], frame.ratio, fit) {
    prove every level in 1..before.size {
      level == flag.level + 1 or are_covered(wanted[level - 1], before[level], frame.ratio)
    } by {
      wants_only_its_own_cell(wanted, frame, flags, before, level - 1)
    }

    wants_only_its_own_cell(wanted, frame, flags, before, flag.level)
    prove has_room(flag.point(), before[flag.level + 1], layouts[flag.level], frame.ratio, fit)
    prove keeps_patches(layouts[flag.level + 1], before[flag.level + 1])
  }
}

// A lone flag on a cell that exists asks nothing of any other level.
proof fn wants_only_its_own_cell(
  wanted: [Set<Point>],
  frame: Frame,
  flags: [Cell],
  layouts: [Layout],
  level: Int,
) {
  require wanted.size == frame.bounds.size and come_from_flags(wanted, frame, flags)
  require layouts.size == wanted.size
    and every n in 1..layouts.size { is_nested(layouts[n], layouts[n - 1], frame.ratio) }
  require flags.size == 1
    and frame.can_refine(flags[0])
    and layouts[flags[0].level].covers(flags[0].point())
  require 0 <= level < wanted.size - 1
  decreases wanted.size - level

  claim every point in wanted[level] { layouts[level].covers(point) }
  claim if level == flags[0].level {
    every point in wanted[level] { point == flags[0].point() }
  } else {
    are_covered(wanted[level], layouts[level + 1], frame.ratio)
  }

  if level < flags[0].level {
    wants_only_its_own_cell(wanted, frame, flags, layouts, level + 1)
    covers_whole_blocks(layouts[level + 1], frame.ratio)
  } else {
    wants_nothing_finer(wanted, frame, flags, max(level, flags[0].level + 1))
  }
}

// A patch is full if all of its own cells count as flagged.
pub proof fn is_fitted_to_itself(layout: Layout, flagged: Set<Point>, ratio: Ratio, fit: Fit) {
  require every point: Point {
    if refines(layout, point, ratio) { flagged.has(point) }
  }

  claim is_fitted_to(layout, flagged, ratio, fit)

  prove every patch in layout.patches {
    is_well_fitted(patch.coarsened(ratio), flagged.keys(), fit)
  } by {
    counts_every_cell(patch.coarsened(ratio), flagged.keys())
  }
}
