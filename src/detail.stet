// Adds patches to the ones that a grid already has.
//
// Each level is first divided into regions, which hold the old patches and the new flags. Then each
// region is covered as in a regrid, with the old patches' cells counted as flagged. So an old patch
// that's a region by itself comes out as it was.
//
// Three sets of cells keep their names from `Grid.add_detail` down:
// - `uncovered` has the user's flags that have no finer cells yet.
// - `wanted` has those on a level, and the cells there that lie under finer ones.
// - `needed` has a level's wanted cells, and those that were covered already.

import ./cluster { Fit, is_all_flagged, is_no_sliver }
import ./frame { Cell, Frame }
import ./geometry { Point, Ratio, Rect, are_apart, max_side }
import ./keeping {
  are_covered, are_extensions, finer_levels_stay, is_extension, is_fitted_to_itself, keeps_cells,
  keeps_patches, lone_flag_changes_no_patch, site_is_ready, wants_one_with_room,
}
import ./layout { Layout }
import ./nesting { is_nested, layout_above }
import ./plan {
  can_build_on, can_build_on_it_too, cells_to_refine, covers_block, has_no_slivers, is_fitted_to,
}
import ./regions { draft_regions }
import ./room { has_room, is_lone_with_room }
import ./site { Site }
import ./transfer { covers_whole_blocks, has_block, refines }

// Returns a layout for each level, which covers the flags and has every cell that it had `before`.
pub fn extend_layouts(before: [Layout], frame: Frame, flags: [Cell], fit: Fit) -> List<Layout> {
  proved require every flag in flags { frame.can_refine(flag) }
  proved require before.size == frame.bounds.size and before[0].patches == [frame.bounds[0]]
  proved require every level in 1..before.size {
    is_nested(before[level], before[level - 1], frame.ratio)
      and has_no_slivers(before[level], frame.bounds[level - 1], frame.ratio, fit)
  }

  claim result.size == before.size and result[0].patches == before[0].patches
  claim every level in 1..result.size { is_nested(result[level], result[level - 1], frame.ratio) }
  claim every level, layout in result { keeps_cells(layout, before[level]) }
  claim every flag in flags {
    covers_block(result[flag.level + 1], flag.point(), frame.ratio)
  }

  claim every level in 1..result.size {
    if cells_to_refine(frame, flags) returns wanted
        and with_covered(wanted[level - 1], before[level], frame.ratio) returns needed {
      is_fitted_to(result[level], needed, frame.ratio, fit)
    }
  }

  claim every level in 1..result.size {
    has_no_slivers(result[level], frame.bounds[level - 1], frame.ratio, fit)
  }

  claim every level in 1..result.size {
    if flags.all(flag => flag.level + 1 < level) { result[level].patches == before[level].patches }
  }

  claim if flags is [flag]
      and has_room(flag.point(), before[flag.level + 1], before[flag.level], frame.ratio, fit) {
    every level, layout in result { keeps_patches(layout, before[level]) }
  }

  wanted = cells_to_refine(frame, flags)
  var layouts: List<Layout> = [before[0]]
  for level in 1..before.size {
    invariant layouts.size == level and layouts[0].patches == before[0].patches
    invariant are_extensions(layouts, before, wanted, frame.ratio, fit)
    invariant can_build_on(layouts[level - 1], wanted[level - 1], frame.bounds[level - 1], fit)

    (below, bounds) = (layouts[level - 1], frame.bounds[level - 1])
    layouts.push(extended(before[level], below, bounds, wanted[level - 1], frame.ratio, fit))
    proof can_build_on_it_too(layouts[level], layouts[level - 1], level, wanted, frame, fit)
  }

  proof finer_levels_stay(layouts, before, wanted, frame, flags, fit)
  proof lone_flag_changes_no_patch(layouts, before, wanted, frame, flags, fit)
  layouts
}

// One level's layout, with the wanted cells of the level below covered too.
fn extended(
  before: Layout,
  below: Layout,
  bounds: Rect,
  wanted: Set<Point>,
  ratio: Ratio,
  fit: Fit,
) -> Layout {
  proved require before.is_aligned(ratio) and has_no_slivers(before, bounds, ratio, fit)
  proved require every patch in below.patches {
    bounds.encloses(patch) and is_no_sliver(patch, bounds, fit)
  }

  proved require every point: Point {
    if wanted.has(point) or refines(before, point, ratio) { below.covers(point) }
  }

  proved require max(bounds.right, bounds.bottom) * ratio <= max_side

  claim is_extension(result, before, wanted, ratio)
  claim if wants_one_with_room(wanted, before, below, ratio, fit) { keeps_patches(result, before) }
  claim is_nested(result, below, ratio)
  claim has_no_slivers(result, bounds, ratio, fit)
  claim if with_covered(wanted, before, ratio) returns needed {
    is_fitted_to(result, needed, ratio, fit)
  } by {
    if with_covered(wanted, before, ratio) returns needed {
      is_fitted_to_itself(before, needed, ratio, fit)
    }
  }

  proof covers_whole_blocks(before, ratio)
  flags = wanted.keys().filter(point => not has_block(before, point, ratio))
  if flags.is_empty() { return copy before }

  prove not are_covered(wanted, before, ratio)
  settled = regions_of(before, ratio)
  needed = with_covered(wanted, before, ratio)
  site = Site { below, bounds, fit, needed, settled }
  proof site_is_ready(site, flags, before, wanted, ratio)
  layout_over(flags, site, ratio)
}

// A layout's patches, in cells of the level below.
fn regions_of(layout: Layout, ratio: Ratio) -> Set<Rect> {
  proved require layout.is_aligned(ratio)

  claim every region: Rect {
    result.has(region) == any patch in layout.patches { patch.coarsened(ratio) == region }
  }

  claim are_apart(result.keys())

  prove every one in layout.patches {
    every other in layout.patches {
      one == other or not one.coarsened(ratio).overlaps(other.coarsened(ratio))
    }
  } by {
    prove one == other or not one.overlaps(other)
  }

  Set.of(layout.patches.map(patch => patch.coarsened(ratio)))
}

fn layout_over(flags: [Point], site: Site, ratio: Ratio) -> Layout {
  proved require site.is_ready_for(flags)
  proved require max(site.bounds.right, site.bounds.bottom) * ratio <= max_side

  claim every point: Point {
    if site.needed.has(point.coarsened(ratio)) { result.covers(point) }
  }

  claim every patch in result.patches {
    patch.is_aligned(ratio) and site.is_valid_region(patch.coarsened(ratio))
  }

  claim is_fitted_to(result, site.needed, ratio, site.fit)
  claim every lone: Point {
    if is_lone_with_room(lone, flags, site) {
      every region in site.settled { result.patches.has(region.refined(ratio)) }
    }
  }

  prove every region in site.settled { is_all_flagged(region, site.needed.keys()) }
  regions = draft_regions(flags, site).layout()
  prove every region in regions.patches { site.is_valid_region(region) }
  layout_above(regions, site.needed.keys(), ratio, site.fit)
}

// The cells that count as flagged: the wanted ones, and those that were covered already.
pub fn with_covered(take wanted: Set<Point>, above: Layout, ratio: Ratio) -> Set<Point> {
  claim every point: Point {
    result.has(point) == ((old wanted).has(point) or refines(above, point, ratio))
  }

  for patch in above.patches { wanted.extend(patch.coarsened(ratio).points()) }
  wanted
}
