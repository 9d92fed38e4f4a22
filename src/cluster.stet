// Covers flagged cells with rectangles.

import ./cut { are_halves, cut_in_two }
import ./geometry { Edge, Point, Rect, Side, are_disjoint }

pub type Percent = Int where 0 <= it <= 100

// How closely patches follow their flags. Both numbers count cells of the flags' own level.
pub data Fit {
  // A patch is cut in two if less than this much of it is flagged.
  fill_percent: Percent = 70,
  // No patch is narrower or shorter than this, unless the whole grid is.
  min_side: Side = 2,
}

// Returns patches that cover the flags. A flag that's given twice counts twice toward the fill.
pub fn cover(region: Rect, flags: [Point], fit: Fit) -> List<Rect> {
  proved require every flag in flags { region.has(flag) }
  decreases region.width() + region.height()

  claim every flag in flags {
    any patch in result { patch.has(flag) }
  }

  claim are_disjoint(result)
  claim every patch in result { region.encloses(patch) and is_no_sliver(patch, region, fit) }
  claim every patch in result { is_well_fitted(patch, flags, fit) }
  claim is_cut_only_as_needed(result, region, flags, fit)

  if flags.is_empty() { return [] }

  patch = patch_around(flags, region, fit)
  if is_full_enough(patch, flags.size, fit) { return [patch] }

  (first, second) = cut_in_two(patch, flags, fit.min_side) else return [patch]

  // allow(deep-input): each cut takes an eighth off a side, so the depth is logarithmic.
  in_first = cover(first, flags.filter(flag => first.has(flag)), fit)
  in_second = cover(second, flags.filter(flag => second.has(flag)), fit)

  // This names the cut that the claim says exists.
  prove is_cut_into(in_first + in_second, in_first.size, patch, first, second, flags, fit) by {
    prove (in_first + in_second)[..in_first.size] == in_first
    prove (in_first + in_second)[in_first.size..] == in_second
  }

  in_first + in_second
}

fn is_full_enough(patch: Rect, flag_count: Size, fit: Fit) -> Bool {
  i128(flag_count) * 100 >= i128(patch.area()) * fit.fill_percent
}

// The smallest patch in the region that holds the flags and isn't below the minimum size.
fn patch_around(flags: [Point], region: Rect, fit: Fit) -> Rect {
  require not flags.is_empty()
  proved require every flag in flags { region.has(flag) }

  claim is_trimmed(result, region, flags, fit)

  var low = flags[0], high = flags[0]
  for at, flag in flags {
    invariant every seen in flags[..at] { low.x <= seen.x <= high.x and low.y <= seen.y <= high.y }
    invariant flags.any(seen => seen.x == low.x) and flags.any(seen => seen.x == high.x)
    invariant flags.any(seen => seen.y == low.y) and flags.any(seen => seen.y == high.y)

    low = Point { x: min(low.x, flag.x), y: min(low.y, flag.y) }
    high = Point { x: max(high.x, flag.x), y: max(high.y, flag.y) }
  }

  (left, right) = widened(low.x, high.x + 1, region.left, region.right, fit.min_side)
  (top, bottom) = widened(low.y, high.y + 1, region.top, region.bottom, fit.min_side)
  Rect { left, top, right, bottom }
}

// Grows start..end at both ends until it's `min_side` long, as far as lowest..highest has room.
fn widened(start: Edge, end: Edge, lowest: Edge, highest: Edge, min_side: Side) -> (Int, Int) {
  require lowest <= start < end <= highest

  length = max(end - start, min(min_side, highest - lowest))
  centered = start - (length - (end - start)) / 2
  new_start = centered.clamp(lowest, highest - length)
  (new_start, new_start + length)
}

// The patch has a flag in it, and either meets the fill target or is too small to cut.
pub spec fn is_well_fitted(patch: Rect, flags: [Point], fit: Fit) -> Bool {
  flagged = flags.count(flag => patch.has(flag))
  is_too_small_to_cut = max(patch.width(), patch.height()) < 2 * fit.min_side
  flagged > 0 and (100 * flagged >= fit.fill_percent * patch.area() or is_too_small_to_cut)
}

pub spec fn is_no_sliver(patch: Rect, region: Rect, fit: Fit) -> Bool {
  patch.width() >= min(fit.min_side, region.width())
    and patch.height() >= min(fit.min_side, region.height())
}

// The patches are one that's trimmed to the flags. Or else that one misses the fill target, and
// they come from its two halves in the same way. This leaves open where a cut falls.
pub spec fn is_cut_only_as_needed(patches: [Rect], region: Rect, flags: [Point], fit: Fit) -> Bool {
  opaque

  decreases (region.width() + region.height(), 1)

  if flags.is_empty() { return patches.is_empty() }

  any whole: Rect {
    is_trimmed(whole, region, flags, fit)
      and (patches == [whole]
        or (100 * flags.size < fit.fill_percent * whole.area() and any first: Rect {
          any second: Rect {
            any count in 0..=patches.size {
              is_cut_into(patches, count, whole, first, second, flags, fit)
            }
          }
        }))
  }
}

// The first `count` patches come from one half of `whole`, and the rest from the other.
spec fn is_cut_into(
  patches: [Rect],
  count: Int,
  whole: Rect,
  first: Rect,
  second: Rect,
  flags: [Point],
  fit: Fit,
) -> Bool {
  require 0 <= count <= patches.size
  decreases (whole.width() + whole.height(), 0)

  are_halves(whole, first, second, fit.min_side)
    and is_cut_only_as_needed(patches[..count], first, flags.filter(flag => first.has(flag)), fit)
    and is_cut_only_as_needed(patches[count..], second, flags.filter(flag => second.has(flag)), fit)
}

// One patch here would hold all the flags, and be within its region and the minimum size.
pub spec fn could_hold(patch: Rect, region: Rect, flags: [Point], fit: Fit) -> Bool {
  region.encloses(patch)
    and is_no_sliver(patch, region, fit)
    and every flag in flags { patch.has(flag) }
}

// It's no wider or taller than its flags or the minimum size make it.
spec fn is_trimmed(patch: Rect, region: Rect, flags: [Point], fit: Fit) -> Bool {
  reach_across =
    flags.any(flag => flag.x == patch.left) and flags.any(flag => flag.x == patch.right - 1)
  reach_down =
    flags.any(flag => flag.y == patch.top) and flags.any(flag => flag.y == patch.bottom - 1)
  could_hold(patch, region, flags, fit)
    and (reach_across or patch.width() <= fit.min_side)
    and (reach_down or patch.height() <= fit.min_side)
}

// Flags that fill enough of some rectangle are never split between patches.
pub proof fn full_cluster_stays_whole(
  patches: [Rect],
  region: Rect,
  flags: [Point],
  fit: Fit,
  around: Rect,
) {
  require is_cut_only_as_needed(patches, region, flags, fit)
  require could_hold(around, region, flags, fit)
    and 100 * flags.size >= fit.fill_percent * around.area()

  claim patches.size <= 1

  prove every whole: Rect {
    if is_trimmed(whole, region, flags, fit) { 100 * flags.size >= fit.fill_percent * whole.area() }
  } by {
    prove whole.width() <= around.width() and whole.height() <= around.height()
  }
}

pub spec fn is_all_flagged(patch: Rect, flags: [Point]) -> Bool {
  every point: Point {
    if patch.has(point) { flags.has(point) }
  }
}

pub proof fn counts_every_cell(patch: Rect, flags: [Point]) {
  require is_all_flagged(patch, flags)

  claim flags.count(flag => patch.has(flag)) >= patch.area()

  pigeonhole(
    range_list(0, patch.area()),
    offset => patch.point_at(offset),
    flags.filter(flag => patch.has(flag)),
  )
}

pub proof fn full_region_is_its_own_patch(region: Rect, flags: [Point], patches: [Rect], fit: Fit) {
  require is_cut_only_as_needed(patches, region, flags, fit)
  require every flag in flags {
    region.has(flag) and any patch in patches { patch.has(flag) }
  }

  require every patch in patches { region.encloses(patch) }

  claim if is_all_flagged(region, flags) { patches.has(region) }

  if is_all_flagged(region, flags) {
    counts_every_cell(region, flags)
    full_cluster_stays_whole(patches, region, flags, fit, region)
    prove flags.has(Point { x: region.left, y: region.top })
    prove flags.has(Point { x: region.right - 1, y: region.bottom - 1 })
  }
}
