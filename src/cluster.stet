// Covers flagged cells with rectangles.

import ./cut { cut_in_two }
import ./geometry { Point, Rect, Side, are_disjoint }

pub type Percent = Int where 0 <= it <= 100

// How closely patches follow their flags. Both numbers count cells of the flags' own level.
pub data Fit {
  // A patch is cut in two if less than this much of it is flagged.
  fill_percent: Percent = 70,
  // No patch is narrower or shorter than this, unless what it lies on is.
  min_side: Side = 2,
}

// Returns patches that cover the flags. A flag that's given twice counts twice toward the fill.
pub fn cover(region: Rect, flags: [Point], fit: Fit) -> List<Rect> {
  proved require every flag in flags { region.has(flag) }
  decreases region.width() + region.height()

  claim every flag in flags {
    any patch in result { patch.has(flag) }
  }

  claim are_disjoint(result)
  claim every patch in result { region.encloses(patch) and is_no_sliver(patch, region, fit) }
  claim every patch in result { is_well_fitted(patch, flags, fit) }

  if flags.is_empty() { return [] }

  patch = patch_around(flags, region, fit)
  if is_full_enough(patch, flags.size, fit) { return [patch] }

  (first, second) = cut_in_two(patch, flags, fit.min_side) else return [patch]

  // allow(deep-input): each cut takes an eighth off a side, so the depth is logarithmic.
  cover(first, flags.filter(flag => first.has(flag)), fit)
    + cover(second, flags.filter(flag => second.has(flag)), fit)
}

fn is_full_enough(patch: Rect, flag_count: Size, fit: Fit) -> Bool {
  i128(flag_count) * 100 >= i128(patch.area()) * fit.fill_percent
}

// The smallest patch in the region that holds the flags and isn't below the minimum size.
fn patch_around(flags: [Point], region: Rect, fit: Fit) -> Rect {
  require not flags.is_empty()
  proved require every flag in flags { region.has(flag) }

  claim every flag in flags { result.has(flag) }
  claim region.encloses(result) and is_no_sliver(result, region, fit)

  var low = flags[0], high = flags[0]
  for at, flag in flags {
    invariant every seen in flags[..at] { low.x <= seen.x <= high.x and low.y <= seen.y <= high.y }

    low = Point { x: min(low.x, flag.x), y: min(low.y, flag.y) }
    high = Point { x: max(high.x, flag.x), y: max(high.y, flag.y) }
  }

  (left, right) = widened(low.x, high.x + 1, region.left, region.right, fit.min_side)
  (top, bottom) = widened(low.y, high.y + 1, region.top, region.bottom, fit.min_side)
  Rect { left, top, right, bottom }
}

// Grows start..end at both ends until it's `min_side` long, as far as lowest..highest has room.
fn widened(start: Int, end: Int, lowest: Int, highest: Int, min_side: Side) -> (Int, Int) {
  length = max(end - start, min(min_side, highest - lowest))
  centered = start - (length - (end - start)) / 2
  new_start = centered.clamp(lowest, highest - length)
  (new_start, new_start + length)
}

// The patch has a flag in it, and either meets the fill target or is too small to cut.
pub spec fn is_well_fitted(patch: Rect, flags: [Point], fit: Fit) -> Bool {
  flagged = flags.count(flag => patch.has(flag))
  is_too_small_to_cut = max(patch.width(), patch.height()) < 2 * fit.min_side
  flagged > 0 and (100 * flagged >= fit.fill_percent * patch.area() or is_too_small_to_cut)
}

pub spec fn is_no_sliver(patch: Rect, region: Rect, fit: Fit) -> Bool {
  patch.width() >= min(fit.min_side, region.width())
    and patch.height() >= min(fit.min_side, region.height())
}
