// Places patches on the level below them.

import ./cluster {
  Fit, cover, full_region_is_its_own_patch, is_all_flagged, is_cut_only_as_needed, is_no_sliver,
  is_well_fitted,
}
import ./geometry { Point, Ratio, Rect, are_disjoint, max_side }
import ./layout { Layout }

// Lays out the next finer level, over flags that are on this one.
pub fn layout_above(below: Layout, flags: [Point], ratio: Ratio, fit: Fit) -> Layout {
  proved require every flag in flags { below.covers(flag) }
  proved require every patch in below.patches { max(patch.right, patch.bottom) * ratio <= max_side }

  claim every point: Point {
    if flags.has(point.coarsened(ratio)) { result.covers(point) }
  }

  claim is_nested(result, below, ratio)
  claim every patch in result.patches { is_well_fitted(patch.coarsened(ratio), flags, fit) }
  claim every patch in result.patches { fits_on(below, patch.coarsened(ratio), fit) }
  claim has_no_needless_cuts(result.coarsened(ratio), below, flags, fit)
  claim every parent in below.patches {
    if is_all_flagged(parent, flags) { result.patches.has(parent.refined(ratio)) }
  }

  Layout.new(cover_each_patch(below, flags, fit).map(patch => patch.refined(ratio)))
}

// Each patch's flags are covered apart from the others, so no new patch can reach over the edge of
// the level that it lies on.
pub fn cover_each_patch(below: Layout, flags: [Point], fit: Fit) -> List<Rect> {
  proved require every flag in flags { below.covers(flag) }

  claim every flag in flags {
    any patch in result { patch.has(flag) }
  }

  claim are_disjoint(result)
  claim every patch in result {
    any parent in below.patches { parent.encloses(patch) and is_no_sliver(patch, parent, fit) }
  }

  claim every patch in result { is_well_fitted(patch, flags, fit) }
  claim has_no_needless_cuts(result, below, flags, fit)
  claim every parent in below.patches {
    if is_all_flagged(parent, flags) { result.has(parent) }
  }

  groups = flags_by_patch(below, flags)
  var patches = List<Rect>()
  for index, parent in below.patches {
    invariant every flag in flags {
      every done in 0..index {
        if below.patches[done].has(flag) {
          any patch in patches { patch.has(flag) }
        }
      }
    }

    // The patches so far lie on earlier parents, so the new ones can't overlap them.
    invariant every patch in patches {
      any done in 0..index {
        below.patches[done].encloses(patch) and is_no_sliver(patch, below.patches[done], fit)
      }
    }

    added = cover(parent, groups[index], fit)
    proof full_region_is_its_own_patch(parent, groups[index], added, fit)
    proof only_one_parent_gains(below.patches, index, patches, added)
    patches.append(added)
  }

  patches
}

fn flags_by_patch(layout: Layout, flags: [Point]) -> List<List<Point>> {
  proved require every flag in flags { layout.covers(flag) }

  claim result.size == layout.patches.size
  claim every index, patch in layout.patches {
    result[index] == flags.filter(flag => patch.has(flag))
  }

  var groups = List.filled(layout.patches.size, List<Point>())
  for at, flag in flags {
    invariant every index, patch in layout.patches {
      groups[index] == flags[..at].filter(seen => patch.has(seen))
    }

    groups[layout.find(flag) else panic("every flag is in a patch")].push(flag)
  }

  groups
}

// Each patch lies within the level below, and covers whole cells of it.
pub spec fn is_nested(above: Layout, below: Layout, ratio: Ratio) -> Bool {
  every patch in above.patches {
    patch.is_aligned(ratio) and below.covers_all(patch.coarsened(ratio))
  }
}

// Each lies within just one patch of the level below.
pub spec fn has_single_parents(above: Layout, below: Layout, ratio: Ratio) -> Bool {
  every patch in above.patches {
    any parent in below.patches { parent.encloses(patch.coarsened(ratio)) }
  }
}

// It lies within one patch, and is no thinner than the minimum size or that patch.
pub spec fn fits_on(below: Layout, region: Rect, fit: Fit) -> Bool {
  any parent in below.patches {
    parent.encloses(region) and is_no_sliver(region, parent, fit)
  }
}

// On each patch of the level below, the flags there are covered with only the cuts that they need.
pub spec fn has_no_needless_cuts(patches: [Rect], below: Layout, flags: [Point], fit: Fit) -> Bool {
  opaque

  every parent in below.patches {
    is_cut_only_as_needed(
      patches_on(parent, patches),
      parent,
      flags.filter(flag => parent.has(flag)),
      fit,
    )
  }
}

pub spec fn patches_on(parent: Rect, patches: [Rect]) -> [Rect] {
  patches.filter(patch => parent.encloses(patch))
}

proof fn only_one_parent_gains(parents: [Rect], index: Int, earlier: [Rect], added: [Rect]) {
  require 0 <= index < parents.size and are_disjoint(parents)
  require every patch in earlier {
    any done in 0..index { parents[done].encloses(patch) }
  }

  require every patch in added { parents[index].encloses(patch) }

  claim patches_on(parents[index], earlier + added) == added
  claim every done in 0..index {
    patches_on(parents[done], earlier + added) == patches_on(parents[done], earlier)
  }
}
