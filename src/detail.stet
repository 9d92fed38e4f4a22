// Adds patches to the ones that a grid already has.
//
// Each level is first divided into regions, which hold the old patches and the new flags. Then each
// region is covered as in a regrid, with the old patches' cells counted as flagged. So an old patch
// that's a region by itself comes out as it was.

import ./carving { without }
import ./cluster { Fit, is_no_sliver }
import ./draft { Draft }
import ./frame { Cell, Frame }
import ./geometry { Point, Ratio, Rect }
import ./layout { Layout }
import ./nesting { cover_each_patch, layout_above }
import ./plan { cells_to_refine }
import ./squeeze { Site, squeeze_in }
import ./transfer { has_block }

// Returns a layout for each level, which covers the flags and has every cell that it had `before`.
pub fn extend_layouts(before: [Layout], frame: Frame, flags: [Cell], fit: Fit) -> List<Layout> {
  wanted = cells_to_refine(frame, flags)
  var layouts: List<Layout> = [before[0]]
  for level in 1..before.size {
    layouts.push(extended(before[level], layouts[level - 1], wanted[level - 1], frame.ratio, fit))
  }

  layouts
}

fn extended(before: Layout, below: Layout, wanted: Set<Point>, ratio: Ratio, fit: Fit) -> Layout {
  settled = Set.of(before.patches.map(patch => patch.coarsened(ratio)))
  needed = with_covered(wanted, before, ratio)
  var draft = Draft.new()

  // An old patch lies on several parents if its own was just divided.
  for patch in settled {
    for parent in below.overlapping(patch) {
      add_free_parts(edit draft, patch.intersection(parent), Site { parent, fit, needed, settled })
    }
  }

  // These are the patches that a regrid would make.
  flags = wanted.keys().filter(point => not has_block(before, point, ratio))
  for patch in cover_each_patch(below, flags, fit) {
    parent = parent_of(Point { x: patch.left, y: patch.top }, below)
    add_free_parts(edit draft, patch, Site { parent, fit, needed, settled })
  }

  left_out = needed.keys().filter(point => not draft.has(point))
  for point in left_out.sorted_by(point => turn_of(point)) {
    if draft.has(point) { continue }
    squeeze_in(edit draft, point, Site { parent: parent_of(point, below), fit, needed, settled })
  }

  layout_above(draft.layout(), needed.keys(), ratio, fit)
}

// The cells that count as flagged: the wanted ones, and those that were covered already.
pub fn with_covered(take wanted: Set<Point>, above: Layout, ratio: Ratio) -> Set<Point> {
  for patch in above.patches { wanted.extend(patch.coarsened(ratio).points()) }
  wanted
}

// Nearby cells go row by row, so that their windows pack well. Larger blocks go in a scattered
// order. Otherwise a long patch would be peeled from one end, with a pass over it for each cell.
fn turn_of(point: Point) -> (Int, Int, Int) {
  block = point.coarsened(64)
  ((block.x + block.y) *% 0x4F1B_BCDC_BFA5_3E0B, point.y, point.x)
}

fn parent_of(point: Point, below: Layout) -> Rect {
  below.patches[below.find(point) else panic("the cell is in a patch")]
}

// Adds the parts of `cells` that no region has yet, unless they're too thin or aren't needed.
fn add_free_parts(edit draft: Draft, cells: Rect, site: Site) {
  var waiting: List<Rect> = [cells]
  while waiting.pop() is some(part) {
    if not is_no_sliver(part, site.parent, site.fit) { continue }

    // Starting from the middle about halves what's left to search each time.
    if draft.overlapping(part).keys().min_by(region => distance(region, part)) is some(region) {
      waiting.append(without(part, region, site.fit.min_side))
    } else if part.points().any(point => site.needed.has(point)) {
      draft.add(part)
    }
  }
}

// Between their centers, in half cells.
fn distance(one: Rect, other: Rect) -> Int {
  (one.left + one.right - other.left - other.right).abs()
    + (one.top + one.bottom - other.top - other.bottom).abs()
}
