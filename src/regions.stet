// Divides one level into regions, which hold its old patches and its new flags.

import ./carving { without }
import ./draft { Draft }
import ./geometry { Point, Rect }
import ./nesting { cover_each_patch }
import ./room { is_lone_with_room }
import ./site { Site }
import ./squeeze { squeeze_in }

// Flags that are short of room take their turns in batches, each from a square with this side.
const batch_side = 64

// This is about 2^63 over the golden ratio. The multiples of such a number, as they wrap, put
// neighboring batches far apart.
const scatter_factor = 0x4F1B_BCDC_BFA5_3E0B

pub fn draft_regions(flags: [Point], site: Site) -> Draft {
  proved require site.is_ready_for(flags)

  claim every point in site.needed { result.covers(point) }
  claim site.is_valid_draft(result)
  claim every lone: Point {
    if is_lone_with_room(lone, flags, site) { result.regions.has_all(site.settled) }
  }

  var draft = Draft.new()
  draft.replace([], site.settled.keys())

  // These are the patches that a regrid would make.
  for patch in cover_each_patch(site.below, flags, site.fit) {
    invariant site.is_valid_draft(draft) and draft.regions.has_all(site.settled)
    invariant every region in draft.regions {
      site.settled.has(region) or any flag in flags { region.has(flag) }
    }

    add_free_parts(edit draft, patch, site)
  }

  left_out = flags.filter(point => not draft.has(point)).sorted_by(point => turn_of(point))
  for at, point in left_out {
    invariant site.is_valid_draft(draft)
    invariant every other in site.needed { draft.covers(other) or left_out[at..].has(other) }
    invariant every lone: Point {
      if is_lone_with_room(lone, flags, site) {
        draft.regions.has_all(site.settled)
          and (draft.covers(lone) or site.settled.has_all(draft.regions))
      }
    }

    if not draft.has(point) { squeeze_in(edit draft, point, site) }
  }

  draft
}

// A batch's cells go row by row, so that their windows pack well. The batches go in a scattered
// order. Otherwise a long patch would be peeled from one end, with a pass over it for each cell.
fn turn_of(point: Point) -> (Int, Int, Int) {
  batch = point.coarsened(batch_side)
  ((batch.x + batch.y) *% scatter_factor, point.y, point.x)
}

// Adds the parts of `cells` that no region has yet, unless they're too thin or aren't needed.
fn add_free_parts(edit draft: Draft, cells: Rect, site: Site) {
  proved require site.is_on_level_below(cells)

  claim draft.regions.has_all((old draft).regions)
  claim every region in draft.regions { (old draft).regions.has(region) or is_of_use(region, site) }

  var waiting: List<Rect> = [cells]
  while waiting.pop() is some(part) {
    invariant every other in waiting { site.is_on_level_below(other) }
    invariant every region in draft.regions {
      (old draft).regions.has(region) or is_of_use(region, site)
    }

    if site.is_too_thin(part) { continue }

    // Starting from the middle about halves what's left to search each time.
    if draft.overlapping(part).keys().min_by(region => distance(region, part)) is some(region) {
      waiting.append(without(part, region, site.fit.min_side))
    } else if part.points().any(point => site.needed.has(point)) {
      draft.add(part)
    }
  }
}

// Between their centers, in half cells.
fn distance(one: Rect, other: Rect) -> Int {
  (one.left + one.right - other.left - other.right).abs()
    + (one.top + one.bottom - other.top - other.bottom).abs()
}

spec fn is_of_use(region: Rect, site: Site) -> Bool {
  site.is_valid_region(region) and any point in site.needed { region.has(point) }
}
