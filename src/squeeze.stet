// Makes room in a draft for one more cell, even in a gap that's thinner than the minimum size.
//
// The cell gets a new region, here called a window, which is carved out of any that are in its way.
// If that leaves a sliver of one, the sliver gets a window in turn. A poor choice of windows can
// ripple through a whole crowded level, so several are followed at once.

import ./carving { carve, without }
import ./cluster { Fit, is_no_sliver }
import ./draft { Draft }
import ./geometry { Direction, Point, Rect, Side, Span }

// How many unfinished plans are followed.
const beam_width = 8

pub data Site {
  // The patch of the level below that's being worked on.
  parent: Rect,
  fit: Fit,
  // Every cell that has to be in a region in the end.
  needed: read Set<Point>,
  // The patches from before, which are to be disturbed least.
  settled: read Set<Rect>,
}

// The windows replace the regions that they displace, along with what remains of those.
data Plan { windows: List<Rect>, displaced: List<Rect>, remains: List<Rect>, cost: Cost }

// The lesser cost wins, and earlier fields count first. Waste is new cells that aren't needed.
data Cost { settled: Int, displaced: Int, slivers: Int, remains: Int, waste: Int }

Cost is Ordered

pub fn squeeze_in(edit draft: Draft, point: Point, site: Site) {
  cell = Rect { left: point.x, top: point.y, right: point.x + 1, bottom: point.y + 1 }
  plan = best_plan(draft, cell, site)
  for region in plan.displaced { draft.remove(region) }
  for region in plan.windows + plan.remains { draft.add(region) }
}

// It's better to grow a neighbor than to divide it, but not if that adds a long, empty side to it.
fn best_plan(draft: Draft, cell: Rect, site: Site) -> Plan {
  var best = search(draft, cell, site)
  if best.displaced.is_empty() { return best }

  for neighbor in draft.overlapping(reach_of(cell, site)) {
    window = neighbor.joined(cell)
    if not are_mostly_needed(without(window, neighbor, 1), draft, site) { continue }

    grown = Plan.new([window], draft, site)
    if grown.sliver(site) is none and grown.cost < best.cost { best = grown }
  }

  best
}

// Whether these cells are all free, and those that aren't needed never get ahead of those that are
// by a whole patch of the minimum size. It stops early, since a neighbor's side may be very long.
fn are_mostly_needed(strips: [Rect], draft: Draft, site: Site) -> Bool {
  strips.all(strip => {
    var unneeded = 0
    for offset in 0..strip.area() {
      point = strip.point_at(offset)
      unneeded += if site.needed.has(point) { -1 } else { 1 }
      if unneeded >= site.fit.min_side * site.fit.min_side or draft.has(point) { return false }
    }

    true
  })
}

// A sliver is outside the windows, so they grow in each round. At worst they fill the parent, which
// leaves no sliver.
fn search(draft: Draft, cell: Rect, site: Site) -> Plan {
  var plans = windows_around(cell, draft, site).map(window => Plan.new([window], draft, site))
  loop {
    plans.sort_by(plan => plan.cost)
    if plans[0].sliver(site) is none { return plans[0] }

    var next = Set<List<Rect>>()
    for rank, plan in plans {
      match plan.sliver(site) {
        none => next.add(plan.windows)
        some(sliver) => if rank < beam_width {
          for window in windows_around(sliver, draft, site) {
            next.add(with_window(copy plan.windows, window))
          }
        }
      }
    }

    plans = next.map(windows => Plan.new(windows, draft, site))
  }
}

fn Plan.new(take windows: List<Rect>, draft: Draft, site: Site) -> Plan {
  displaced = Set.of(windows.flat_map(window => draft.overlapping(window).keys())).keys()
  remains = carve(displaced, windows, site.fit.min_side)
  gained = carve(windows, displaced, 1).flat_map(part => part.points())
  cost = Cost {
    settled: displaced.count(region => site.settled.has(region)),
    displaced: displaced.size,
    slivers: remains.count(part => not is_no_sliver(part, site.parent, site.fit)),
    remains: remains.size,
    waste: gained.count(point => not site.needed.has(point)),
  }

  Plan { windows, displaced, remains, cost }
}

fn Plan.sliver(self, site: Site) -> Rect? {
  @remains.first_where(part => not is_no_sliver(part, site.parent, site.fit))
}

// Windows that would overlap are joined into one.
fn with_window(take windows: List<Rect>, take window: Rect) -> List<Rect> {
  while windows.find_where(other => other.overlaps(window)) is some(at) {
    window = window.joined(windows.remove(at))
  }

  windows + [window]
}

// The ways to widen `piece` to the minimum size that are worth trying. If any way is clear of the
// draft's regions, then one of these is.
fn windows_around(piece: Rect, draft: Draft, site: Site) -> List<Rect> {
  neighbors = draft.overlapping(reach_of(piece, site)).keys()
  rows = spans_along(:left, piece, neighbors, site)
  columns = spans_along(:top, piece, neighbors, site)
  rows.flat_map(down => columns.map(across => {
    Rect { left: across.start, top: down.start, right: across.end, bottom: down.end }
  }))
}

// The cells that a window around `piece` could have.
fn reach_of(piece: Rect, site: Site) -> Rect {
  min_side = site.fit.min_side
  Rect {
    left: (piece.right - min_side).clamp(site.parent.left, piece.left),
    top: (piece.bottom - min_side).clamp(site.parent.top, piece.top),
    right: (piece.left + min_side).clamp(piece.right, site.parent.right),
    bottom: (piece.top + min_side).clamp(piece.bottom, site.parent.bottom),
  }
}

// A window goes as far as it can one way, or else lines up with a neighbor's edge.
fn spans_along(side: Direction, piece: Rect, neighbors: [Rect], site: Site) -> List<Span> {
  (inner, outer) = (piece.span(side), reach_of(piece, site).span(side))
  length = site.fit.min_side.clamp(inner.end - inner.start, outer.end - outer.start)
  edges = neighbors.flat_map(neighbor => [neighbor.span(side).start, neighbor.span(side).end])
  var starts: List<Int> = [outer.end - length]
  for edge in edges + [outer.start] {
    for start in [edge, edge - length] {
      if outer.start <= start <= outer.end - length { starts.push_unique(start) }
    }
  }

  starts.map(start => Span { start, end: start + length })
}
