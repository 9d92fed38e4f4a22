// Where a window of the minimum size could go, around some cells that need one.

import ./draft { Draft }
import ./geometry { Direction, Edge, Rect, Span, are_apart, rects_of }
import ./room { offer_room, slid_to_a_corner }
import ./site { Site }

// The ways to give `piece` a window, along with these.
pub fn widenings(windows: [Rect], piece: Rect, draft: Draft, site: Site) -> List<List<Rect>> {
  proved require site.bounds.encloses(piece) and are_apart(windows)

  claim every choice in result {
    are_apart(choice) and any window in choice { window.encloses(piece) }
  }

  claim every choice in result {
    every before in windows {
      any after in choice { after.encloses(before) }
    }
  }

  claim if windows.is_empty() and site.has_room_for(piece, draft.regions) {
    offer_room(result, piece, draft, site)
  }

  var choices = List<List<Rect>>()
  for window in windows_around(piece, draft, site) {
    choices.push(with_window(copy windows, window))
  }

  choices
}

// Windows that would overlap are joined into one.
fn with_window(take windows: List<Rect>, take window: Rect) -> List<Rect> {
  proved require are_apart(windows)

  claim are_apart(result) and any after in result { after.encloses(old window) }
  claim every before in old windows {
    any after in result { after.encloses(before) }
  }

  claim if (old windows).is_empty() { result == [old window] }

  while windows.find_where(other => other.overlaps(window)) is some(at) {
    window = window.joined(windows.remove(at))
  }

  windows + [window]
}

// The ways to widen `piece` to the minimum size that are worth trying. If any way is on one patch
// of the level below, and is clear of the draft's regions, then one of these is.
fn windows_around(piece: Rect, draft: Draft, site: Site) -> List<Rect> {
  proved require site.bounds.encloses(piece)

  claim result.size > 0
    and every window in result { window.encloses(piece) and site.bounds.encloses(window) }

  claim every room: Rect {
    if site.is_room_for(piece, room, draft.regions) {
      any window in result { site.is_room_for(piece, window, draft.regions) }
    }
  } by {
    prove result.has(slid_to_a_corner(room, piece, draft, site))
  }

  reach = site.reach_of(piece)
  neighbors = draft.overlapping(reach).keys() + site.below.overlapping(reach)
  rows = spans_along(:left, piece, neighbors, site)
  columns = spans_along(:top, piece, neighbors, site)
  prove every region in draft.regions {
    if region.overlaps(reach) { neighbors.has(region) }
  }

  prove every parent in site.below.patches {
    if parent.overlaps(reach) { neighbors.has(parent) }
  }

  rects_of(rows, columns)
}

// A window goes as far as it can one way, or else lines up with a neighbor's edge.
fn spans_along(side: Direction, piece: Rect, neighbors: [Rect], site: Site) -> List<Span> {
  spec room = site.bounds.span(side)
  spec reach = site.reach_of(piece).span(side)

  proved require site.bounds.encloses(piece)

  claim result.size > 0 and every span in result {
    room.start <= span.start <= piece.span(side).start
      and piece.span(side).end <= span.end <= room.end
      and span.end - span.start >= min(site.fit.min_side, room.end - room.start)
  }

  claim every span: Span {
    if span.end - span.start == site.fit.min_side
        and reach.start <= span.start <= piece.span(side).start
        and piece.span(side).end <= span.end <= reach.end
        and (span.start == reach.start or any neighbor in neighbors {
          span.start == neighbor.span(side).start or span.start == neighbor.span(side).end
        }) {
      result.has(span)
    }
  }

  (inner, outer) = (piece.span(side), site.reach_of(piece).span(side))
  length = site.fit.min_side.clamp(inner.end - inner.start, outer.end - outer.start)
  edges = neighbors.flat_map(neighbor => [neighbor.span(side).start, neighbor.span(side).end])
  spans_within(outer, length, edges + [outer.start])
}

// The last span of this length, and any that start or end on one of the edges.
fn spans_within(outer: Span, length: Int, edges: [Edge]) -> List<Span> {
  require 0 < length <= outer.end - outer.start

  claim result.size > 0 and every span in result {
    outer.start <= span.start and span.start + length == span.end and span.end <= outer.end
  }

  claim every edge in edges {
    if outer.start <= edge <= outer.end - length {
      any span in result { span.start == edge }
    }
  }

  var spans: List<Span> = [Span { start: outer.end - length, end: outer.end }]
  for edge in edges {
    if outer.start <= edge <= outer.end - length {
      spans.push_unique(Span { start: edge, end: edge + length })
    }

    if outer.start + length <= edge <= outer.end {
      spans.push_unique(Span { start: edge - length, end: edge })
    }
  }

  spans
}
