// A layout that's still being worked out. Its regions are where patches may go, and are counted in
// cells of the level below them.

import ./geometry { Point, Rect, are_apart, is_in_any }
import ./layout { Layout, Buckets, is_listed_all_over, list_patch, listed_at, listed_near }

// A region that's removed stays in `buckets`, so each lookup checks what it finds there.
pub type Draft { pub readonly regions: Set<Rect>, buckets: Buckets<Rect> }
  claim every one in @regions {
    every other in @regions { one == other or not one.overlaps(other) }
  }
  claim every region in @regions { is_listed_all_over(@buckets, region, region) }

pub fn Draft.new() -> Draft { Draft { regions: Set(), buckets: Map() } }

pub fn Draft.add(edit self, region: Rect) {
  proved require every other in @regions { other == region or not other.overlaps(region) }

  claim every other: Rect {
    @regions.has(other) == ((old @regions).has(other) or other == region)
  }

  list_patch(edit @buckets, region, region)
  @regions.add(region)
}

pub fn Draft.replace(edit self, removed: [Rect], added: [Rect]) {
  proved require are_apart(added)
  proved require every region in added {
    every other in @regions { removed.has(other) or not other.overlaps(region) }
  }

  claim every region: Rect {
    @regions.has(region)
      == (added.has(region) or ((old @regions).has(region) and not removed.has(region)))
  }

  claim every point: Point {
    if is_in_any(added, point) or ((old self).covers(point) and not is_in_any(removed, point)) {
      @covers(point)
    }
  }

  for at, region in removed {
    invariant every other: Rect {
      @regions.has(other) == ((old @regions).has(other) and not removed[..at].has(other))
    }

    @regions.swap_remove(region)
  }

  for at, region in added {
    invariant every other: Rect {
      @regions.has(other)
        == (added[..at].has(other) or ((old @regions).has(other) and not removed.has(other)))
    }

    @add(region)
  }
}

pub fn Draft.overlapping(self, cells: Rect) -> Set<Rect> {
  claim every region: Rect {
    result.has(region) == (@regions.has(region) and region.overlaps(cells))
  } by {
    corner = Point { x: max(region.left, cells.left), y: max(region.top, cells.top) }
    prove if region.overlaps(cells) { region.has(corner) and cells.has(corner) }
  }

  listed_near(@buckets, cells).filter(region => region.overlaps(cells) and @regions.has(region))
}

pub fn Draft.has(self, point: Point) -> Bool {
  claim result == @covers(point)

  listed_at(@buckets, point).any(region => region.has(point) and @regions.has(region))
}

pub fn Draft.layout(self) -> Layout {
  claim result.patches == @regions.keys()

  Layout.new(@regions.keys())
}

pub spec fn Draft.covers(self, point: Point) -> Bool {
  any region in @regions { region.has(point) }
}
