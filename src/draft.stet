// A layout that's still being worked out. Its regions are where patches may go, and are counted in
// cells of the level below them.

import ./geometry { Point, Rect }
import ./layout { Layout, Tiles, list_patch, listed_at, listed_near }

// A region that's removed stays in `tiles`, so each lookup checks what it finds there.
pub type Draft { pub readonly regions: Set<Rect>, tiles: Tiles<Rect> }

pub fn Draft.new() -> Draft { Draft { regions: Set(), tiles: Map() } }

pub fn Draft.add(edit self, region: Rect) {
  list_patch(edit @tiles, region, region)
  @regions.add(region)
}

pub fn Draft.remove(edit self, region: Rect) { @regions.swap_remove(region) }

pub fn Draft.overlapping(self, cells: Rect) -> Set<Rect> {
  listed_near(@tiles, cells).filter(region => region.overlaps(cells) and @regions.has(region))
}

pub fn Draft.has(self, point: Point) -> Bool {
  listed_at(@tiles, point).any(region => region.has(point) and @regions.has(region))
}

pub fn Draft.layout(self) -> Layout { Layout.new(@regions.keys()) }
