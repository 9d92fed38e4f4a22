// Where one level's patches are, apart from what their cells hold.

import ./geometry { Point, Ratio, Rect, are_disjoint }

// Smaller tiles have fewer patches to search, but take more memory.
const tile_side = 8

// The positions of the patches that touch each square of cells. Squares that none touch are left
// out, since a fine level is mostly empty.
type Tiles = Map<Point, List<Size>>

pub type Layout { pub readonly patches: List<Rect>, tiles: Tiles }
  claim are_disjoint(@patches)
  claim every _, listed in @tiles {
    every index in listed { index < @patches.size }
  }
  claim every index, patch in @patches {
    every point: Point {
      if patch.has(point) { is_listed(@tiles, point.coarsened(tile_side), index) }
    }
  }

pub fn Layout.new(take patches: List<Rect>) -> Layout {
  proved require are_disjoint(patches)

  claim result.patches == old patches

  var tiles: Tiles = Map()
  for index, patch in patches { list_patch(edit tiles, patch.coarsened(tile_side), index) }
  Layout { patches, tiles }
}

fn list_patch(edit tiles: Tiles, touched: Rect, index: Size) {
  claim is_added_where(old tiles, tiles, index, tile => touched.has(tile))

  // A patch that's far too large panics here at once. Without this it would slowly fill the memory.
  tiles.reserve(touched.area())
  for y in touched.top..touched.bottom {
    for x in touched.left..touched.right {
      invariant is_added_where(
        old tiles,
        tiles,
        index,
        tile => touched.has(tile) and (tile.y, tile.x) < (y, x),
      )

      tiles.get_or_insert(Point { x, y }, []).push(index)
    }
  }
}

// The position of the patch that has this cell.
pub fn Layout.find(self, point: Point) -> Size? {
  claim result == @patches.find_where(patch => patch.has(point))

  for index in try @tiles.get(point.coarsened(tile_side)) {
    if @patches[index].has(point) { return index }
  }

  none
}

pub fn Layout.has(self, point: Point) -> Bool {
  claim result == @covers(point)

  @find(point) is not none
}

pub spec fn Layout.covers(self, point: Point) -> Bool {
  any patch in @patches { patch.has(point) }
}

pub spec fn Layout.is_aligned(self, ratio: Ratio) -> Bool {
  every patch in @patches { patch.is_aligned(ratio) }
}

// The patches, in cells of the level below.
pub spec fn Layout.coarsened(self, ratio: Ratio) -> [Rect] {
  @patches.map(patch => patch.coarsened(ratio))
}

spec fn is_listed(tiles: Tiles, tile: Point, index: Int) -> Bool {
  tiles.get(tile) is some(listed) and any other in listed { other == index }
}

spec fn is_added_where(before: Tiles, after: Tiles, added: Int, gains: fn(Point) -> Bool) -> Bool {
  every tile: Point {
    every index: Size {
      is_listed(after, tile, index)
        == (is_listed(before, tile, index) or (index == added and gains(tile)))
    }
  }
}
