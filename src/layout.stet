// Where one level's patches are, apart from what their cells hold.

import ./carving { carve }
import ./geometry { Point, Ratio, Rect, are_disjoint }

// Smaller buckets have fewer patches to search, but take more memory.
const bucket_side = 8

// Each square of cells has a bucket, with an entry for each patch that touches it. Squares that
// none touch are left out, since a fine level is mostly empty.
pub type Buckets<T> = Map<Point, List<T>>

pub type Layout { pub readonly patches: List<Rect>, buckets: Buckets<Size> }
  claim are_disjoint(@patches)
  claim every _, listed in @buckets {
    every index in listed { index < @patches.size }
  }
  claim every index, patch in @patches { is_listed_all_over(@buckets, patch, index) }

pub fn Layout.new(take patches: List<Rect>) -> Layout {
  proved require are_disjoint(patches)

  claim result.patches == old patches

  var buckets: Buckets<Size> = Map()
  for index, patch in patches { list_patch(edit buckets, patch, index) }
  Layout { patches, buckets }
}

pub fn list_patch<T: Key + Plain>(edit buckets: Buckets<T>, patch: Rect, entry: T) {
  claim is_added_where(
    old buckets,
    buckets,
    entry,
    bucket => patch.coarsened(bucket_side).has(bucket),
  )

  touched = patch.coarsened(bucket_side)

  // A patch that's far too large panics here at once. Without this it would slowly fill the memory.
  buckets.reserve(touched.area())
  for y in touched.top..touched.bottom {
    for x in touched.left..touched.right {
      invariant is_added_where(
        old buckets,
        buckets,
        entry,
        bucket => touched.has(bucket) and (bucket.y, bucket.x) < (y, x),
      )

      buckets.get_or_insert(Point { x, y }, []).push(entry)
    }
  }
}

// The entries of all the patches that overlap these cells, and of some that only come close.
pub fn listed_near<T: Key + Plain>(buckets: Buckets<T>, cells: Rect) -> Set<T> {
  claim every entry: T {
    result.has(entry) == any bucket: Point {
      cells.coarsened(bucket_side).has(bucket) and is_listed(buckets, bucket, entry)
    }
  }

  touched = cells.coarsened(bucket_side).points()
  var entries = Set<T>()
  for at, bucket in touched {
    invariant every entry: T {
      entries.has(entry) == any done in 0..at { is_listed(buckets, touched[done], entry) }
    }

    if buckets.get(bucket) is some(listed) { entries.extend(listed) }
  }

  entries
}

// The same for one cell, without making a set.
pub fn listed_at<T: Key + Plain>(buckets: Buckets<T>, point: Point) -> [T] {
  if buckets.get(point.coarsened(bucket_side)) is some(listed) { listed } else { [] }
}

// The position of the patch that has this cell.
pub fn Layout.find(self, point: Point) -> Size? {
  claim result == @patches.find_where(patch => patch.has(point))

  for index in try @buckets.get(point.coarsened(bucket_side)) {
    if @patches[index].has(point) { return index }
  }

  none
}

pub fn Layout.has(self, point: Point) -> Bool {
  claim result == @covers(point)

  @find(point) is not none
}

// Whether a single patch has all of these cells.
pub fn Layout.has_in_one(self, cells: Rect) -> Bool {
  claim result == any patch in @patches { patch.encloses(cells) }

  @find(Point { x: cells.left, y: cells.top }) is some(index) and @patches[index].encloses(cells)
}

// Whether the patches have all of these cells between them.
pub fn Layout.has_all(self, cells: Rect) -> Bool {
  claim if result { @covers_all(cells) } else { not @has_in_one(cells) }

  @has_in_one(cells) or carve([cells], @overlapping(cells)).is_empty()
}

pub fn Layout.overlapping(self, cells: Rect) -> List<Rect> {
  claim every patch: Rect {
    result.has(patch) == (@patches.has(patch) and patch.overlaps(cells))
  } by {
    corner = Point { x: max(patch.left, cells.left), y: max(patch.top, cells.top) }
    prove if patch.overlaps(cells) { patch.has(corner) and cells.has(corner) }
  }

  listed_near(@buckets, cells).map(index => @patches[index]).filter(patch => patch.overlaps(cells))
}

pub spec fn Layout.covers(self, point: Point) -> Bool {
  any patch in @patches { patch.has(point) }
}

pub spec fn Layout.covers_all(self, cells: Rect) -> Bool {
  every point: Point {
    if cells.has(point) { @covers(point) }
  }
}

pub proof fn Layout.keeps_within(self, bounds: Rect, cells: Rect) {
  require @covers_all(cells) and every patch in @patches { bounds.encloses(patch) }

  claim bounds.encloses(cells)

  prove @covers(Point { x: cells.left, y: cells.top })
  prove @covers(Point { x: cells.right - 1, y: cells.bottom - 1 })
}

pub spec fn Layout.is_aligned(self, ratio: Ratio) -> Bool {
  every patch in @patches { patch.is_aligned(ratio) }
}

// The patches, in cells of the level below.
pub spec fn Layout.coarsened(self, ratio: Ratio) -> [Rect] {
  @patches.map(patch => patch.coarsened(ratio))
}

pub spec fn is_listed_all_over<T: Key + Plain>(buckets: Buckets<T>, patch: Rect, entry: T) -> Bool {
  every point: Point {
    if patch.has(point) { is_listed(buckets, point.coarsened(bucket_side), entry) }
  }
}

spec fn is_listed<T: Key + Plain>(buckets: Buckets<T>, bucket: Point, entry: T) -> Bool {
  buckets.get(bucket) is some(listed) and any other in listed { other == entry }
}

spec fn is_added_where<T: Key + Plain>(
  before: Buckets<T>,
  after: Buckets<T>,
  added: T,
  gains: fn(Point) -> Bool,
) -> Bool {
  every bucket: Point {
    every entry: T {
      is_listed(after, bucket, entry)
        == (is_listed(before, bucket, entry) or (entry == added and gains(bucket)))
    }
  }
}
