import /support/cells { rect }
import ./cluster { Fit }
import ./geometry { Rect }
import ./layout { Layout }

const bounds = rect(0, 0, 21, 21)

fn regions_after(x: Int, y: Int, before: [Rect], parents: List<Rect> = [bounds]) -> Set<Rect> {
  var draft = Draft.new()
  for region in before { draft.add(region) }

  point = Point { x, y }
  (needed, settled) = (Set.of([point]), Set.of(before))
  below = Layout.new(parents)
  squeeze_in(edit draft, point, Site { below, bounds, fit: Fit {}, needed, settled })
  draft.regions
}

test "a window slides to where there's room" {
  (right, below) = (rect(5, 0, 7, 9), rect(0, 5, 5, 7))
  expect regions_after(4, 4, [right, below]) == Set.of([right, below, rect(3, 3, 5, 5)])
}

test "in a thin gap, a small neighbor grows" {
  expect regions_after(0, 0, [rect(1, 0, 21, 4)]) == Set.of([rect(0, 0, 21, 4)])
}

test "in a thin gap, a large neighbor is divided and doesn't grow" {
  expect regions_after(0, 0, [rect(1, 0, 21, 21)])
    == Set.of([rect(0, 0, 2, 2), rect(2, 0, 21, 2), rect(1, 2, 21, 21)])
}

test "making room leaves no sliver of a thin neighbor" {
  expect regions_after(0, 0, [rect(1, 0, 3, 21)]) == Set.of([rect(0, 0, 3, 2), rect(1, 2, 3, 21)])
}

test "a hole between four long arms costs one cell, and the ends of two arms" {
  arms = [rect(0, 8, 11, 10), rect(11, 0, 13, 11), rect(10, 11, 21, 13), rect(8, 10, 10, 21)]
  after = regions_after(10, 10, arms).keys()
  expect after.sum(region => region.area()) == 4 * 22 + 1
  expect after.map(region => min(region.width(), region.height())).sorted() == [2, 2, 2, 2, 3]
  expect arms.count(arm => after.has(arm)) == 2
}

test "a window stays on one patch of the level below if it can" {
  parents: List<Rect> = [rect(0, 0, 4, 2), rect(4, 0, 8, 2)]
  expect regions_after(3, 0, [rect(0, 0, 3, 2)], parents) == Set.of([rect(0, 0, 4, 2)])
  expect regions_after(0, 0, [rect(1, 0, 3, 2), rect(3, 0, 5, 2)], parents)
    == Set.of([rect(0, 0, 3, 2), rect(3, 0, 5, 2)])
}

test "a neighbor doesn't grow off the level below" {
  parents: List<Rect> = [rect(0, 0, 5, 2), rect(1, 2, 5, 4)]
  expect regions_after(0, 0, [rect(1, 0, 5, 4)], parents)
    .all(region => region.left > 0 or region.bottom <= 2)
}
