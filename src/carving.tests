import /support/cells { rect }

test "a cut around a hole leaves no thin part if it needn't" {
  expect without(rect(0, 0, 9, 4), rect(8, 0, 10, 2), 2) == [rect(0, 0, 8, 2), rect(0, 2, 9, 4)]
}

test "a cut around a hole goes the short way if neither way leaves a thin part" {
  expect without(rect(0, 0, 9, 4), rect(7, 0, 10, 2), 2) == [rect(0, 0, 7, 4), rect(7, 2, 9, 4)]
}

type Small = Int where 1 <= it <= 6

test "each cell that's in no hole is left in just one part" (
  boxes: List<(Small, Small, Small, Small)>,
  min_side: Small,
) {
  whole = rect(2, 2, 8, 8)
  holes = boxes.map(((x, y, width, height)) => rect(x, y, x + width, y + height))
  left = whole.points().filter(point => not holes.any(hole => hole.has(point)))
  in_parts = carve([whole], holes, min_side).flat_map(part => part.points())
  expect in_parts.sorted_by(point => (point.y, point.x)) == left
}
