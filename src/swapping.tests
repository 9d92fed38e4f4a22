import /support/cells { rect }
import ./boxes { Few, Sketch, drafted }
import ./carving { carve }

fn swap_at_origin(regions: [Rect], pattern: [Rect], budget: Int = 100) -> Swap? {
  var draft = Draft.new()
  for region in regions { draft.add(region) }

  swap_around(Point { x: 0, y: 0 }, draft, Layout.new(copy pattern), 2, budget)
}

test "only the end of a long region is swapped" {
  expect swap_at_origin([rect(1, 0, 99, 3)], [rect(0, 0, 99, 3)])
    == Swap { windows: [rect(0, 0, 2, 3), rect(2, 0, 4, 3)], bites: [rect(1, 0, 4, 3)] }
}

test "a swap goes on until the outlines agree, if its budget allows" {
  (regions, pattern) = ([rect(1, 0, 3, 2), rect(3, 0, 5, 2), rect(5, 0, 8, 2)], [rect(0, 0, 99, 2)])
  expect swap_at_origin(regions, pattern, budget: 4)?.bites == regions.list()
  expect swap_at_origin(regions, pattern, budget: 3) is none
}

test "there's no swap if the pattern lacks a cell that it needs" {
  expect swap_at_origin([rect(1, 0, 99, 3)], [rect(0, 0, 99, 2)]) is none
  expect swap_at_origin([], [rect(1, 0, 99, 2)]) is none
}

// Adding detail ends because of this, with the level below as the pattern.
test "a pattern that has all of a draft's cells always gives a swap, with no sliver" (
  patches: [Sketch<12>; 40],
  regions: [Sketch<12>; 80],
  min_side: Few,
) {
  pattern = drafted(patches, min_side, _ => true).layout()
  draft = drafted(regions, min_side, box => pattern.has_all(box))
  for patch in pattern.patches {
    expect swap_around(patch.point_at(0), draft, pattern, min_side, 400) is some(found)
      and (found.windows + carve(draft.regions.keys(), found.bites, min_side)).all(
        region => min(region.width(), region.height()) >= min_side
      )
  }
}
