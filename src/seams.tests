import /support/cells { rect }
import ./boxes { Few, Sketch, drafted }
import ./cluster { Fit }
import ./geometry { Point }
import ./swapping { swap_around }

type Place = Int where 0 <= it < 16

test "on a rectangle, some seam makes room for any cell, and none leaves a sliver" (
  boxes: [Sketch<16>; 40],
  flag: (Place, Place),
  min_side: Few,
) {
  (bounds, point) = (rect(0, 0, 16, 16), Point { x: flag.0, y: flag.1 })
  draft = drafted(boxes, min_side, box => bounds.encloses(box) and not box.has(point))
  needed = Set<Point>()
  below = Layout.new([bounds])
  site = Site { below, bounds, fit: Fit { min_side }, needed, settled: draft.regions }
  swaps = seams_near(point.cell(), 16, draft, site)
    .filter_map(seam => swap_around(point, draft, seam.pattern(draft, site), min_side, 100))

  expect not swaps.is_empty()
  for found in swaps {
    after = found.windows + carve(draft.regions.keys(), found.bites, min_side)
    cells = after.flat_map(region => region.points())
    expect not after.any(region => site.is_too_thin(region)) and Set.of(cells).size == cells.size
    expect carve(draft.regions.keys() + [point.cell()], after).is_empty()
  }
}
