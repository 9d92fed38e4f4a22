import /support/cells { rect }
import ./pictures { flags_in, frame_of }

fn patches_for(picture: [Str], fill_percent: Percent, min_side: Side = 1) -> List<Rect> {
  cover(frame_of(picture), flags_in(picture), Fit { fill_percent, min_side })
}

test "no flags need no patches" { expect patches_for(["..", ".."], 0).is_empty() }

test "clusters that are far apart get a patch each" {
  picture = ["##......", "##......", ".....###"]
  expect patches_for(picture, 70) == [rect(0, 0, 2, 2), rect(5, 2, 8, 3)]
}

test "a patch that exactly meets the target stays whole" {
  expect patches_for(["##.#"], 75) == [rect(0, 0, 4, 1)]
  expect patches_for(["##.#"], 76) == [rect(0, 0, 2, 1), rect(3, 0, 4, 1)]
}

test "a half that meets the target isn't cut again" {
  expect patches_for(["##.#....#.##"], 75) == [rect(0, 0, 4, 1), rect(8, 0, 12, 1)]
}

test "a patch that's too small to cut may miss the target" {
  expect patches_for(["#..", "...", "..#"], 100, min_side: 2) == [rect(0, 0, 3, 3)]
}

test "a small patch grows to the minimum size, but stays in its region" {
  expect patches_for(["...#..."], 100, min_side: 3) == [rect(2, 0, 5, 1)]
  expect patches_for(["......#"], 100, min_side: 3) == [rect(4, 0, 7, 1)]
}

type Small = Int where 0 <= it < 12

test "a target of 100% covers each flag once, and nothing else" (places: List<(Small, Small)>) {
  flags = Set.of(places.map(((x, y)) => Point { x, y })).keys()
  patches = cover(rect(0, 0, 12, 12), flags, Fit { fill_percent: 100, min_side: 1 })
  expect flags.all(flag => patches.count(patch => patch.has(flag)) == 1)
  expect patches.sum(patch => patch.area()) == flags.size
}
