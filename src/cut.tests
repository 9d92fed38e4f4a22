import /support/cells { rect }
import ./pictures { flags_in, frame_of }

fn halves_of(picture: [Str], min_side: Int = 1) -> (Rect, Rect)? {
  cut_in_two(frame_of(picture), flags_in(picture), min_side)
}

test "a cut goes through the gap that's nearest the middle" {
  expect halves_of(["#.#.######"]) == (rect(0, 0, 4, 1), rect(4, 0, 10, 1))
}

test "a gap across the short side beats a cut of the long side" {
  expect halves_of(["########", "........", "########", "########"])
    == (rect(0, 0, 8, 2), rect(0, 2, 8, 4))
}

test "with no gap, a cut follows the sharpest edge" {
  expect halves_of(["##......", "##......", "########"]) == (rect(0, 0, 2, 3), rect(2, 0, 8, 3))
}

test "with no gap or edge, the longer side is halved" {
  expect halves_of(["#.", ".#", "#.", ".#"]) == (rect(0, 0, 2, 2), rect(0, 2, 2, 4))
}

test "no cut leaves a half below the minimum size" {
  expect halves_of(["#.####"], min_side: 3) == (rect(0, 0, 3, 1), rect(3, 0, 6, 1))
  expect halves_of(["#...#"], min_side: 3) is none
}
