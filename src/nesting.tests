import /support/cells { rect }
import ./pictures { flags_in }

const loose = Fit { fill_percent: 0, min_side: 1 }

test "a patch is measured in the finer cells" {
  below = Layout.new([rect(0, 0, 4, 2)])
  expect layout_above(below, flags_in(["....", ".##."]), 3, loose).patches == [rect(3, 3, 9, 6)]
}

test "no patch bridges a gap in the level below" {
  below = Layout.new([rect(0, 0, 2, 1), rect(3, 0, 5, 1)])
  expect layout_above(below, flags_in([".#.#."]), 2, loose).patches
    == [rect(2, 0, 4, 2), rect(6, 0, 8, 2)]
}

test "growing to the minimum size doesn't take a patch off the level below" {
  below = Layout.new([rect(2, 0, 6, 1)])
  expect layout_above(below, flags_in(["..#..."]), 2, Fit { min_side: 3 }).patches
    == [rect(4, 0, 10, 2)]
}
