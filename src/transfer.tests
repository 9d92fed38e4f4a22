import /support/cells { rect }
import ./geometry { Rect }

fn level_of(patch: Rect, amounts: [Int]) -> Level<Int> {
  Level<Int>.filled_by(Layout.new([patch]), point => amounts[patch.offset_of(point)])
}

test "cells that were there keep their amounts, and new ones share their parent's" {
  coarse = level_of(rect(0, 0, 2, 1), [10, 7])
  previous = level_of(rect(0, 0, 2, 2), [0, 1, 0, 9])
  patch = rect(0, 0, 4, 2)
  expect refine(coarse, Layout.new([patch]), previous, 2)
    == level_of(patch, [0, 1, 2, 2, 0, 9, 2, 1])
}

test "a block's sum has its own cells and no others" {
  fine = level_of(rect(0, 0, 4, 2), [1, 2, 4, 8, 16, 32, 64, 128])
  expect add_up(block_of(fine, Point { x: 1, y: 0 }, 2)) == 4 + 8 + 64 + 128
}

test "a sum that doesn't fit is refused" { expect add_up([Int.max_value(); 4]) fails Overflow {} }
