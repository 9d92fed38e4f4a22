import /support/cells { rect }
import ./geometry { Rect }

fn patches_for(flags: [Cell]) -> List<List<Rect>> {
  plan_layouts(Frame.new(8, 1, 3, 2), flags, Fit { min_side: 1 }).map(layout => layout.patches)
}

test "a flag on a fine level brings the levels under it" {
  patches = patches_for([Cell { level: 1, x: 5, y: 1 }])
  expect patches == [[rect(0, 0, 8, 1)], [rect(4, 0, 6, 2)], [rect(10, 2, 12, 4)]]
}

test "flagging a cell many times doesn't make its patch any fuller" {
  flags = List.filled_by(20, n => Cell { level: 0, x: 7 * (n % 2), y: 0 })
  expect patches_for(flags)[1] == [rect(0, 0, 2, 2), rect(14, 0, 16, 2)]
}
