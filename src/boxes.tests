// Lets a test turn generated boxes into a draft.
import /support/cells { rect }
import ./draft { Draft }
import ./geometry { Rect }

pub type Few = Int where 1 <= it <= 4

// A box that starts within a square of this side, and is a little over the minimum size at most.
pub data Sketch<side> {
  x: Int where 0 <= it < side,
  y: Int where 0 <= it < side,
  wider: Few,
  taller: Few,
}

// Keeps each box that passes the test, unless an earlier one is in its way.
pub fn drafted<side>(
  sketches: [Sketch<side>],
  min_side: Int,
  is_allowed: fn(Rect) -> Bool,
) -> Draft {
  var draft = Draft.new()
  for sketch in sketches {
    Sketch { x, y, wider, taller } = sketch
    box = rect(x, y, x + min_side + wider - 1, y + min_side + taller - 1)
    if is_allowed(box) and draft.overlapping(box).is_empty() { draft.add(box) }
  }

  draft
}
