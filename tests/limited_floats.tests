import math
import patchgrid { NanAnswer, Overflow }
import random
import ./samples { Shape, all_borders, finest, row }

// Asks the middle cell of a row of three for these outflows, and for nothing else.
fn drain_middle(held: F64, to_left: F64, to_right: F64) -> List<F64> {
  var grid = row([0.0, held, 0.0])
  left = grid.flow_limited((border, _, _) => match (border.first.x, border.side) {
    (0, :right) => -to_left
    (1, :right) => to_right
    else => 0.0
  })

  expect left == 0.0
  finest(grid).values()
}

expect drain_middle(1.0, 3.0, 1.0) == [0.75, 0.0, 0.25]
expect drain_middle(5.0, 3.0, 1.0) == [3.0, 1.0, 1.0]
expect drain_middle(0.0, 3.0, 1.0) == [0.0, 0.0, 0.0]
expect drain_middle(-1.0, 3.0, 1.0) == [0.0, -1.0, 0.0]
expect drain_middle(0.7, 3.0, 0.0) == [0.7, 0.0, 0.0]
expect drain_middle(1.0, F64.max_value(), F64.max_value()) == [0.5, 0.0, 0.5]
expect drain_middle(1.0, F64.infinity(), F64.infinity()) == [0.5, 0.0, 0.5]
expect drain_middle(F64.infinity(), 3.0, 1.0) == [3.0, F64.infinity(), 1.0]

test "outflows of floats are cut the same though their products or sum would overflow or vanish" {
  (held_exponent, asked_exponent) = each((1000, 1022), (1000, 1000), (-1000, -1000), (-1070, 1022))
  (held, unit) = (1.0.ldexp(held_exponent), 1.0.ldexp(asked_exponent))
  expect drain_middle(held, 3.0 * unit, unit) == [0.75 * held, 0.0, 0.25 * held]
}

test "a cell of NaN gives nothing" {
  expect drain_middle(F64.nan(), 3.0, 1.0).count(amount => amount == 0.0) == 2
}

test "no mix of odd floats panics, or takes a cell below zero" {
  odd = [0.0, 5e-324, 1.0, F64.max_value(), F64.infinity(), F64.nan()].flat_map(x => [x, -x].list())
  for held in odd {
    for inner in odd {
      for outer in odd {
        var grid = row([held, held])
        _ = grid.flow_limited((_, _, second) => if second is none {
          outer
        } else {
          inner
        }) catch failure {
          expect (failure is NanAnswer(_)) == (inner.is_nan() or outer.is_nan())
          0.0
        }

        expect held < 0.0 or not finest(grid).any((_, amount) => amount < 0.0)
      }
    }
  }
}

test "rounding never has a cell give more than it held" {
  for held in 1..=20 {
    for to_left in 1..=20 {
      for to_right in 1..=20 {
        after = drain_middle(F64(held) / 10.0, F64(to_left) / 10.0, F64(to_right) / 10.0)
        expect after[1] >= 0.0 and math.exact_sum([after[0], after[2], -F64(held) / 10.0]) <= 0.0
      }
    }
  }
}

test "a cell that can't hold what it receives is an overflow" {
  var grid = row([F64.max_value(), F64.max_value()])
  expect grid.flow_limited((_, _, second) => second else 0.0) fails Overflow {}
  expect grid == row([F64.max_value(), F64.max_value()])
}

// The scale runs from the smallest floats to nearly the largest.
type Exponent = Int where -1074 <= it <= 960

// Whole numbers of 44 bits lose under 1 at each border, and floats lose less than that.
test "floats agree with whole numbers at any scale, and never go below zero" (
  shape: Shape,
  exponent: Exponent,
  seed: u32,
) {
  var rng = random.new(seed)
  var ints = shape.grid(edit rng).map((_, _) => rng.below(4 << 42) - (1 << 42))
  answers = Map.of(all_borders(ints), border => (border, rng.below(2 << 43) - (1 << 43)))
  var floats = ints.map((_, amount) => F64(amount).ldexp(exponent))
  before = finest(floats)

  ints_left = ints.flow_limited((border, _, _) => answers[border])
  left = floats.flow_limited((border, _, _) => F64(answers[border]).ldexp(exponent))
  expect (left.ldexp(-exponent) - F64(ints_left)).abs() <= F64(answers.size)

  expected = finest(ints)
  for own, amount in finest(floats) {
    expect (amount.ldexp(-exponent) - F64(expected[own])).abs() <= F64(ints.borders_of(own).size)
    expect amount >= min(before[own], 0.0)
  }
}
