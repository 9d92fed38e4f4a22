import patchgrid { Border, Grid, NanAnswer }
import random
import /support/cells { cell }
import ./samples { Shape, all_borders, finest, row }

fn step<E>(
  edit grid: Grid<F64>,
  is_limited: Bool,
  rule: fn(Border, F64, F64?) -> F64 fails E,
) -> F64 {
  if is_limited { grid.flow_limited(rule) } else { grid.flow(rule) }
}

// This is 0.0 / 0.0 between two dry cells.
fn contrast(first: F64, second: F64?) -> F64 {
  if second is some(other) { (first - other) / (first + other) } else { 0.0 }
}

test "an answer of NaN between two dry cells fails the step" {
  var grid = row([100.0, 0.0, 0.0, 0.0])
  is_limited = each(false, true)
  expect step(
    edit grid,
    is_limited,
    (_, first, second) => contrast(first, second),
  ) fails NanAnswer { border }
    and (border.first, border.second) == (cell(0, 1, 0), some(cell(0, 2, 0)))
  expect grid == row([100.0, 0.0, 0.0, 0.0])

  left = step(edit grid, is_limited, (_, first, second) => {
    if first == 0.0 and second == 0.0 { 0.0 } else { contrast(first, second) }
  })

  expect left == 0.0 and grid == row([99.0, 1.0, 0.0, 0.0])
}

test "an answer of NaN on an outer border fails the step" {
  var grid = row([8.0, 8.0, 8.0])
  expect step(edit grid, each(false, true), (border, _, _) => {
    if border.first.x == 2 and border.side == :right { F64.nan() } else { 1.0 }
  }) fails NanAnswer { border: named }
    and named == Border { first: cell(0, 2, 0), second: none, side: :right, length: 1 }

  expect grid == row([8.0, 8.0, 8.0])
}

test "a cell that holds NaN doesn't fail the step" {
  var grid = row([F64.nan(), 8.0, 8.0])
  expect grid.flow_limited((_, _, second) => if second is none { 0.0 } else { 1.0 }) == 0.0
  expect finest(grid).values() is [left, middle, right]
    and left.is_nan()
    and (middle, right) == (7.0, 9.0)
}

test "an infinite answer doesn't fail the step" {
  var grid = row([8.0, 8.0])
  expect grid.flow((_, _, second) => if second is none { 0.0 } else { F64.infinity() }) == 0.0
  expect grid == row([-F64.infinity(), F64.infinity()])
}

data Refused {}

test "the first border where the rule fails or answers NaN decides the failure" (
  shape: Shape,
  is_limited: Bool,
  seed: u32,
) {
  var rng = random.new(seed)
  var grid = shape.grid(edit rng).map((_, _) => F64(rng.below(3)))
  (before, borders) = (copy grid, all_borders(grid))
  (nan_from, refused_at) = (rng.below(borders.size), rng.below(borders.size))

  // The answers before those would overflow, if the step were taken.
  var asked = 0
  _ = step(edit grid, is_limited, (border, _, _) => {
    asked += 1
    if border == borders[refused_at] { fail Refused {} }
    if asked > nan_from { F64.nan() } else { F64.max_value() }
  }) catch failure {
    match failure {
      NanAnswer(nan) => expect nan_from < refused_at and nan.border == borders[nan_from]
      Refused(_) => expect refused_at <= nan_from
      else => panic("the step was taken")
    }

    expect asked == min(nan_from, refused_at) + 1 and grid == before
    return
  }

  panic("the step succeeded")
}
