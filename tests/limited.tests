import patchgrid { Border, Cell, Grid, Overflow }
import random
import /support/cells { cell }
import ./samples { Shape, all_borders, finest, pair_refined_at, row, walled }

test "what a cell receives can't be passed on in the same limited step" {
  var grid = row([8, 0, 0])
  expect grid.flow_limited((border, _, _) => walled(border, 10)) == 0
  expect grid == row([0, 8, 0])
}

// Asks the middle cell of a row of three for these outflows, and for nothing else.
fn from_middle(border: Border, to_left: Int, to_right: Int, to_top: Int) -> Int {
  match (border.first.x, border.side) {
    (0, :right) => -to_left
    (1, :right) => to_right
    (1, :top) => to_top
    else => 0
  }
}

test "outflows are cut in proportion, and the remainder stays" {
  var grid = row([0, 10, 0])
  expect grid.flow_limited((border, _, _) => from_middle(border, 7, 5, 3)) == 2
  expect grid == row([4, 1, 3])
}

test "a limited step cuts outflows exactly, though their products don't fit" {
  scale = 10.pow(17)
  var grid = row([0, 10 * scale, 0])
  expect grid.flow_limited((border, _, _) => from_middle(border, 7, 5, 3) * scale) == 2 * scale
  expect grid == row([466666666666666666, 1, 333333333333333333])
}

test "a limited step works though the sum of a cell's outflows, or the size of one, doesn't fit" {
  var grid = row([0, Int.max_value()])
  left = grid.flow_limited((border, _, second) => {
    if second is not none { return Int.min_value() }
    if border.side == :right { Int.max_value() } else { 0 }
  })

  expect left == (1 << 62) - 1 and grid == row([(1 << 62) - 1, 1])
}

test "a cell with nothing gives nothing, and what comes from outside isn't cut" {
  held = each(0, -5, Int.min_value())
  var grid = row([held])
  expect grid.flow_limited((border, _, _) => if border.side == :left { -20 } else { 3 }) == -20
  expect grid == row([held + 20])
}

data Tired {}

test "a limited step that fails changes nothing" {
  var grid = pair_refined_at(cell(0, 1, 0), Int.max_value())
  before = grid
  expect grid.flow_limited((border, _, _) => Int(border.second == cell(1, 2, 0))) fails Overflow {}
  expect grid.flow_limited((border, _, _) => {
    if border.side == :bottom { fail Tired {} }
    1
  }) fails Tired {}

  expect grid == before
}

// The model takes each cell in turn, and hands out its outflows. The key none is the outside.
fn model_step(grid: Grid<Int>, answers: Map<Border, Int>) -> Map<Cell?, Int> {
  var after = Map<Cell?, Int>()
  after[none] = 0
  for own, held in finest(grid) { after[own] = held }

  for own, held in finest(grid) {
    flows = grid.borders_of(own).map(border => if border.first == own {
      (border.second, answers[border])
    } else {
      (some(border.first), -answers[border])
    })

    asked = flows.sum(((_, amount)) => max(amount, 0))
    for (other, amount) in flows {
      if amount < 0 and other is not none { continue }

      given = if amount <= 0 or asked <= held {
        amount
      } else {
        amount.mul_div(max(held, 0), asked, :floor) else panic("a part of an Int fits")
      }

      after[own] -= given
      after[other] += given
    }
  }

  after
}

type Bits = Int where 1 <= it <= 48

test "a limited step agrees with the model, and takes no cell below zero" (
  shape: Shape,
  held_bits: Bits,
  asked_bits: Bits,
  seed: u32,
) {
  var rng = random.new(seed)
  var grid = shape.grid(edit rng).map((_, _) => rng.below(4 << held_bits) - (1 << held_bits))
  answers =
    Map.of(all_borders(grid), border => (border, rng.below(2 << asked_bits) - (1 << asked_bits)))
  before = grid
  expected = model_step(grid, answers)

  left = grid.flow_limited((border, _, _) => answers[border])
  expect left == expected[none] and before.total() == grid.total() + left
  for own, held in finest(before) {
    expect grid.get(own) is some(amount) and amount == expected[own] and amount >= min(held, 0)
  }
}
