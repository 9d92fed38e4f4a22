// Cuts a step's moves down, so that no cell gives more than it held.

import ./amount { Flowing }
import ./moves { Move }

// Only the built-in amounts meet this, since no other package can name it.
pub trait Limited: Flowing { limit(edit moves: [Move<Self>], held: [Self]) uses nothing }

pub Int is Limited {
  fn limit(edit moves: [Move<Int>], held: [Int]) { limit_ints(edit moves, held) }
}

pub F64 is Limited {
  fn limit(edit moves: [Move<F64>], held: [F64]) { limit_floats(edit moves, held) }
}

// An i128 holds any sum of outflows, and the product of any two Ints.
fn limit_ints(edit moves: [Move<Int>], held: [Int]) {
  var asked = List.filled(held.size, i128(0))
  for move in moves {
    if giver_of(move, 0) is some(giver) { asked[giver] += i128(move.amount).abs() }
  }

  for edit move in moves {
    if giver_of(move, 0) is some(giver) {
      move.amount = int_portion(move.amount, held[giver], asked[giver])
    }
  }
}

// Division rounds toward 0, so it rounds the size down whichever way the amount flows.
fn int_portion(amount: Int, held: Int, asked: i128) -> Int {
  if held <= 0 { return 0 }
  if asked <= held { amount } else { Int(i128(amount) * held / asked) }
}

// Rounded portions may add up to more than a cell held, so none may be more than it has left.
fn limit_floats(edit moves: [Move<F64>], held: [F64]) {
  var asked = List.filled(held.size, Demand {})
  for move in moves {
    if giver_of(move, 0.0) is some(giver) { asked[giver].add(outflow_of(move)) }
  }

  var spare = copy held
  for edit move in moves {
    giver = giver_of(move, 0.0) else continue
    portion = float_portion(outflow_of(move), held[giver], asked[giver])
    move.amount = withdraw(edit spare[giver], portion).copysign(move.amount)
  }
}

// An infinite outflow counts as the largest float, since its portion would otherwise be NaN.
fn outflow_of(move: Move<F64>) -> F64 { min(move.amount.abs(), F64.max_value()) }

// The exponents are kept apart, so that the product can't overflow or vanish.
fn float_portion(outflow: F64, held: F64, asked: Demand) -> F64 {
  if asked.sum <= held { return outflow }

  // A cell's only outflow takes exactly what it held.
  if asked.sum == outflow { return held }

  (part, part_exponent) = outflow.frexp()
  (supply, supply_exponent) = held.frexp()
  (whole, whole_exponent) = asked.frexp()
  (part * supply / whole).ldexp(part_exponent + supply_exponent - whole_exponent)
}

// Takes as much as is wanted, or else all that there is. What's left is rounded down, so the exact
// sum of all that's taken is never more than there was at first.
fn withdraw(edit spare: F64, wanted: F64) -> F64 {
  if not (spare > 0.0 and wanted > 0.0) { return 0.0 }

  taken = min(wanted, spare)
  rest = spare - taken
  is_rounded_up = spare - rest < taken
  spare = if is_rounded_up { rest.nextafter(0.0) } else { rest }
  taken
}

// No list has 2^64 items, so floats that are scaled down by this many bits have a finite sum.
const headroom_bits = 64

// The sum of a cell's outflows. If that's too large for a float, the scaled sum stands in for it.
data Demand { sum: F64 = 0.0, scaled_sum: F64 = 0.0 }

fn Demand.add(edit self, outflow: F64) {
  @sum += outflow
  @scaled_sum += outflow.ldexp(-headroom_bits)
}

fn Demand.frexp(self) -> (F64, Int) {
  if @sum.is_finite() { return @sum.frexp() }

  (fraction, exponent) = @scaled_sum.frexp()
  (fraction, exponent + headroom_bits)
}

// The cell that a move takes from. It's none if nothing moves, or if it comes from outside.
fn giver_of<T: Flowing + Ordered>(move: Move<T>, zero: T) -> Int? {
  if move.amount > zero { move.first } else if move.amount < zero { move.second } else { none }
}
