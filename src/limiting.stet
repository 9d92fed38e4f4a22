// Cuts a step's moves down, so that no cell gives more than it held.

import ./flowing { Flowing }
import ./moves { Move, have_same_cells, replayed }

// Only the built-in amounts meet this, since no other package can name it.
pub trait Limited: Flowing {
  limit(edit moves: [Move<Self>], held: [Self]) uses nothing
    claim have_same_cells(moves, old moves)
    claim every cell, amount in held {
      if replayed(amount, cell, moves) is some(after) { not after.is_overdrawn(amount) }
    }

  // It's below zero, and below what the cell held before.
  spec is_overdrawn(self, held: Self) -> Bool
}

pub Int is Limited {
  fn limit(edit moves: [Move<Int>], held: [Int]) { limit_ints(edit moves, held) }

  spec fn is_overdrawn(self, held: Int) -> Bool { self < 0 and self < held }
}

pub F64 is Limited {
  fn limit(edit moves: [Move<F64>], held: [F64]) { limit_floats(edit moves, held) }

  spec fn is_overdrawn(self, held: F64) -> Bool { self < 0.0 and self < held }
}

// An i128 holds any sum of outflows, and the product of any two Ints.
fn limit_ints(edit moves: [Move<Int>], held: [Int]) {
  claim have_same_cells(moves, old moves)

  // No cell gives more than it held, whatever it receives.
  claim every cell, amount in held { given_by(cell, moves) <= max(amount, 0) } by {
    portions_fit(old moves, moves, cell, amount)
  }

  claim every cell, amount in held {
    if replayed(amount, cell, moves) is some(after) { not after.is_overdrawn(amount) }
  } by {
    portions_fit(old moves, moves, cell, amount)
    loses_only_what_it_gives(amount, cell, moves)
  }

  var asked = List.filled(held.size, i128(0))
  for done, move in moves {
    invariant every cell, sum in asked { sum == given_by(cell, moves[..done]) }
    invariant every sum in asked { 0 <= sum <= done * (1 << 63) }

    if giver_of(move, 0) is some(giver) { asked[giver] += i128(move.amount).abs() }
  }

  for done, edit move in moves {
    invariant every at in done..moves.size { moves[at] == (old moves)[at] }
    invariant every at in 0..done {
      every cell in 0..held.size {
        is_cut_enough(
          outflow_from(cell, moves[at]),
          outflow_from(cell, (old moves)[at]),
          held[cell],
          asked[cell],
        )
      }
    }

    if giver_of(move, 0) is some(giver) {
      move.amount = int_portion(move.amount, held[giver], asked[giver])
    }
  }
}

// Division rounds toward 0, so it rounds the size down whichever way the amount flows.
fn int_portion(amount: Int, held: Int, asked: i128) -> Int {
  claim is_cut_enough(max(result, 0), max(amount, 0), held, asked)
  claim is_cut_enough(max(-result, 0), max(-amount, 0), held, asked)

  if held <= 0 { return 0 }
  if asked <= held { amount } else { Int(i128(amount) * held / asked) }
}

// Rounded portions may add up to more than a cell held, so none may be more than it has left.
fn limit_floats(edit moves: [Move<F64>], held: [F64]) {
  claim have_same_cells(moves, old moves)
  claim every cell, amount in held {
    if replayed(amount, cell, moves) is some(after) { not after.is_overdrawn(amount) }
  }

  var asked = List.filled(held.size, Demand {})
  for move in moves {
    if giver_of(move, 0.0) is some(giver) { asked[giver].add(outflow_of(move)) }
  }

  var spare = copy held
  for done in 0..moves.size {
    invariant every cell, amount in held {
      (spare[cell] >= 0.0 or identical(spare[cell], amount))
        and is_at_least(replayed(amount, cell, moves[..done]), spare[cell])
    }

    cut_float(edit moves[done], edit spare, held, asked)
  }
}

fn cut_float(edit move: Move<F64>, edit spare: [F64], held: [F64], asked: [Demand]) {
  claim every cell, amount in spare { amount >= 0.0 or identical(amount, (old spare)[cell]) }

  // If a cell holds at least what it has to spare, it still will after this move.
  claim every cell in 0..spare.size {
    every amount: F64 {
      if is_at_least(amount, (old spare)[cell]) {
        is_at_least(move.applied_to(amount, cell), spare[cell])
      }
    }
  }

  giver = giver_of(move, 0.0) else return
  taken = withdraw(edit spare[giver], float_portion(outflow_of(move), held[giver], asked[giver]))
  move.amount = if move.amount > 0.0 { taken } else { -taken }
}

// An infinite outflow counts as the largest float, since its portion would otherwise be NaN.
fn outflow_of(move: Move<F64>) -> F64 { min(move.amount.abs(), F64.max_value()) }

// The exponents are kept apart, so that the product can't overflow or vanish.
fn float_portion(outflow: F64, held: F64, asked: Demand) -> F64 {
  if asked.sum <= held { return outflow }

  // A cell's only outflow takes exactly what it held.
  if asked.sum == outflow { return held }

  (part, part_exponent) = outflow.frexp()
  (supply, supply_exponent) = held.frexp()
  (whole, whole_exponent) = asked.frexp()
  (part * supply / whole).ldexp(part_exponent + supply_exponent - whole_exponent)
}

// Takes as much as is wanted, or else all that there is. What's left is rounded down, so the exact
// sum of all that's taken is never more than there was at first.
fn withdraw(edit spare: F64, wanted: F64) -> F64 {
  // An infinite cell's portions are its outflows, which are finite.
  require min(wanted, spare) != F64.infinity()

  claim result >= 0.0 and (spare >= 0.0 or identical(spare, old spare))
  claim every amount: F64 {
    if is_at_least(amount, old spare) {
      is_at_least(amount - result, spare)
        and is_at_least(amount + -result, spare)
        and is_at_least(amount, spare)
    }
  } by {
    prove identical(amount + -result, amount - result)
  }

  if not (spare > 0.0 and wanted > 0.0) { return 0.0 }

  taken = min(wanted, spare)
  rest = spare - taken
  is_rounded_up = spare - rest < taken
  spare = if is_rounded_up { rest.nextafter(0.0) } else { rest }
  taken
}

// No list has 2^64 items, so floats that are scaled down by this many bits have a finite sum.
const headroom_bits = 64

// The sum of a cell's outflows. If that's too large for a float, the scaled sum stands in for it.
data Demand { sum: F64 = 0.0, scaled_sum: F64 = 0.0 }

fn Demand.add(edit self, outflow: F64) {
  @sum += outflow
  @scaled_sum += outflow.ldexp(-headroom_bits)
}

fn Demand.frexp(self) -> (F64, Int) {
  if @sum.is_finite() { return @sum.frexp() }

  (fraction, exponent) = @scaled_sum.frexp()
  (fraction, exponent + headroom_bits)
}

// The cell that a move takes from. It's none if nothing moves, or if it comes from outside.
fn giver_of<T: Flowing + Ordered>(move: Move<T>, zero: T) -> Int? {
  if move.amount > zero { move.first } else if move.amount < zero { move.second } else { none }
}

// An overflow or a NaN isn't below anything.
spec fn is_at_least(amount: F64?, floor: F64) -> Bool {
  not (amount is some(known) and known < floor)
}

spec fn outflow_from(cell: Int, move: Move<Int>) -> Int {
  (if move.first == cell { max(move.amount, 0) } else { 0 })
    + (if move.second is some(second) and second == cell { max(-move.amount, 0) } else { 0 })
}

spec fn given_by(cell: Int, moves: [Move<Int>]) -> Int {
  moves.sum(move => outflow_from(cell, move))
}

// A portion is no more than its outflow, nor than outflow * held / asked.
spec fn is_cut_enough(portion: Int, outflow: Int, held: Int, asked: Int) -> Bool {
  portion <= outflow and portion * asked <= outflow * max(held, 0)
}

proof fn portions_fit(asks: [Move<Int>], cuts: [Move<Int>], cell: Int, held: Int) {
  spec asked = given_by(cell, asks)

  require cuts.size == asks.size
  require every at, cut in cuts {
    is_cut_enough(outflow_from(cell, cut), outflow_from(cell, asks[at]), held, asked)
  }

  claim given_by(cell, cuts) <= max(held, 0)

  prove every done in 0..=asks.size {
    is_cut_enough(given_by(cell, cuts[..done]), given_by(cell, asks[..done]), held, asked)
  }
}

proof fn loses_only_what_it_gives(held: Int, cell: Int, moves: [Move<Int>]) {
  require Int.min_value() <= held <= Int.max_value()
  decreases moves.size

  claim if replayed(held, cell, moves) is some(after) { after >= held - given_by(cell, moves) }

  if moves.size > 0 {
    loses_only_what_it_gives(held, cell, moves[..moves.size - 1])
  }
}
