// Cuts a step's moves down, so that no cell gives more than it held.

import ./amount { Flowing }
import ./moves { Move }

// Only the built-in amounts meet this, since no other package can name it.
pub trait Limited: Flowing { limit(edit moves: [Move<Self>], held: [Self]) uses nothing }

pub Int is Limited {
  fn limit(edit moves: [Move<Int>], held: [Int]) { limit_ints(edit moves, held) }
}

// An i128 holds any sum of outflows, and the product of any two Ints.
fn limit_ints(edit moves: [Move<Int>], held: [Int]) {
  var asked = List.filled(held.size, i128(0))
  for move in moves {
    if giver_of(move, 0) is some(giver) { asked[giver] += i128(move.amount).abs() }
  }

  for edit move in moves {
    if giver_of(move, 0) is some(giver) {
      move.amount = int_portion(move.amount, held[giver], asked[giver])
    }
  }
}

// Division rounds toward 0, so it rounds the size down whichever way the amount flows.
fn int_portion(amount: Int, held: Int, asked: i128) -> Int {
  if held <= 0 { return 0 }
  if asked <= held { amount } else { Int(i128(amount) * held / asked) }
}

// The cell that a move takes from. It's none if nothing moves, or if it comes from outside.
fn giver_of<T: Flowing + Ordered>(move: Move<T>, zero: T) -> Int? {
  if move.amount > zero { move.first } else if move.amount < zero { move.second } else { none }
}
