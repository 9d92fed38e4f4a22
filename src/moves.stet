// Moves amounts between cells, which are known here only by their positions in a list.

import ./amount { Overflow, add_up }
import ./flowing { Flowing }

// What crosses one border. It's taken from the first cell, and added to the second or else leaves.
pub data Move<T: Flowing> { first: Int, second: Int?, amount: T }

// Returns what the cells hold after all the moves.
pub fn after_moves<T: Flowing>(take amounts: List<T>, moves: [Move<T>]) -> List<T> fails Overflow {
  claim if succeeds { result.size == (old amounts).size }
  claim if succeeds {
    all_units(result) + units_leaving(moves) == all_units(old amounts)
  }

  claim if succeeds {
    every cell, held in old amounts { identical(replayed(held, cell, moves), some(result[cell])) }
  }

  for done, move in moves {
    invariant amounts.size == (old amounts).size
    invariant all_units(amounts) + units_leaving(moves[..done]) == all_units(old amounts)
    invariant every cell, held in old amounts {
      identical(replayed(held, cell, moves[..done]), some(amounts[cell]))
    }

    amounts[move.first] = amounts[move.first].minus(move.amount) else fail Overflow {}
    if move.second is some(second) {
      amounts[second] = amounts[second].plus(move.amount) else fail Overflow {}
    }
  }

  amounts
}

// The net amount that leaves the grid.
pub fn net_outflow<T: Flowing>(moves: [Move<T>]) -> T fails Overflow {
  claim if succeeds { result.units() == units_leaving(moves) }

  add_up(moves.filter(move => move.second is none).map(move => move.amount))
}

// Their cells are all in a list of this size.
pub spec fn stay_among<T: Flowing>(moves: [Move<T>], cells: Int) -> Bool {
  every move in moves {
    0 <= move.first < cells and 0 <= (move.second else move.first) < cells
  }
}

pub spec fn has_outer<T: Flowing>(moves: [Move<T>]) -> Bool {
  any move in moves { move.second is none }
}

// The two differ only in their amounts.
pub spec fn have_same_cells<T: Flowing>(these: [Move<T>], those: [Move<T>]) -> Bool {
  these.size == those.size and every at in 0..these.size {
    these[at].first == those[at].first and these[at].second == those[at].second
  }
}

pub spec fn all_units<T: Flowing>(amounts: [T]) -> Int { amounts.sum(amount => amount.units()) }

spec fn units_leaving<T: Flowing>(moves: [Move<T>]) -> Int {
  moves.sum(move => if move.second is none { move.amount.units() } else { 0 })
}

// What one cell holds after the moves, or none if it overflows.
pub spec fn replayed<T: Flowing>(held: T, cell: Int, moves: [Move<T>]) -> T? {
  decreases moves.size

  last = moves.last() else return held
  last.applied_to(try replayed(held, cell, moves[..moves.size - 1]), cell)
}

pub spec fn Move.applied_to(self, held: T, cell: Int) -> T? {
  rest = if @first == cell { try held.minus(@amount) } else { held }
  if @second is some(second) and second == cell { rest.plus(@amount) } else { rest }
}
