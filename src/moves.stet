// Moves amounts between cells, which are known here only by their positions in a list.

import ./amount { Flowing, Overflow, add_up }

// What crosses one border. It's taken from the first cell, and added to the second or else leaves.
pub data Move<T: Flowing> { first: Int, second: Int?, amount: T }

// Returns what the cells hold after all the moves.
pub fn after_moves<T: Flowing>(take amounts: List<T>, moves: [Move<T>]) -> List<T> fails Overflow {
  claim if succeeds { result.size == (old amounts).size }
  claim if succeeds {
    all_units(result) + units_leaving(moves) == all_units(old amounts)
  }

  for done, move in moves {
    invariant amounts.size == (old amounts).size
    invariant all_units(amounts) + units_leaving(moves[..done]) == all_units(old amounts)

    amounts[move.first] = amounts[move.first].minus(move.amount) else fail Overflow {}
    if move.second is some(second) {
      amounts[second] = amounts[second].plus(move.amount) else fail Overflow {}
    }
  }

  amounts
}

// The net amount that leaves the grid.
pub fn net_outflow<T: Flowing>(moves: [Move<T>]) -> T fails Overflow {
  claim if succeeds { result.units() == units_leaving(moves) }

  add_up(moves.filter(move => move.second is none).map(move => move.amount))
}

pub spec fn all_units<T: Flowing>(amounts: [T]) -> Int { amounts.sum(amount => amount.units()) }

spec fn units_leaving<T: Flowing>(moves: [Move<T>]) -> Int {
  moves.sum(move => if move.second is none { move.amount.units() } else { 0 })
}
