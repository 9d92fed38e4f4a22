// Moves amounts between cells, which are known here only by their positions in a list.

import ./amount { Flowing, Overflow, add_up }

// What crosses one border. It's taken from the first cell, and added to the second or else leaves.
pub data Move<T: Flowing> { first: Int, second: Int?, amount: T }

// Returns what the cells hold after all the moves.
pub fn after_moves<T: Flowing>(take amounts: List<T>, moves: [Move<T>]) -> List<T> fails Overflow {
  for move in moves {
    amounts[move.first] = amounts[move.first].minus(move.amount) else fail Overflow {}
    if move.second is some(second) {
      amounts[second] = amounts[second].plus(move.amount) else fail Overflow {}
    }
  }

  amounts
}

// The net amount that leaves the grid.
pub fn net_outflow<T: Flowing>(moves: [Move<T>]) -> T fails Overflow {
  add_up(moves.filter(move => move.second is none).map(move => move.amount))
}
