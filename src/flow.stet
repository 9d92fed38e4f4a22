// A flow step asks how much crosses each border, and then makes all of those moves.

import ./amount { Flowing, Overflow }
import ./borders { Border, visit_borders }
import ./frame { Frame }
import ./hierarchy { map_finest }
import ./level { Level }
import ./moves { Move, after_moves, net_outflow }
import ./numbering { Numbering }
import ./tiling { fill_frame }

// A step that hasn't been taken yet. `held` and `moves` know each finest cell by its number.
pub data Step<T: Flowing> { numbering: Numbering, held: List<T>, moves: List<Move<T>> }

pub fn plan_step<T: Flowing, E>(
  levels: [Level<T>],
  frame: Frame,
  rule: fn(Border, T, T?) -> T fails E,
) -> Step<T> fails E {
  proved require fill_frame(levels, frame)

  numbering = Numbering.new(levels, frame.ratio)
  held = numbering.cells.map(cell => copy levels[cell.level].at(cell.point()))
  var moves = List<Move<T>>()
  visit_borders(levels, frame, numbering.cells, border => {
    first = numbering.number_of(border.first)
    second = border.second.map(cell => numbering.number_of(cell))
    amount = rule(border, held[first], second.map(number => held[number]))
    moves.push(Move { first, second, amount })
  })

  Step { numbering, held, moves }
}

// Returns the net amount that left. The levels are replaced last, so an overflow changes nothing.
pub fn take_step<T: Flowing>(edit levels: List<Level<T>>, frame: Frame, take step: Step<T>) -> T
    fails Overflow {
  proved require fill_frame(levels, frame)

  net = net_outflow(step.moves)
  amounts = after_moves(step.held, step.moves)
  levels = map_finest(levels, frame.ratio, (cell, _) => amounts[step.numbering.number_of(cell)])
  net
}
