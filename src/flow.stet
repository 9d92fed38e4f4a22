// A flow step asks how much crosses each border, and then makes all of those moves.

import ./amount { Overflow }
import ./borders { Border, borders_from, corner_border, is_border }
import ./flowing { Flowing }
import ./frame { Cell, Frame }
import ./geometry { Ratio }
import ./hierarchy { are_balanced, are_nested, have_same_layouts, is_finest }
import ./level { Level }
import ./moves { Move, after_moves, all_units, has_outer, net_outflow, replayed, stay_among }
import ./numbering { Numbering }
import ./tiling { fill_frame }
import ./totals { finest_add_up, units_in }
import ./transfer { coarsen, is_balanced }
import ./visiting { lists_finest }

// A step that hasn't been taken yet. `held` and `moves` know each finest cell by its number.
pub data Step<T: Flowing> { numbering: Numbering, held: List<T>, moves: List<Move<T>> }

// Asks the rule about each border, in the order of `visit_borders`.
pub fn plan_step<T: Flowing, E>(
  levels: [Level<T>],
  frame: Frame,
  rule: fn(Border, T, T?) -> T fails E,
) -> Step<T> fails E | T.BadAnswer {
  proved require fill_frame(levels, frame)

  claim if succeeds { result.starts_from(levels, frame.ratio) }
  claim if succeeds {
    stay_among(result.moves, result.held.size) and has_outer(result.moves)
  }

  // `stet prove` calls this claim empty, and it is for a type that refuses no answer, such as Int.
  // For F64 it says that no answer was NaN, and `nan_stops_a_step` in proved.stet rests on that.
  claim every border: Border {
    if succeeds and is_border(levels, frame, border) { is_answered_well(border, levels, rule) }
  }

  numbering = Numbering.new(levels, frame.ratio)
  proof numbering.finds_each_cell(levels, frame.ratio)
  held = amounts_in(levels, numbering.cells)
  var moves = List<Move<T>>()

  // An amount has no zero, so adding up the net amount needs an outer move. This border gives one.
  spec corner = corner_border(levels, frame)
  for first, cell in numbering.cells {
    invariant stay_among(moves, held.size)
    invariant if numbering.cells[..first].count_of(corner.first) > 0 { has_outer(moves) }
    invariant every other: Border {
      if is_border(levels, frame, other) and numbering.cells[..first].count_of(other.first) > 0 {
        is_answered_well(other, levels, rule)
      }
    }

    prove numbering.cells.count_of(cell) > 0
    borders = borders_from(levels, frame, cell)
    for done, border in borders {
      invariant stay_among(moves, held.size)
      invariant if numbering.cells[..first].count_of(corner.first) > 0
          or borders[..done].count_of(corner) > 0 {
        has_outer(moves)
      }

      invariant every other: Border {
        if borders[..done].count_of(other) > 0 { is_answered_well(other, levels, rule) }
      }

      prove borders.count_of(border) > 0
      prove if border.second is some(neighbor) { is_finest(levels, neighbor, frame.ratio) }
      second = border.second.map(neighbor => numbering.number_of(neighbor))
      amount = rule(border, held[first], second.map(number => held[number]))
      amount.check_as_answer(border)
      moves.push(Move { first, second, amount })
    }
  }

  Step { numbering, held, moves }
}

fn amounts_in<T: Flowing>(levels: [Level<T>], cells: [Cell]) -> List<T> {
  claim hold(levels, cells, result)

  cells.map(cell => copy levels[cell.level].at(cell.point()))
}

// Returns the net amount that left. The levels are replaced last, so an overflow changes nothing.
pub fn take_step<T: Flowing>(edit levels: List<Level<T>>, frame: Frame, take step: Step<T>) -> T
    fails Overflow {
  proved require fill_frame(levels, frame) and are_balanced(levels, frame.ratio)
  proved require step.starts_from(levels, frame.ratio)

  claim if fails { identical(levels, old levels) }
  claim have_same_layouts(levels, old levels) and are_balanced(levels, frame.ratio)
  claim if succeeds {
    levels[0].total_units() + result.units() == (old levels)[0].total_units()
  }

  claim every cell: Cell {
    if succeeds and is_finest(old levels, cell, frame.ratio) {
      (old levels)[cell.level].get(cell.point()) is some(before)
        and identical(
          levels[cell.level].get(cell.point()),
          replayed(before, (old step).numbering.position_of(cell), (old step).moves),
        )
    }
  }

  Step { numbering, held, moves } = take step
  proof add_up_to_the_total(levels, frame, numbering.cells, held)
  proof numbering.finds_each_cell(levels, frame.ratio)
  net = net_outflow(moves)
  amounts = after_moves(held, moves)
  levels = with_amounts(copy levels, numbering.cells, amounts, frame.ratio)

  // The same cells are finest as before, and they now hold the new amounts.
  prove every cell: Cell {
    is_finest(levels, cell, frame.ratio) == is_finest(old levels, cell, frame.ratio)
  }

  prove hold(levels, numbering.cells, amounts)
  proof add_up_to_the_total(levels, frame, numbering.cells, amounts)
  net
}

// Puts each amount in its finest cell, and then each block's sum in the cell under it.
fn with_amounts<T: Flowing>(
  take levels: List<Level<T>>,
  cells: [Cell],
  amounts: [T],
  ratio: Ratio,
) -> List<Level<T>> fails Overflow {
  proved require levels.size >= 1 and are_nested(levels, ratio) and amounts.size == cells.size
  proved require every number, cell in cells {
    is_finest(levels, cell, ratio) and every earlier in 0..number { cells[earlier] != cell }
  }

  claim if succeeds {
    have_same_layouts(result, old levels) and are_balanced(result, ratio)
  }

  claim if succeeds { hold(result, cells, amounts) }

  for number, cell in cells {
    invariant have_same_layouts(levels, old levels)
      and hold(levels, cells[..number], amounts[..number])

    levels[cell.level].set(cell.point(), amounts[number])
  }

  for n in reverse 1..levels.size {
    invariant have_same_layouts(levels, old levels) and hold(levels, cells, amounts)
    invariant every done in n..levels.size { is_balanced(levels[done], levels[done - 1], ratio) }

    coarsen(edit levels[n - 1], levels[n], ratio)
  }

  levels
}

pub spec fn Step.starts_from(self, levels: [Level<T>], ratio: Ratio) -> Bool {
  @numbering.fits(levels, ratio) and hold(levels, @numbering.cells, @held)
}

// Given what the border's cells hold, the rule has an answer that its type doesn't refuse.
spec fn is_answered_well<T: Flowing, E>(
  border: Border,
  levels: [Level<T>],
  rule: fn(Border, T, T?) -> T fails E,
) -> Bool {
  held_by(border.first, levels) is some(first)
    and rule(border, first, held_by(border.second, levels)) returns answer
    and answer.check_as_answer(border) succeeds
}

spec fn held_by<T: Flowing>(cell: Cell?, levels: [Level<T>]) -> T? {
  known = try cell
  (try levels.get(known.level)).get(known.point())
}

// Each of these cells holds the amount at its position.
spec fn hold<T: Flowing>(levels: [Level<T>], cells: [Cell], amounts: [T]) -> Bool {
  amounts.size == cells.size and every number, cell in cells {
    0 <= cell.level < levels.size
      and identical(levels[cell.level].get(cell.point()), some(amounts[number]))
  }
}

proof fn add_up_to_the_total<T: Flowing>(
  levels: [Level<T>],
  frame: Frame,
  cells: [Cell],
  amounts: [T],
) {
  require fill_frame(levels, frame) and are_balanced(levels, frame.ratio)
  require lists_finest(cells, levels, frame.ratio) and hold(levels, cells, amounts)

  claim all_units(amounts) == levels[0].total_units()

  finest_add_up(levels, frame.ratio, cells)
  prove amounts.map(amount => amount.units()) == cells.map(cell => units_in(levels, cell))
}
