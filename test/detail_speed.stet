// Times `add_detail` where old patches are most in its way. It checks that against a regrid that
// flags every covered cell again, so the machine's speed doesn't matter.
import patchgrid { Cell, Fit, Grid, Options }
import random
import /support/timing { time }

// It's up to 12 in practice, and was over 1,000 for a search that was quadratic.
const most_times_slower = 60

type Pattern = one_flag | noise | around_islands | long_gap | wide_gap | comb

// A grid with patches, and the flags to add to it.
fn case_for(pattern: Pattern) -> (Grid<Int>, List<Cell>) {
  var rng = random.new(1)
  match pattern {
    :one_flag => flagged(square(), at => at.x > 9 and rng.below(2) == 0, at => at.x + at.y == 0)
    :noise => {
      var other_rng = random.new(2)
      flagged(square(), _ => rng.below(2) == 0, _ => other_rng.below(2) == 0)
    }
    :around_islands => flagged(square(), at => at.x % 5 == 0 and at.y % 5 == 0, _ => true)
    :long_gap => flagged(Grid<Int>.new(4, 250_000, 1), at => at.x > 0, at => at.y % 10 == 0)
    :wide_gap => flagged(square(Fit { min_side: 50 }), at => at.x >= 49, at => at.y % 100 == 0)

    // Each flag is between two small patches, and beside a very long one.
    :comb => {
      var (grid, teeth) = flagged(Grid<Int>.new(20, 50_000, 1), at => at.x > 1, at => at.y % 3 < 2)
      grid.add_detail(teeth)
      flags = grid.flags_where((at, _) => at.x == 1)
      (grid, flags)
    }
  }
}

fn square(fit: Fit = Fit {}) -> Grid<Int> { Grid<Int>.new(1000, 1000, 1, Options { fit }) }

fn flagged(
  take grid: Grid<Int>,
  is_old: fn(Cell) -> Bool,
  is_new: fn(Cell) -> Bool,
) -> (Grid<Int>, List<Cell>) {
  flags = grid.flags_where((cell, _) => is_new(cell))
  grid.regrid(grid.flags_where((cell, _) => is_old(cell)))
  (grid, flags)
}

fn is_quick(pattern: Pattern) -> Bool {
  (grid, flags) = case_for(pattern)
  all_flags = grid.flags_where((cell, _) => grid.is_covered(cell)) + flags
  var extended = copy grid, replaced = copy grid
  adding = time(() => extended.add_detail(flags))
  regridding = time(() => replaced.regrid(all_flags))
  if not all_flags.all(flag => extended.is_covered(flag) and replaced.is_covered(flag)) {
    panic("a cell isn't covered")
  }

  Console.print("{pattern}: add_detail {adding.ms()} ms, regrid {regridding.ms()} ms")
  adding <= regridding * most_times_slower
}

fn main() -> u8 {
  if Pattern.all.count(pattern => not is_quick(pattern)) == 0 { 0 } else { 1 }
}
