// Times steps on grids of about a million finest cells. It checks that a step takes about as long
// on each as on a grid with no patches, so the machine's speed doesn't matter.
import patchgrid { Cell, Fit, Grid, Options }
import /support/timing { best_time }

// It's about 2 in practice, and the rest is room for noise.
const most_times_slower = 10

const runs = 2
const tight = Fit { fill_percent: 100, min_side: 1 }

type Pattern = flat | unused_levels | checkerboard | large_ratio | deep_seam

fn grid_for(pattern: Pattern) -> Grid<Int> {
  match pattern {
    :flat => Grid<Int>.new(1000, 1000, 0, Options { levels: 1 })
    :unused_levels => Grid<Int>.new(1000, 1000, 0, Options { levels: 22 })
    :checkerboard => {
      grid = Grid<Int>.new(632, 632, 0, Options { fit: tight })
      refined(grid, grid.flags_where((cell, _) => (cell.x + cell.y) % 2 == 0))
    }
    :large_ratio => refined(Grid<Int>.new(3, 3, 0, Options { ratio: 1000, fit: tight }), [
      Cell { level: 0, x: 1, y: 1 },
    ])

    // One coarse cell has 333,000 neighbors, which are 30 levels above it.
    :deep_seam => {
      flags = List.filled_by(166_666, y => Cell { level: 29, x: (1 << 29) - 1, y })
      refined(Grid<Int>.new(2, 1, 0, Options { levels: 31, fit: tight }), flags)
    }
  }
}

fn refined(take grid: Grid<Int>, flags: [Cell]) -> Grid<Int> {
  grid.regrid(flags)
  grid
}

// Returns the slowest kind of step's time. The limited ones ask most cells for more than they hold.
fn measure(pattern: Pattern) -> Duration {
  var ints = grid_for(pattern).map((cell, _) => 1000 + cell.x % 7), left = 0, cells = 0
  var floats = ints.map((_, amount) => F64(amount))
  total = ints.total()
  ints.each_finest((_, _) => cells += 1)

  plain = best_time(runs, () => left += ints.flow((_, first, _) => first / 5))
  limited = best_time(runs, () => left += ints.flow_limited((_, _, _) => 5000))
  in_floats = best_time(runs, () => _ = floats.flow_limited((_, _, _) => 5000.0))
  if ints.total() + left != total { panic("an amount was lost") }

  times = "plain {plain.ms()} ms, limited {limited.ms()} ms, limited floats {in_floats.ms()} ms"
  Console.print("{pattern}, {cells} finest cells: {times}")
  max(plain, max(limited, in_floats))
}

fn main() -> u8 {
  times = Pattern.all.map(pattern => measure(pattern))
  if times.all(time => time <= times[Int(Pattern.flat)] * most_times_slower) { 0 } else { 1 }
}
