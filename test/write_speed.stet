// A write adds up its block again. This checks that it takes little longer than adding up as many
// coarse cells does, so the machine's speed doesn't matter.
import patchgrid { Amount, Cell, Grid, Options }
import /support/timing { best_time }

// It's under 3 in practice, and the rest is room for noise.
const most_times_slower = 5

const runs = 50

// One call is too short to time.
fn time_of_ten<E>(work: fn() fails E) -> Duration fails E {
  best_time(runs, () => for _ in 0..10 { work() })
}

fn are_writes_quick<T: Amount>(label: Str, zero: T, ratio: Int) -> Bool {
  corner = Cell { level: 0, x: 0, y: 0 }
  var flat = Grid<T>.new(ratio, ratio, zero, Options { levels: 1 })
  var grid = Grid<T>.new(1, 1, zero, Options { ratio })
  grid.regrid([corner])

  // Storing the total keeps the optimizer from leaving the sum out.
  summing = time_of_ten(() => flat.set(corner, flat.total()))
  adding = time_of_ten(() => grid.add_at(corner.point(), zero))
  setting = time_of_ten(() => grid.set(Cell { ..corner, level: 1 }, zero))
  Console.print("{label} at ratio {ratio}: add_at {adding}, set {setting}, the sum {summing}")
  max(adding, setting) <= summing * most_times_slower
}

fn main() -> u8 {
  var failures = 0
  for ratio in [50, 100, 256] {
    if not are_writes_quick("Int", 0, ratio) { failures += 1 }
    if not are_writes_quick("F64", 0.0, ratio) { failures += 1 }
  }

  if failures == 0 { 0 } else { 1 }
}
