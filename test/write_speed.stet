// A write adds up its block again. This checks that it takes little longer than adding up as many
// coarse cells does, so the machine's speed doesn't matter.
import patchgrid { Cell, Grid, Options }

// It's 2 or less in practice, and the rest is room for noise.
const most_times_slower = 4

// The best of many short runs, since other work may interrupt some of them.
fn best_time<E>(work: fn() fails E) -> Duration fails E {
  var best = 1h
  for _ in 0..50 {
    start = Clock.monotonic()
    for _ in 0..10 { work() }
    best = min(best, Clock.monotonic() - start)
  }

  best
}

fn main() -> u8 {
  ratio = 100
  corner = Cell { level: 0, x: 0, y: 0 }
  var flat = Grid<Int>.new(ratio, ratio, 0, Options { levels: 1 })
  var grid = Grid<Int>.new(1, 1, 0, Options { ratio })
  grid.regrid([corner])

  // Storing the total keeps the optimizer from leaving the sum out.
  summing = best_time(() => flat.set(corner, flat.total()))
  adding = best_time(() => grid.add_at(corner.point(), 1))
  Console.print("at ratio {ratio}, add_at took {adding} and the sum {summing}")
  if adding <= summing * most_times_slower { 0 } else { 1 }
}
