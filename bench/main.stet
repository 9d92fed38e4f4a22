// Times a large grid, with flags that cluster well and flags that don't.
import patchgrid { Cell, Fit, Grid, Options, Point }
import random
import /support/timing { time }

const side = 1024
const calls = 1_000_000

type Pattern = ring | noise | checkerboard

fn flags_for(pattern: Pattern, grid: Grid<Int>, edit rng: random.Rng) -> List<Cell> {
  match pattern {
    :ring => ring_on(2, grid)
    :noise => grid.flags_where((_, _) => rng.below(2) == 0)
    :checkerboard => grid.flags_where((cell, _) => (cell.x + cell.y) % 2 == 0)
  }
}

// A band like the front of a flood.
fn ring_on(level: Int, grid: Grid<Int>) -> List<Cell> {
  center = grid.bounds(level).width() / 2
  radius = center * 3 / 4
  var flags = List<Cell>()
  for y in 0..2 * center {
    for x in 0..2 * center {
      squared = (x - center).pow(2) + (y - center).pow(2)
      if radius.pow(2) <= squared < (radius + 25).pow(2) { flags.push(Cell { level, x, y }) }
    }
  }

  flags
}

fn show_time<E>(label: Str, work: fn() fails E) fails E {
  Console.print("  {label}: {time(work).ms()} ms")
}

fn measure(pattern: Pattern) {
  fit = if pattern is :checkerboard { Fit { fill_percent: 100, min_side: 1 } } else { Fit {} }
  var grid = Grid<Int>.new(side, side, 1001, Options { levels: 4, fit }), rng = random.new(1)
  flags = flags_for(pattern, grid, edit rng)
  extent = grid.bounds(3).width()
  locations = List.filled_by(calls, _ => Point { x: rng.below(extent), y: rng.below(extent) })
  var found = 0, sum = 0, cells = 0

  Console.print("{pattern}, {flags.size} flags")
  show_time("regrid", () => grid.regrid(flags))
  show_time("regrid again", () => grid.regrid(flags))
  show_time("{calls} reads", () => found = locations.count(at => grid.amount_at(at) is not none))
  show_time("{calls} adds", () => for at in locations { grid.add_at(at, 1) })
  show_time("map", () => grid = grid.map((_, amount) => 2 * amount))
  grid.each_finest((_, amount) => {
    sum += amount
    cells += 1
  })

  patches = [1, 2, 3].sum(level => grid.patches(level).size)
  Console.print("  {patches} patches, {cells} finest cells")
  if found != calls or sum != 2 * (side * side * 1001 + calls) { panic("an amount was lost") }
}

fn main() {
  for pattern in Pattern.all { measure(pattern) }
}
