// A density map of where a county's people live. It gains detail where they turn up, as a census
// comes in.
import patchgrid { Grid, Options, Point }
import random

const people_per_batch = 5000
const crowded = 100

// Most people live in a city or in a town, and the rest along the road between them.
fn random_home(edit rng: random.Rng) -> Point {
  (center, spread) = match rng.below(10) {
    0..=5 => (Point { x: 14, y: 6 }, 4)
    6..=7 => (Point { x: 52, y: 12 }, 2)
    else => {
      along = rng.below(38)
      (Point { x: 14 + along, y: 6 + along / 6 }, 0)
    }
  }

  // A character is about twice as tall as it's wide.
  Point { x: center.x + scatter(2 * spread, edit rng), y: center.y + scatter(spread, edit rng) }
}

fn scatter(spread: Int, edit rng: random.Rng) -> Int {
  rng.below(spread + 1) - rng.below(spread + 1)
}

table shade(people_per_location: Int) -> Str {
  0         => " "
  1..=19    => "."
  20..=59   => ":"
  60..=119  => "o"
  120..=199 => "O"
  else      => "@"
}

// Draws the density, and below it the level of each location's finest cell.
fn draw(grid: Grid<Int>) {
  locations = grid.bounds(grid.level_count() - 1)
  var density = "", levels = ""
  for y in 0..locations.height() {
    for x in 0..locations.width() {
      cell = grid.finest_at(Point { x, y }) else panic("the location is in the grid")
      people = grid.get(cell) else panic("a finest cell is in a patch")
      ground = grid.footprint(cell) else panic("a finest cell is in the grid")
      density.add(shade(people / ground.area()))
      levels.add(if cell.level == 0 { "." } else { "{cell.level}" })
    }

    density.add("\n")
    levels.add("\n")
  }

  Console.print("{density}\n{levels}")
}

fn main() {
  var grid = Grid<Int>.new(16, 4, 0, Options { levels: 3 })
  var rng = random.new(1)
  for batch in 1..=4 {
    for _ in 0..people_per_batch { grid.add_at(random_home(edit rng), 1) }
    grid.regrid(grid.flags_where((_, people) => people >= crowded))

    patches = "{grid.patches(1).size} + {grid.patches(2).size} patches"
    Console.print("batch {batch}: {grid.total()} people, {patches}")
  }

  draw(grid)
}
