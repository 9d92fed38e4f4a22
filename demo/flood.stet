// A burst tank floods a yard, which has walls on three sides and drains through its right edge.
import patchgrid { Border, Cell, Grid, Options, Point }

fn main() {
  var water = Grid<Int>.new(6, 4, 0, Options { levels: 3 })
  water.add_at(Point { x: 9, y: 6 }, 1_000_000)

  var drained = 0
  for minute in 1..=3 {
    water.regrid(water.flags_where((cell, liters) => depth(water, cell, liters) > 500))

    // A rule can't read the grid that it's changing, so this one measures its cells on a copy.
    yard = copy water
    for _ in 0..300 {
      drained += water.flow_limited(
        (border, first, second) => crossing(yard, border, first, second)
      )
    }

    Console.print("minute {minute}: {water.total()} liters in the yard, {drained} drained")
  }
}

// Water runs from the deeper cell to the shallower one.
fn crossing(yard: Grid<Int>, border: Border, first: Int, second: Int?) -> Int {
  first_depth = depth(yard, border.first, first)
  if border.second is some(neighbor) and second is some(liters) {
    return (first_depth - depth(yard, neighbor, liters)) * border.length / 4
  }

  if border.side == :right { first_depth * border.length } else { 0 }
}

// In liters for each location.
fn depth(yard: Grid<Int>, cell: Cell, liters: Int) -> Int {
  ground = yard.footprint(cell) else panic("the cell is in the grid")
  liters / ground.area()
}
