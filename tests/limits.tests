// Grids at the edge of what can be numbered or stored.
import patchgrid { Cell, Fit, Grid, Options, Point, TooLarge }
import sim
import tasks

const longest_side = 1 << 31

// The time limit ends a call that fills memory bit by bit, which would fail these tests.
fn stop_reason(work: concurrent fn() -> Bool) -> tasks.StopReason? {
  sim.allow_panics(1)
  _ = tasks.isolated(limits: tasks.Limits { cpu: :total(2s) }, work) catch tasks.StopReport(stop) {
    return stop.reason
  }

  none
}

test "a coarse grid that no machine could store runs out of memory at once" {
  expect stop_reason(() => {
    grid = Grid<Int>.new(longest_side, longest_side, 1, Options { levels: 1 }) catch _ {
      return false
    }

    grid.level_count() == 1
  }) == :memory
}

test "one flag at the largest ratio runs out of memory at once" {
  grid = Grid<Int>.new(1, 1, 1, Options { ratio: longest_side })
  expect stop_reason(() => {
    var refined = copy grid
    refined.regrid([Cell { level: 0, x: 0, y: 0 }]) catch _ { return false }
    true
  }) == :memory
}

test "with no flags, the largest ratio costs nothing" {
  var grid = Grid<Int>.new(1, 1, 1, Options { ratio: longest_side })
  grid.regrid([])
  grid.add_at(Point { x: longest_side - 1, y: longest_side - 1 }, 5)
  expect grid.map((_, amount) => 2 * amount).total() == 12
  expect Grid<Int>.new(2, 1, 1, Options { ratio: longest_side }) fails TooLarge { level: 1 }
}

fn flat_grid(width: Int, height: Int) -> Grid<Int> {
  Grid<Int>.new(width, height, 1, Options { levels: 1 })
}

test "a coarse grid that's too long to number is refused" {
  length = each(longest_side + 1, Int.max_value())
  expect flat_grid(length, 1) fails TooLarge { level: 0 }
  expect flat_grid(1, length) fails TooLarge { level: 0 }
}

test "a minimum side that's longer than the grid refines all of it" {
  var grid = Grid<Int>.new(3, 2, 10, Options { levels: 3, fit: Fit { min_side: longest_side } })
  grid.regrid([Cell { level: 1, x: 5, y: 3 }])
  expect grid.patches(2) == [grid.bounds(2)] and grid.total() == 60
}
