// Amounts such as a user might write. A program that has its own proves the package's claims again
// for that type, so this does too, and a proof that wouldn't carry over fails here first.
import patchgrid { Amount, Cell, Flowing, Grid, Options, Overflow, Point }

pub data Flood { liters: Int, silt: F64 }

Flood is Amount {
  fn share(self, part: Int, parts: Int) -> Flood {
    Flood { liters: @liters.share(part, parts), silt: @silt.share(part, parts) }
  }

  fn plus(self, other: Flood) -> Flood? {
    Flood { liters: try @liters.plus(other.liters), silt: try @silt.plus(other.silt) }
  }

  spec fn units(self) -> Int { @liters }
}

Flood is Flowing {
  fn minus(self, other: Flood) -> Flood? {
    Flood { liters: try @liters.minus(other.liters), silt: try @silt.minus(other.silt) }
  }
}

// This owns memory, isn't divided evenly, depends on the order in which it's added, and can't flow.
data Letters { text: Text }

Letters is Amount {
  fn share(self, part: Int, parts: Int) -> Letters {
    Letters { text: @text[@text.size * part / parts..@text.size * (part + 1) / parts] }
  }

  fn plus(self, other: Letters) -> Letters? { Letters { text: @text + other.text } }
}

fn use_everything<T: Amount>(amount: T, options: Options, flag: Cell, location: Point) -> Bool {
  var grid = Grid<T>.new(4, 4, amount, options)
  grid.set(flag, amount)
  grid.regrid(grid.flags_where((cell, _) => cell == flag))
  grid.add_detail([Cell { ..flag, x: 0 }])
  grid.add_at(location, grid.total())

  var shown = List<T>()
  grid.each_finest((_, held) => shown.push(held))
  grid.add_at(location, shown[0])
  grid.each_border(border => _ = grid.borders_of(border.first))
  grid.map((_, held) => held.share(0, 2)).amount_at(location) is not none
}

pub fn use_every_amount(options: Options, flag: Cell, location: Point) -> Bool {
  use_everything(1, options, flag, location)
    and use_everything(1.0, options, flag, location)
    and use_everything(Flood { liters: 1, silt: 1.0 }, options, flag, location)
    and use_everything(Letters { text: "a" }, options, flag, location)
}

fn use_flow<T: Flowing>(edit grid: Grid<T>) {
  _ = grid.flow((_, first, second) => second else first.share(0, 2))
}

pub fn use_every_flow(edit ints: Grid<Int>, edit floats: Grid<F64>, edit floods: Grid<Flood>) {
  use_flow(edit ints)
  use_flow(edit floats)
  use_flow(edit floods)
  _ = ints.flow_limited((border, _, _) => border.length)
  _ = floats.flow_limited((_, first, _) => first)
}

// Only floats add to the ways that a step can fail.
pub fn use_listed_failures(edit ints: Grid<Int>, edit floods: Grid<Flood>) fails Overflow {
  _ = ints.flow_limited((_, first, _) => first)
  _ = floods.flow((_, first, _) => first)
}

data Dry { cell: Cell }

// The same goes for closures, which may change the type, fail, read the grid or edit a variable.
pub fn use_every_closure(grid: Grid<Int>) -> Int {
  floods = grid.map((cell, liters) => {
    if liters == 0 { fail Dry { cell } }
    Flood { liters: grid.get(Cell { ..cell, x: 0 }) else liters, silt: 0.0 }
  })

  var count = 0
  numbered = floods.map((_, _) => {
    count += 1
    count
  })

  numbered.each_finest((cell, number) => if number == 0 { fail Dry { cell } })

  var water = copy grid
  count += water.flow((border, first, _) => if first == 0 {
    fail Dry { cell: border.first }
  } else {
    grid.total()
  })

  _ = water.flow_limited((_, _, _) => {
    count += 1
    count
  })

  // A visit may start another one.
  grid.each_finest((_, _) => numbered.each_finest((_, _) => count += 1))
  grid.each_border(_ => water.each_border(_ => count += 1))
  count
}
