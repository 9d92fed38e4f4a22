test "a record's fields are divided and added by its own functions" {
  var grid = Grid<Flood>.new(2, 1, Flood { liters: 10, silt: 4.5 }, Options { ratio: 3 })
  grid.regrid([Cell { level: 0, x: 1, y: 0 }])
  expect grid.get(Cell { level: 1, x: 3, y: 0 }) == Flood { liters: 2, silt: 0.5 }

  grid.set(Cell { level: 1, x: 5, y: 2 }, Flood { liters: 0, silt: 0.0 })
  expect grid.total() == Flood { liters: 19, silt: 8.5 }
}

test "shares are dealt and added row by row" {
  var grid = Grid<Letters>.new(1, 1, Letters { text: "abcde" })
  grid.regrid([Cell { level: 0, x: 0, y: 0 }])
  expect grid.get(Cell { level: 1, x: 1, y: 0 })?.text == "b"

  grid.set(Cell { level: 1, x: 0, y: 1 }, Letters { text: "X" })
  expect grid.total().text == "abXde"
}

test "a record flows by its own functions" {
  var grid = Grid<Flood>.new(2, 1, Flood { liters: 10, silt: 1.0 }, Options { levels: 1 })
  nothing = Flood { liters: 0, silt: 0.0 }
  moved = Flood { liters: 4, silt: 0.25 }
  expect grid.flow((_, _, second) => if second is none { nothing } else { moved }) == nothing
  expect grid.get(Cell { level: 0, x: 0, y: 0 }) == Flood { liters: 6, silt: 0.75 }
  expect grid.get(Cell { level: 0, x: 1, y: 0 }) == Flood { liters: 14, silt: 1.25 }
}

test "added detail is shared out, and old detail isn't dealt again" {
  var grid = Grid<Letters>.new(4, 1, Letters { text: "abcd" })
  grid.regrid([Cell { level: 0, x: 0, y: 0 }])
  grid.set(Cell { level: 1, x: 0, y: 0 }, Letters { text: "WXYZ" })
  grid.add_detail([Cell { level: 0, x: 3, y: 0 }])
  expect grid.get(Cell { level: 1, x: 0, y: 0 })?.text == "WXYZ"
  expect grid.get(Cell { level: 1, x: 6, y: 1 })?.text == "c"
}
