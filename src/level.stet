// One level's patches, with an amount in each of their cells.

import ./amount { Amount }
import ./geometry { Point, Rect }
import ./layout { Layout }

// `amounts` has a list for each patch, which holds its cells row by row.
pub type Level<T: Amount> { pub readonly layout: Layout, pub readonly amounts: List<List<T>> }
  claim @amounts.size == @layout.patches.size
  claim every index, patch in @layout.patches { @amounts[index].size == patch.area() }

pub fn Level.empty() -> Level<T> {
  claim result.layout.patches.is_empty()

  Level { layout: Layout.new([]), amounts: [] }
}

pub fn Level.filled_by<T: Amount, E>(
  take layout: Layout,
  amount_at: fn(Point) -> T fails E,
) -> Level<T> fails E {
  claim if succeeds { identical(result.layout, old layout) }
  claim if succeeds {
    every point: Point {
      if result.layout.covers(point) {
        amount_at(point) returns amount and identical(result.at(point), amount)
      }
    }
  }

  var amounts = List<List<T>>()
  for index, patch in layout.patches {
    invariant amounts.size == index
    invariant every done in 0..index {
      is_filled_by(amounts[done], layout.patches[done], amount_at)
    }

    amounts.push(fill_patch(patch, amount_at))
  }

  Level { layout, amounts }
}

fn fill_patch<T: Amount, E>(patch: Rect, amount_at: fn(Point) -> T fails E) -> List<T> fails E {
  claim if succeeds { is_filled_by(result, patch, amount_at) }

  var amounts = List<T>()
  amounts.reserve(patch.area())
  for offset in 0..patch.area() {
    invariant amounts.size == offset
    invariant every done in 0..offset {
      amount_at(patch.point_at(done)) returns amount and identical(amounts[done], amount)
    }

    amounts.push(amount_at(patch.point_at(offset)))
  }

  amounts
}

pub fn Level.get(self, point: Point) -> read T? {
  claim (result is not none) == @layout.covers(point)

  index = try @layout.find(point)
  @amounts[index][@layout.patches[index].offset_of(point)]
}

// The same as `get`, for a cell that's known to be there.
pub fn Level.at(self, point: Point) -> read T { @get(point) else panic("the cell is in a patch") }

// The amounts in a part of one patch, row by row. This is much faster than reading each cell.
pub fn Level.amounts_in(self, cells: Rect) -> List<T> {
  proved require any patch in @layout.patches { patch.encloses(cells) }

  claim result.size == cells.area()
  claim every point: Point {
    if cells.has(point) { identical(@get(point), some(result[cells.offset_of(point)])) }
  }

  index = @layout.find(Point { x: cells.left, y: cells.top }) else panic("the cell is in a patch")
  var amounts = List<T>()
  amounts.reserve(cells.area())
  for y in cells.top..cells.bottom {
    invariant amounts.size == (y - cells.top) * cells.width()
    invariant every done: Point {
      if cells.has(done) and done.y < y {
        identical(@get(done), some(amounts[cells.offset_of(done)]))
      }
    }

    row = @row_of(cells, y, index)
    prove every done: Point {
      if cells.has(done) and done.y < y { cells.offset_of(done) < amounts.size }
    }

    prove every point: Point {
      if cells.has(point) and point.y == y {
        cells.offset_of(point) == amounts.size + point.x - cells.left
      }
    }

    amounts.extend(row)
  }

  amounts
}

fn Level.row_of(self, cells: Rect, y: Int, index: Size) -> [T] {
  proved require index < @layout.patches.size and @layout.patches[index].encloses(cells)
  proved require cells.top <= y < cells.bottom

  claim result.size == cells.width()
  claim every point: Point {
    if cells.has(point) and point.y == y {
      identical(@get(point), some(result[point.x - cells.left]))
    }
  }

  start = @layout.patches[index].offset_of(Point { x: cells.left, y })
  @amounts[index][start..start + cells.width()]
}

pub fn Level.set(edit self, point: Point, take amount: T) {
  proved require @layout.covers(point)

  claim identical(@layout, old @layout) and identical(@get(point), some(old amount))
  claim @differs_only_at(point, old self)
  claim @total_units() == (old self).total_units() - (old self).units_at(point) + amount.units()

  index = @layout.find(point) else panic("the cell is in a patch")
  @amounts[index][@layout.patches[index].offset_of(point)] = amount
}

pub fn Level.map<T: Amount, U: Amount, E>(self, change: fn(Point, T) -> U fails E) -> Level<U>
    fails E {
  claim if succeeds { identical(result.layout, @layout) }
  claim every point: Point {
    if succeeds and @get(point) is some(amount) {
      change(point, amount) returns changed and identical(result.get(point), some(changed))
    }
  }

  var amounts = List<List<U>>()
  for index, patch in @layout.patches {
    invariant amounts.size == index
    invariant every done in 0..index { amounts[done].size == @amounts[done].size }
    invariant every done in 0..index {
      every offset, amount in @amounts[done] {
        change(@layout.patches[done].point_at(offset), amount) returns changed
          and identical(amounts[done][offset], changed)
      }
    }

    before = @amounts[index]
    amounts.push(
      List.filled_by(before.size, offset => change(patch.point_at(offset), before[offset]))
    )
  }

  Level<U> { layout: @layout, amounts }
}

// Visits each patch's cells, row by row.
pub fn Level.each<T: Amount, E>(self, visit: fn(Point, T) fails E) fails E {
  for index, patch in @layout.patches {
    for offset, amount in @amounts[index] { visit(patch.point_at(offset), amount) }
  }
}

pub spec fn Level.units_at(self, point: Point) -> Int {
  if @get(point) is some(amount) { amount.units() } else { 0 }
}

pub spec fn Level.total_units(self) -> Int {
  @amounts.sum(patch => patch.sum(amount => amount.units()))
}

// Every cell that's in both holds the same amount in each.
pub spec fn Level.agrees_with(self, other: Level<T>) -> Bool {
  every point: Point {
    if @layout.covers(point) and other.layout.covers(point) {
      identical(@get(point), other.get(point))
    }
  }
}

pub spec fn Level.differs_only_at(self, changed: Point, other: Level<T>) -> Bool {
  every point: Point { point == changed or identical(@get(point), other.get(point)) }
}

spec fn is_filled_by<T: Amount, E>(
  amounts: [T],
  patch: Rect,
  amount_at: fn(Point) -> T fails E,
) -> Bool {
  amounts.size == patch.area() and every point: Point {
    if patch.has(point) {
      amount_at(point) returns amount and identical(amounts[patch.offset_of(point)], amount)
    }
  }
}
