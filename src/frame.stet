// A grid's coordinates: how large each level could get, and which cell a location is in. A location
// is a cell's position on the finest level, whether or not a patch has that cell.

import ./geometry { Point, Ratio, Rect, Side, max_side }

// Level 0 is the coarse grid. Each level counts its own cells from the same top left corner.
pub data Cell { level: Int, x: Int, y: Int }

pub fn Cell.at(level: Int, point: Point) -> Cell { Cell { level, x: point.x, y: point.y } }
pub fn Cell.point(self) -> Point { Point { x: @x, y: @y } }

// This level would have more cells on a side than a Rect can.
pub data TooLarge { level: Int }

TooLarge is Shown {
  fn text(self) -> Text {
    "level {@level} would have more than {max_side} cells on a side"
  }
}

pub type Frame {
  pub readonly ratio: Ratio,
  // The whole grid, in each level's cells.
  pub readonly bounds: List<Rect>,
  // How many locations lie along the side of a cell on each level.
  cell_sides: List<Side>,
}
  claim @bounds.size >= 1 and @cell_sides.size == @bounds.size
  claim every level in 1..@bounds.size { @bounds[level].coarsened(@ratio) == @bounds[level - 1] }
  claim every level in 1..@bounds.size { @bounds[level].is_aligned(@ratio) }
  claim @cell_sides.last() == 1
  claim every level in 1..@bounds.size { @cell_sides[level - 1] == @cell_sides[level] * @ratio }
  claim every bounds in @bounds { bounds.left == 0 and bounds.top == 0 }
  claim every level, bounds in @bounds {
    max(bounds.right, bounds.bottom) * @cell_sides[level] <= max_side
  }

pub fn Frame.new(width: Side, height: Side, levels: Int, ratio: Ratio) -> Frame fails TooLarge {
  require levels >= 1

  claim fails == (max(width, height) * ratio.power(levels - 1) > max_side)
  claim if succeeds { result.bounds.size == levels and result.ratio == ratio }
  claim if succeeds {
    result.bounds[0] == Rect { left: 0, top: 0, right: width, bottom: height }
  }

  var bounds: List<Rect> = [Rect { left: 0, top: 0, right: width, bottom: height }]
  for level in 1..levels {
    invariant bounds.size == level
    invariant every done in 0..level {
      max(bounds[done].right, bounds[done].bottom) == max(width, height) * ratio.power(done)
    }

    prove ratio.power(level) <= ratio.power(levels - 1)
    below = bounds[level - 1]
    if max(below.right, below.bottom) * ratio > max_side { fail TooLarge { level } }
    bounds.push(below.refined(ratio))
  }

  prove every level in 0..levels {
    1 <= ratio.power(levels - 1 - level) <= max_side
      and max(bounds[level].right, bounds[level].bottom) * ratio.power(levels - 1 - level)
        <= max_side
  } by {
    power_of_sum(ratio, level, levels - 1 - level)
  }

  cell_sides = List.filled_by(levels, level => Side(ratio.pow(levels - 1 - level)))
  Frame { ratio, bounds, cell_sides }
}

// The whole grid, in locations.
pub fn Frame.locations(self) -> Rect { @bounds[@bounds.size - 1] }

pub fn Frame.has(self, cell: Cell) -> Bool {
  @bounds.get(cell.level) is some(bounds) and bounds.has(cell.point())
}

// Whether the cell is in the frame, with a level above it.
pub fn Frame.can_refine(self, cell: Cell) -> Bool { @has(cell) and cell.level < @bounds.size - 1 }

pub fn Frame.cell_at(self, level: Int, location: Point) -> Cell {
  require 0 <= level < @bounds.size

  side = @cell_sides[level]
  Cell { level, x: location.x.floor_div(side), y: location.y.floor_div(side) }
}

// The locations that are in a cell.
pub fn Frame.footprint(self, cell: Cell) -> Rect {
  require @has(cell)

  claim every location: Point {
    result.has(location) == (@cell_at(cell.level, location) == cell)
  }

  side = @cell_sides[cell.level]
  (left, top) = (cell.x * side, cell.y * side)
  Rect { left, top, right: left + side, bottom: top + side }
}

pub proof fn Frame.cells_are_stacked(self, level: Int, location: Point) {
  require 1 <= level < @bounds.size

  claim @cell_at(level, location).point().coarsened(@ratio) == @cell_at(level - 1, location).point()

  divides_in_stages(location.x, @cell_sides[level], @ratio)
  divides_in_stages(location.y, @cell_sides[level], @ratio)
}

// Every level spans the same locations.
pub proof fn Frame.spans_its_locations(self, level: Int, location: Point) {
  require 0 <= level < @bounds.size
  decreases @bounds.size - level

  claim @has(@cell_at(level, location)) == @bounds[@bounds.size - 1].has(location)

  if level + 1 < @bounds.size {
    @spans_its_locations(level + 1, location)
    @cells_are_stacked(level + 1, location)
    @bounds[level + 1].covers_the_same_ground(@ratio, @cell_at(level + 1, location).point())
  }
}

pub proof fn Frame.encloses_its_cells(self, cell: Cell) {
  require @has(cell)

  claim @locations().encloses(@footprint(cell))

  ground = @footprint(cell)
  corner = Point { x: ground.right - 1, y: ground.bottom - 1 }
  @spans_its_locations(cell.level, corner)
}

proof fn divides_in_stages(n: Int, first: Int, second: Int) {
  require first >= 1 and second >= 1

  claim n.floor_div(first).floor_div(second) == n.floor_div(first * second)

  quotient = n.floor_div(first).floor_div(second)
  prove quotient * second * first <= n.floor_div(first) * first
}
