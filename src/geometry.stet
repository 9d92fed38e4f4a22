// Points and rectangles of cells. x grows to the right and y grows downward.

// The longest side for which every area still fits in an Int.
pub const max_side = 1 << 31

pub type Edge = Int where 0 <= it <= max_side
pub type Side = Int where 1 <= it <= max_side

// How many finer cells lie along each side of a coarser one.
pub type Ratio = Int where 2 <= it <= max_side

pub data Point { x: Int, y: Int }

// The cells with x in left..right and y in top..bottom. There's always at least one.
pub data Rect { left: Edge, top: Edge, right: Edge, bottom: Edge }
  where left < right and top < bottom

// The places in start..end along a line.
internal data Span { start: Edge, end: Edge }

internal spec fn Span.has(self, at: Int) -> Bool { @start <= at < @end }

// A rectangle for each row and column, row by row.
internal fn rects_of(rows: [Span], columns: [Span]) -> List<Rect> {
  claim every rect: Rect {
    result.has(rect) == (rows.has(rect.span(:left)) and columns.has(rect.span(:top)))
  }

  rows.flat_map(down => columns.map(across => {
    Rect { left: across.start, top: down.start, right: across.end, bottom: down.end }
  }))
}

// One of a rectangle's four sides.
pub type Direction = left | right | top | bottom

internal fn Direction.opposite(self) -> Direction {
  match self {
    :left => :right
    :right => :left
    :top => :bottom
    :bottom => :top
  }
}

// The cell of the level below that this one lies in.
pub fn Point.coarsened(self, ratio: Ratio) -> Point {
  Point { x: @x.floor_div(ratio), y: @y.floor_div(ratio) }
}

// One of the finer cells that lie on this one. They're numbered from 0, row by row.
internal fn Point.child(self, part: Int, ratio: Ratio) -> Point {
  require @is_in_range() and 0 <= part < ratio * ratio

  claim result.coarsened(ratio) == self and result.part(ratio) == part

  Point { x: @x * ratio + part % ratio, y: @y * ratio + part / ratio }
}

// This cell's number among those that lie on the same coarser cell.
internal fn Point.part(self, ratio: Ratio) -> Int {
  claim 0 <= result < ratio * ratio

  @y.floor_mod(ratio) * ratio + @x.floor_mod(ratio)
}

// The rectangle that has just this cell.
internal fn Point.cell(self) -> Rect {
  require @is_in_range()

  Rect { left: @x, top: @y, right: @x + 1, bottom: @y + 1 }
}

// Whether any rectangle could have this cell.
internal fn Point.is_in_range(self) -> Bool { 0 <= @x < max_side and 0 <= @y < max_side }

pub fn Rect.width(self) -> Edge { @right - @left }
pub fn Rect.height(self) -> Edge { @bottom - @top }
pub fn Rect.area(self) -> Int { @width() * @height() }

pub fn Rect.has(self, point: Point) -> Bool {
  @left <= point.x < @right and @top <= point.y < @bottom
}

pub fn Rect.encloses(self, inner: Rect) -> Bool {
  @left <= inner.left and inner.right <= @right and @top <= inner.top and inner.bottom <= @bottom
}

pub fn Rect.overlaps(self, other: Rect) -> Bool {
  @left < other.right and other.left < @right and @top < other.bottom and other.top < @bottom
}

internal fn Rect.intersection(self, other: Rect) -> Rect {
  require @overlaps(other)

  Rect {
    left: max(@left, other.left),
    top: max(@top, other.top),
    right: min(@right, other.right),
    bottom: min(@bottom, other.bottom),
  }
}

// The smallest rectangle that encloses both.
internal fn Rect.joined(self, other: Rect) -> Rect {
  Rect {
    left: min(@left, other.left),
    top: min(@top, other.top),
    right: max(@right, other.right),
    bottom: max(@bottom, other.bottom),
  }
}

// Adds this many columns and rows on each side, as far as `bounds` has room.
internal fn Rect.grown(self, columns: Int, rows: Int, bounds: Rect) -> Rect {
  require columns >= 0 and rows >= 0 and bounds.encloses(self)

  Rect {
    left: @left - min(columns, @left - bounds.left),
    top: @top - min(rows, @top - bounds.top),
    right: @right + min(columns, bounds.right - @right),
    bottom: @bottom + min(rows, bounds.bottom - @bottom),
  }
}

// The line that a side lies on.
internal fn Rect.edge(self, side: Direction) -> Edge {
  match side {
    :left => @left
    :right => @right
    :top => @top
    :bottom => @bottom
  }
}

// Where a side starts and ends along its line.
internal fn Rect.span(self, side: Direction) -> Span {
  match side {
    :left | :right => Span { start: @top, end: @bottom }
    :top | :bottom => Span { start: @left, end: @right }
  }
}

// The cell that's just outside a side, at a place along its line.
internal fn Rect.beyond(self, side: Direction, at: Int) -> Point {
  match side {
    :left => Point { x: @left - 1, y: at }
    :right => Point { x: @right, y: at }
    :top => Point { x: at, y: @top - 1 }
    :bottom => Point { x: at, y: @bottom }
  }
}

// A cell's position, counting row by row from the top left.
internal fn Rect.offset_of(self, point: Point) -> Int {
  require @has(point)

  claim 0 <= result < @area() and @point_at(result) == point

  (point.y - @top) * @width() + (point.x - @left)
}

internal fn Rect.point_at(self, offset: Int) -> Point {
  require 0 <= offset < @area()

  claim @has(result)

  Point { x: @left + offset % @width(), y: @top + offset / @width() }
}

// Its cells, row by row.
internal fn Rect.points(self) -> List<Point> {
  claim every point: Point { result.has(point) == @has(point) } by {
    if @has(point) { prove result[@offset_of(point)] == point }
  }

  List.filled_by(@area(), offset => @point_at(offset))
}

// The same ground, in cells of the level above.
pub fn Rect.refined(self, ratio: Ratio) -> Rect {
  require @right * ratio <= max_side and @bottom * ratio <= max_side

  claim result.coarsened(ratio) == self and result.is_aligned(ratio)
  claim every point: Point { result.has(point) == @has(point.coarsened(ratio)) }

  Rect { left: @left * ratio, top: @top * ratio, right: @right * ratio, bottom: @bottom * ratio }
}

// The cells of the level below that this touches.
pub fn Rect.coarsened(self, ratio: Ratio) -> Rect {
  Rect {
    left: @left / ratio,
    top: @top / ratio,
    right: @right.ceil_div(ratio),
    bottom: @bottom.ceil_div(ratio),
  }
}

// Its edges are also edges of the coarser cells.
pub spec fn Rect.is_aligned(self, ratio: Ratio) -> Bool {
  @left % ratio == 0 and @top % ratio == 0 and @right % ratio == 0 and @bottom % ratio == 0
}

internal proof fn Rect.covers_the_same_ground(self, ratio: Ratio, point: Point) {
  require @is_aligned(ratio)

  claim @has(point) == @coarsened(ratio).has(point.coarsened(ratio))
}

pub spec fn are_disjoint(rects: [Rect]) -> Bool {
  every j in 0..rects.size {
    every i in 0..j { not rects[i].overlaps(rects[j]) }
  }
}

// The same, except that a rectangle may be listed twice.
pub spec fn are_apart(rects: [Rect]) -> Bool {
  every one in rects {
    every other in rects { one == other or not one.overlaps(other) }
  }
}

pub spec fn is_in_any(rects: [Rect], point: Point) -> Bool {
  any rect in rects { rect.has(point) }
}
