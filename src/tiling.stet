// The finest cells tile the grid: every location is in exactly one of them.

import ./amount { Amount }
import ./frame { Cell, Frame }
import ./geometry { Point }
import ./hierarchy { are_nested, has_finer, is_finest }
import ./level { Level }
import ./transfer { covers_whole_blocks }

// The finest cell at a location. The search starts from the level `near`, so it takes two lookups
// if that's the cell's level, however many levels there are.
pub fn finest_near<T: Amount>(
  levels: [Level<T>],
  frame: Frame,
  location: Point,
  near: Int,
) -> Cell {
  proved require fill_frame(levels, frame) and 0 <= near < levels.size
  proved require frame.locations().has(location)

  claim is_tile(levels, frame, result) and frame.footprint(result).has(location)
  claim never panics
  claim terminates

  proof frame.spans_its_locations(0, location)
  var n = near
  while not reaches(levels, frame, n, location) {
    decreases n

    n -= 1
  }

  while n + 1 < levels.size and reaches(levels, frame, n + 1, location) {
    decreases levels.size - n

    n += 1
  }

  proof if n + 1 < levels.size {
    frame.cells_are_stacked(n + 1, location)
    covers_whole_blocks(levels[n + 1].layout, frame.ratio)
  }

  frame.cell_at(n, location)
}

// Whether a patch of level `n` lies over a location.
fn reaches<T: Amount>(levels: [Level<T>], frame: Frame, n: Int, location: Point) -> Bool {
  require 0 <= n < levels.size and levels.size == frame.bounds.size

  levels[n].layout.has(frame.cell_at(n, location).point())
}

// The coarse level is the whole frame, and each other one lies within the level below.
pub spec fn fill_frame<T: Amount>(levels: [Level<T>], frame: Frame) -> Bool {
  levels.size == frame.bounds.size
    and levels[0].layout.patches == [frame.bounds[0]]
    and are_nested(levels, frame.ratio)
}

// A finest cell. Every one is in the frame, but saying so lets a claim ask for its footprint.
pub spec fn is_tile<T: Amount>(levels: [Level<T>], frame: Frame, cell: Cell) -> Bool {
  frame.has(cell) and is_finest(levels, cell, frame.ratio)
}

pub proof fn is_in_frame<T: Amount>(levels: [Level<T>], frame: Frame, n: Int, point: Point) {
  require fill_frame(levels, frame) and 0 <= n < levels.size and levels[n].layout.covers(point)
  decreases n

  claim frame.bounds[n].has(point)

  if n > 0 {
    covers_whole_blocks(levels[n].layout, frame.ratio)
    is_in_frame(levels, frame, n - 1, point.coarsened(frame.ratio))
    frame.bounds[n].covers_the_same_ground(frame.ratio, point)
  }
}

pub proof fn tiles_dont_overlap<T: Amount>(
  levels: [Level<T>],
  frame: Frame,
  one: Cell,
  other: Cell,
) {
  require fill_frame(levels, frame)
    and is_tile(levels, frame, one)
    and is_tile(levels, frame, other)

  claim one == other or not frame.footprint(one).overlaps(frame.footprint(other))

  (here, there) = (frame.footprint(one), frame.footprint(other))
  if here.overlaps(there) {
    corner = Point { x: max(here.left, there.left), y: max(here.top, there.top) }
    if one.level < other.level {
      is_covered_below(levels, frame, other.level, one.level, corner)
    }

    if other.level < one.level {
      is_covered_below(levels, frame, one.level, other.level, corner)
    }
  }
}

// If a level reaches a location, then the cell there on any lower level is covered.
proof fn is_covered_below<T: Amount>(
  levels: [Level<T>],
  frame: Frame,
  n: Int,
  lower: Int,
  location: Point,
) {
  require fill_frame(levels, frame) and 0 <= lower < n < levels.size
  require levels[n].layout.covers(frame.cell_at(n, location).point())
  decreases n

  claim has_finer(levels, lower, frame.cell_at(lower, location).point(), frame.ratio)

  frame.cells_are_stacked(n, location)
  covers_whole_blocks(levels[n].layout, frame.ratio)
  if lower < n - 1 { is_covered_below(levels, frame, n - 1, lower, location) }
}
