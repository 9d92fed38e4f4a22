# Notes

## Open questions
- **What does "the minimum size" limit?** Here it's the shortest side that a patch may have. So
  cutting stops once either half would fall below it, and a patch that misses the fill target can
  have sides of up to twice the minimum, less one. The other reading cuts on until no side is above
  the minimum, and leaves slivers. The two agree when the minimum is 1.
- **How many dimensions?** Two, since the spec speaks of rectangles and maps.
- **What is a location?** A pair of whole numbers, counted in cells of the finest level that the
  grid may have, so that no rounding decides which cell it's in.
- **Should a grid that's too large for memory be refused?** The spec gives no limit, so there's none,
  and such a call runs out of memory. Two flags can do it, with many levels and a fill target of 0.
  An option for the most cells would make that a failure.
- **Should a sum be refused when only a step on the way to it overflows?** It is, since amounts are
  added two at a time. So the total of the largest Int, 1 and -1 fails, though it fits. A third
  function on `Amount`, which adds a whole list, would let an Int's sums be exact.
- **Should a write's time depend on the ratio?** It does, since the block is added up again. Adding
  just the change to the cells under it would be quicker at ratios in the hundreds, but the sums of
  floats would drift from their cells, and `set` would need amounts that can be subtracted.

## Rules that must always hold
1. Every cell that I flag is covered by finer cells.
2. Patches on one level never overlap.
3. Every patch lies within the level below.
4. Every patch meets the fill target, or is too small to cut.
5. With whole numbers, refining and coarsening never lose or invent anything.
6. Reading a location gives me the finest cell there.
7. Regridding leaves my amounts alone in every cell that's still there.
8. A patch that meets the fill target is never cut, and none is below the minimum size if the grid
   has room for it.
9. My grid keeps the size and options that I gave it.
10. What I add at a location goes to the finest cell there and to the total, and to no other finest
    cell.
11. With whole numbers, the finest cells that I'm shown add up to the total.

## Other rules
- A flag that's given twice counts once.
- A patch lies within a single patch of the level below, so a cluster that spans two gets two.
- A patch is trimmed to its flags, and then grown back around them to the minimum size. It's thinner
  only if the whole grid is, in cells of the level below.
- A cut goes through a gap in the flags if there is one, or else along their sharpest edge, or else
  through the middle. It stays out of the outer eighth of a side.
- Sums are taken row by row, and `Overflow` is reported if any sum on the way doesn't fit, even when
  later negative amounts would bring it back. So `total` can fail though every cell fits.
- A sum of finite floats that would be infinite is an `Overflow`. An infinity or a NaN that you put
  in is accepted, and carries into every sum that it's part of.
