# Notes

## Open questions
None.

## Rules that must always hold
1. Every cell that I flag is covered by finer cells.
2. Patches on one level never overlap.
3. Every patch lies within the level below.
4. Every patch meets the fill target, or is too small to cut. When I add detail, the cells that were
   covered already count as flagged.
5. With whole numbers, refining and coarsening never lose or invent anything.
6. Reading a location gives me the finest cell there.
7. Regridding leaves my amounts alone in every cell that's still there.
8. When a regrid covers its flags, it never cuts a patch that meets the fill target. No patch is
   below the minimum size if the grid has room for it.
9. My grid keeps the size and options that I gave it.
10. What I add at a location goes to the finest cell there and to the total, and to no other finest
    cell.
11. With whole numbers, the finest cells that I'm shown add up to the total.
12. With whole numbers, the total before a step is exactly the total after it plus the net amount
    that left.
13. A finest cell's borders cover its four sides exactly once, and both neighbors see the same
    border.
14. A limited step never takes a finest cell from zero or more to below zero.
15. Adding detail never takes a cell away, or changes the amount in one that was there.
16. Adding detail with the same flags a second time changes nothing.
17. A step of floats whose rule answers NaN fails, and changes nothing.
18. What one flag adds stays near it, however large the grid or the patches beside it are, but for
    the limits that README.md gives.
19. A lone flag that has room changes no old patch.

## Other rules
- A grid has two dimensions.
- A location is a pair of whole numbers, counted in cells of the finest level that the grid may
  have, so no rounding decides which cell it's in.
- The minimum size is the shortest side that a patch may have. Cutting stops once either half would
  fall below it, so a patch that misses the fill target can have sides of up to twice the minimum,
  less one.
- A grid that's too large for memory isn't refused, and the call runs out of memory. There's to be
  no option for the most cells.
- A write adds up its block again on each level, so its time depends on the ratio, and the sums of
  floats never drift from their cells.
- A flag that's given twice counts once, and the order of flags doesn't matter.
- Adding detail may grow, divide or replace old patches where a flag has no room otherwise.
- Adding detail may leave a patch lying across several patches of the level below. A regrid puts
  each on a single one, so a cluster that spans two gets two.
- A patch is trimmed to its flags, and then grown back around them to the minimum size. It's thinner
  only if the whole grid is, in cells of the level below.
- A cut goes through a gap in the flags if there is one, or else along their sharpest edge, or else
  through the middle. It stays out of the outer eighth of a side.
- Sums are taken row by row, and `Overflow` is reported if any sum on the way doesn't fit, even when
  later negative amounts would bring it back. So the total of the largest Int, 1 and -1 fails.
- A sum of finite floats that would be infinite is an `Overflow`. An infinity or a NaN that you put
  in a cell is accepted, and carries into every sum that it's part of.
- A step makes its moves in the order of their borders, and adds up the net amount in that order. It
  overflows if a cell's amount or the net amount doesn't fit on the way. A cell's outflows in a
  limited step may add up to any size.
- In a limited step of floats, a cell's last outflows are trimmed by what rounding would have it give
  beyond what it held. A cell that runs dry may keep a trace.
- In a limited step, an infinite outflow counts as the largest float. A cell that holds NaN gives
  nothing.
