# Notes

## Rules that must always hold
1. Every cell that I flag is covered by finer cells.
2. Patches on one level never overlap, and each lies within the level below.
3. Every patch meets the fill target or is too small to cut, and a regrid never cuts one that meets
   it. When I add detail, the cells that were covered already count as flagged. No patch is below
   the minimum size if the grid has room for it.
4. My grid keeps the size and options that I gave it.
5. Reading a location gives me the finest cell there. What I add at a location goes to that cell and
   to the total, and to no other finest cell.
6. Regridding and adding detail leave my amounts alone in every cell that's still there, and adding
   detail never takes a cell away.
7. With whole numbers, refining and coarsening never lose or invent anything, and the finest cells
   that I'm shown add up to the total.
8. Adding detail with the same flags a second time changes nothing.
9. A lone flag that has room changes no old patch.
10. What one flag adds stays near it, however large the grid or the patches beside it are, but for
    the limits that README.md gives.
11. A finest cell's borders cover its four sides exactly once, and both neighbors see the same
    border.
12. With whole numbers, the total before a step is exactly the total after it plus the net amount
    that left.
13. A limited step never takes a finest cell from zero or more to below zero.
14. A step of floats whose rule answers NaN fails, and changes nothing.

## Other rules
- A flag that's given twice counts once, and the order of flags doesn't matter.
- A patch is trimmed to its flags, and then grown back around them to the minimum size.
- A cut goes through a gap in the flags if there is one, or else along their sharpest edge, or else
  through the middle. It stays out of the outer eighth of a side.
- Sums are taken row by row, and `Overflow` is reported if any sum on the way doesn't fit, even when
  later negative amounts would bring it back. So the total of the largest Int, 1 and -1 fails.
- A sum of finite floats that would be infinite is an `Overflow`. An infinity or a NaN that you put
  in a cell is accepted, and carries into every sum that it's part of.
- The sums of floats never drift from their cells, however many writes there are.
- A step makes its moves in the order of their borders, and adds up the net amount in that order.
- In a limited step of floats, a cell's last outflows are trimmed by what rounding would have it give
  beyond what it held.
- In a limited step, an infinite outflow counts as the largest float. A cell that holds NaN gives
  nothing.
