# Reviews

## 2027-01-08, after "Add detail at one place, and keep the rest"
There are three bugs, all in where `add_detail` puts patches. I saw no lost amount, wrong total or
panic. A cell is (level, x, y), and a patch is [left, top, right, bottom]. Options that aren't named
are at their defaults, and times are from `stet build`.

### 1. One flag can take minutes, and recut nearly every patch
**Input.** Make 160 by 160 coarse cells with `min_side: 5`. For each x and y from 2 to 157 where
x - 5y + 8 is a multiple of 27, row by row, call `add_detail` with just (0,x,y). Those are sites on a
slightly tilted lattice, and give 902 patches of 10 by 10 with small holes between them. Then add
detail at (0,90,71), which is in a hole.

**Right answer.** It should take well under a second, add about the 100 cells that a regrid with that
flag would, and leave distant patches alone. The ticket wants finer cells "at once", "about as little
as a regrid", and old patches left alone "as far as you can". README.md says that the time goes with
the finer cells, and a regrid that flags all of this grid's covered cells takes 4 ms.

**What it did.** It took 109 s, and 120 s on a second run. It added 10,348 cells, and replaced 861 of
the 902 patches. With the same lattice, from 2 to the side less 3:

| Side | Flag | Time | Cells added | Old patches replaced |
|-|-|-|-|-|
| 80 | (0,38,39) | 1.9 s | 2,080 | 161 of 214 |
| 80 | (0,36,44) | 1.6 s | 4,200, which refines the whole grid | 214 of 214 |
| 120 | (0,63,71) | 18 s | 5,908 | 467 of 499 |
| 200 | (0,90,98) | 295 s | 17,200 | 1,416 of 1,424 |
| 240 | (0,117,125) | stopped after 400 s | | |

A far smaller answer exists. On the side of 80, the flag (0,39,39) covers (0,38,39) too, and takes
30 ms, adds 240 cells and replaces 28 patches.

The default options show it more mildly. On 200 by 200, add (0,x,y) in the same way for x and y from
0 to 198 where x - 2y is a multiple of 5. Then (0,102,100) adds 400 cells, against a regrid's 16, and
replaces 51 patches. I met this only on lattices that were added a flag at a time, and not on random
grids or on lattices that a regrid made.

### 2. One coarse flag can double the finer levels far away
README.md and NOTES.md name this gap, so **the owner should decide** whether it may stay. It's the
harm that the ticket was filed about, and it comes with the default fit.

**Input.** Make 1,000 by 8 coarse cells with 3 levels. Regrid with every coarse cell whose x is 1 or
more, and every level 1 cell with x from 4 to 1,999 and y of 3 or 4. That's a flooded strip with a
finer channel along it: [2,0,2000,16] on level 1, and [8,6,4000,10] on level 2. Then add detail at
(0,0,0).

**Right answer.** About the 16 cells that a regrid with that flag gives, as the ticket asks, and no
change on level 2. Growing the one patch to [0,0,2000,16] adds 32 cells and keeps every rule. It's
what the call gives if all eight cells of that column are flagged.

**What it did.** It added 15,976 cells, which is about 1,000 times a regrid's. Level 2 doubled, and its
one patch became 1,996, out to the far end of the grid. At a width of 10,000, it added 159,976. With 5
levels, and the channel flagged on level 3 (x from 16 to 7,999, y of 15 or 16), it added 111,784, and
left 13,975 patches where there had been 4.

### 3. An old patch changes, though every flag has room (minor)
**Input.** Make 8 by 6 coarse cells, and regrid with (0,7,3) and (0,3,5), which gives [12,6,16,10] and
[6,8,10,12]. Then add detail at (0,5,1) and (0,5,3) in one call.

**Right answer.** Both old patches stay, since README.md says that they do "unless a flag is in a gap
that has no room for a patch of the minimum size". There's room for [8,4,12,8] and [10,0,14,4], which
is what two calls give, with (0,5,3) first.

**What it did.** It added [10,2,14,6], and replaced [12,6,16,10] with [10,6,16,10]. That adds no more
cells, so it only matters to a caller who relies on that sentence. It happened in 42 of 150,000 random
calls on this grid.

### What else I tried, and found nothing in
- 12,000 random grids, with 2 to 4 levels, ratios of 2 and 3, minimum sides of 1 to 5 and fill targets
  of 0 to 100. Repeating a call, or shuffling and repeating its flags, changed no patch. With no finer
  cells, the patches were a regrid's. No call added over 2.4 times what a regrid would.
- 1,500 single flags beside a ring-shaped front. None added more than a regrid would.
- Times for crowded random grids with minimum sides of 2 to 32, and for flags all around a patch of
  16 million cells. No call took over 3.3 s.
- 3,000 limited steps on grids that `add_detail` made, against a model of my own, with debts and
  outflows at both ends of an `Int`. The same steps in floats kept the total, and overdrew no cell.
- demo/flood.stet prints what README.md shows.

## 2027-01-08, a second review of the same code
I looked where the review above didn't. There's one new bug, and one named gap for the owner to
decide. Cells and patches are written as above, and options that aren't named are at their defaults.

### 1. A flag at a patch's corner adds cells along its whole side
**Input.** Make 1,000 by 1,000 coarse cells. Regrid with every coarse cell whose x and y are from 1 to
998, which gives [2,2,1998,1998]. Then add detail at (0,0,0).

**Right answer.** About the 16 cells that a regrid with that flag gives, and no new patch far from it,
as the ticket asks. That's possible: adding detail at (0,1,0) and then at (0,0,0) adds 16 cells in all,
and leaves just [0,0,6,4], [2,4,6,1998] and [6,2,1998,1998].

**What it did.** It added 4,000 cells, which is 250 times as many, and the one patch became 487. It
refined the whole top row but for its last cell.

It needn't be at the grid's edge. With 3 levels, regrid with every level 1 cell whose x and y are from
501 to 1,498, which is a square lake in the middle. Then a flag at any of its corners, (1,500,500),
(1,1499,500), (1,500,1499) or (1,1499,1499), adds 4,000 cells and leaves 487 patches on level 2. A
regrid with (1,500,500) gives 32 cells, and adding (1,501,500) and then (1,500,500) adds 16.

README.md's warning about a long, thin piece can be read to cover this. But it isn't bug 2 above, or
the second open question in NOTES.md, since no finer patch lies on the one that's divided. Settling
that question would leave this as it is.

### 2. One answer of NaN spreads over the grid, and every step succeeds
README.md and NOTES.md name this gap, so **the owner should decide** whether it may stay.

**Input.** Make 4 by 1 coarse cells of 0.0, and set (0,0,0) to 100.0. Call `flow_limited` twice, with
walls on the outer borders and `(first - second) / (first + second)` on the others. That's
0.0 / 0.0 between two dry cells, an easy slip in a flood model.

**Right answer.** A cell that held zero "gives nothing", so a user could expect nothing to cross
between two dry cells, and the total to stay 100. Or the step could fail and change nothing.

**What it did.** The first step left 99, NaN, NaN and NaN, and the second left only NaN. Both
succeeded, and returned 0 as the net amount, so a caller who watches that sees nothing wrong.

### What else I tried, and found nothing in
- A separate program that takes the package by `stet add`. README.md's `Flood` runs, proves and
  releases there. A type that gives all to its first cell proves with its own `unit_shares`, and so
  does one with no `units`. Two types that lose units fail their proofs, as README.md says.
- 9,000 random regrids and additions, against a model of my own: each new cell's share, `flags_where`,
  the order of borders, and what a plain step asks its rule and moves.
- 2,000 regrids of 16 separate rectangles, at a fill of 100 and a minimum side of 1. Each gave 16
  patches, with no spare cell.
- Times for regrids, visits, maps and limited steps on 14 grids, with checkerboards, stripes, nested
  squares, a diagonal, sides of a million and 32 levels. The slowest call took 3 s, for 5.4 million
  finest cells.
- 12 floods whose fronts spread until they filled the grid, with `add_detail` at each step. No call
  took over 60 ms, so these don't meet bug 1 above.
- Memory. A step took 95 to 200 bytes for each finest cell, as README.md says.
- 5,000 rounds of a regrid and a limited step of floats, at each of the ratios 2, 3 and 7. A total of
  2.4 drifted by under 1e-13.
- A regrid and then a step that moves nothing, at both ends of an `Int`. The total stayed. With floats,
  5e-324 becomes 0, and the largest one makes the step overflow at ratios of 3, 5 and 7. I count those
  as rounding.
