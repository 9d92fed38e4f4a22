# Reviews

## 2027-01-08, after "Add detail at one place, and keep the rest"
There are three bugs, all in where `add_detail` puts patches. I saw no lost amount, wrong total or
panic. A cell is (level, x, y), and a patch is [left, top, right, bottom]. Options that aren't named
are at their defaults, and times are from `stet build`.

### 1. One flag can take minutes, and recut nearly every patch
**Input.** Make 160 by 160 coarse cells with `min_side: 5`. For each x and y from 2 to 157 where
x - 5y + 8 is a multiple of 27, row by row, call `add_detail` with just (0,x,y). Those are sites on a
slightly tilted lattice, and give 902 patches of 10 by 10 with small holes between them. Then add
detail at (0,90,71), which is in a hole.

**Right answer.** It should take well under a second, add about the 100 cells that a regrid with that
flag would, and leave distant patches alone. The ticket wants finer cells "at once", "about as little
as a regrid", and old patches left alone "as far as you can". README.md says that the time goes with
the finer cells, and a regrid that flags all of this grid's covered cells takes 4 ms.

**What it did.** It took 109 s, and 120 s on a second run. It added 10,348 cells, and replaced 861 of
the 902 patches. With the same lattice, from 2 to the side less 3:

| Side | Flag | Time | Cells added | Old patches replaced |
|-|-|-|-|-|
| 80 | (0,38,39) | 1.9 s | 2,080 | 161 of 214 |
| 80 | (0,36,44) | 1.6 s | 4,200, which refines the whole grid | 214 of 214 |
| 120 | (0,63,71) | 18 s | 5,908 | 467 of 499 |
| 200 | (0,90,98) | 295 s | 17,200 | 1,416 of 1,424 |
| 240 | (0,117,125) | stopped after 400 s | | |

A far smaller answer exists. On the side of 80, the flag (0,39,39) covers (0,38,39) too, and takes
30 ms, adds 240 cells and replaces 28 patches.

The default options show it more mildly. On 200 by 200, add (0,x,y) in the same way for x and y from
0 to 198 where x - 2y is a multiple of 5. Then (0,102,100) adds 400 cells, against a regrid's 16, and
replaces 51 patches. I met this only on lattices that were added a flag at a time, and not on random
grids or on lattices that a regrid made.

### 2. One coarse flag can double the finer levels far away
README.md and NOTES.md name this gap, so **the owner should decide** whether it may stay. It's the
harm that the ticket was filed about, and it comes with the default fit.

**Input.** Make 1,000 by 8 coarse cells with 3 levels. Regrid with every coarse cell whose x is 1 or
more, and every level 1 cell with x from 4 to 1,999 and y of 3 or 4. That's a flooded strip with a
finer channel along it: [2,0,2000,16] on level 1, and [8,6,4000,10] on level 2. Then add detail at
(0,0,0).

**Right answer.** About the 16 cells that a regrid with that flag gives, as the ticket asks, and no
change on level 2. Growing the one patch to [0,0,2000,16] adds 32 cells and keeps every rule. It's
what the call gives if all eight cells of that column are flagged.

**What it did.** It added 15,976 cells, which is about 1,000 times a regrid's. Level 2 doubled, and its
one patch became 1,996, out to the far end of the grid. At a width of 10,000, it added 159,976. With 5
levels, and the channel flagged on level 3 (x from 16 to 7,999, y of 15 or 16), it added 111,784, and
left 13,975 patches where there had been 4.

### 3. An old patch changes, though every flag has room (minor)
**Input.** Make 8 by 6 coarse cells, and regrid with (0,7,3) and (0,3,5), which gives [12,6,16,10] and
[6,8,10,12]. Then add detail at (0,5,1) and (0,5,3) in one call.

**Right answer.** Both old patches stay, since README.md says that they do "unless a flag is in a gap
that has no room for a patch of the minimum size". There's room for [8,4,12,8] and [10,0,14,4], which
is what two calls give, with (0,5,3) first.

**What it did.** It added [10,2,14,6], and replaced [12,6,16,10] with [10,6,16,10]. That adds no more
cells, so it only matters to a caller who relies on that sentence. It happened in 42 of 150,000 random
calls on this grid.

### What else I tried, and found nothing in
- 12,000 random grids, with 2 to 4 levels, ratios of 2 and 3, minimum sides of 1 to 5 and fill targets
  of 0 to 100. Repeating a call, or shuffling and repeating its flags, changed no patch. With no finer
  cells, the patches were a regrid's. No call added over 2.4 times what a regrid would.
- 1,500 single flags beside a ring-shaped front. None added more than a regrid would.
- Times for crowded random grids with minimum sides of 2 to 32, and for flags all around a patch of
  16 million cells. No call took over 3.3 s.
- 3,000 limited steps on grids that `add_detail` made, against a model of my own, with debts and
  outflows at both ends of an `Int`. The same steps in floats kept the total, and overdrew no cell.
- demo/flood.stet prints what README.md shows.
