# Orchard planting lattice finder

This command recovers the grid behind an orchard's planting plan, when all that survives is an
unordered list of tree positions. The grid may be slanted. The command numbers its rows and
positions, and lists the vacant spots and the trees that are off the pattern.

## Surveying a plan
Run `stet build` in this folder, which writes the program to tmp/main. Then give it a plan:

```sh
tmp/main <<'END'
# Three rows of three. One tree is gone, and another was planted by eye.
13 33
10 20
17 30
19 28
20 22
8 32
15 21
9 26
18 34
END
```

```
origin:        (10, 20)
position step: (5, 1)
row step:      (-1, 6)
boundary:      (8, 32) (10, 20) (20, 22) (18, 34)
totals:        8 planted, 1 vacant, 1 stray, 0 outside

status   row  position   x   y
planted    1         1  10  20
planted    1         2  15  21
planted    1         3  20  22
planted    2         1   9  26
planted    2         3  19  28
planted    3         1   8  32
planted    3         2  13  33
planted    3         3  18  34
vacant     2         2  14  27
stray      -         -  17  30
```

The plan has one tree on each line, as `X Y` or `X,Y`, in whole numbers of up to 15 digits. `#`
begins a comment. To read a plan from a file, name it, as in `tmp/main examples/pears.txt`. With no
file, or with `-`, it's read from standard input.

A spot is at origin + (position − 1) × position step + (row − 1) × row step. Each spot within the
boundary is **planted** or **vacant**. A **stray** is a tree that's off the grid, by however little.
An **outside** tree is beyond the boundary.

## Giving a boundary
By default the boundary is the convex outline of the grid's own trees, without any that lie far from
the rest. So it can't show that a corner tree or a whole outer row is gone. To find those, list the
orchard's corners in any order, in a file of the same form as a plan, and give it with `--boundary`
(`-b`). Here the fence has room for a fifth tree in each row:

```sh
tmp/main examples/pears.txt --boundary examples/pears-field.txt | grep ^vacant
```

```
vacant     1         5  30  24
vacant     2         2  14  27
vacant     2         5  29  30
vacant     3         3  18  34
vacant     3         5  28  36
```

Trees beyond that boundary are left out of the search. It's convex too, so the inner corner of an L
is ignored, with a warning, and spots in the notch may be listed as vacant.

Keep the boundary close. Where over half of the spots are empty, whether from losses or from a
generous boundary or field, a coarser grid may win, and not always with a warning. If no grid fills
over a third of the boundary, the plan is refused.

## Giving a field of any shape
For a field with notches, ponds or several parcels, give its true outlines with `--field` (`-f`)
instead. That file lists rings, with blank lines between them. A ring is the corners of an outline
in order, either way round. The file examples/apples-field.txt has an L with a pond:

```
# An L, with its corners in order.
-2 -2
27 -2
27 14
12 14
12 26
-2 26

# The pond.
3 4
12 4
12 8
3 8
```

```sh
tmp/main examples/apples.txt --field examples/apples-field.txt | grep -v ^planted
```

```
origin:        (0, 0)
position step: (5, 0)
row step:      (0, 6)
boundary:      (-2, -2) (27, -2) (27, 14) (12, 14) (12, 26) (-2, 26)
hole:          (3, 4) (12, 4) (12, 8) (3, 8)
totals:        21 planted, 1 vacant, 0 stray, 1 outside

status   row  position   x   y
vacant     2         5  20   6
outside    -         -  10   6
```

A ring that's inside no other is a parcel, a ring inside a parcel is a hole, a ring inside a hole is
a parcel again, and so on. The field is the parcels without their holes, and every edge belongs to
it. It's used as a given boundary is, so a tree in a hole or a notch is outside, and no spot there is
vacant. One grid covers all of the parcels, and its numbers run on across the gaps. Each ring needs
three corners that aren't in one line, and edges may not cross or touch, except where one joins the
next.

A second `--field` or `--boundary` is refused, so list all of a field's parcels in one file.

## Tagging the trees
To carry each tree's tag into the report, give `--tags` (`-t`), and write each line of the plan as
`TAG X Y` or `TAG,X,Y`, as examples/cherries.txt does:

```
A-01 0 0
A-02 5 0
A-03 10 0
B-01 0 6
B-03 10 6
seedling 4 7
```

```sh
tmp/main examples/cherries.txt --tags
```

```
origin:        (0, 0)
position step: (5, 0)
row step:      (0, 6)
boundary:      (0, 0) (10, 0) (10, 6) (0, 6)
totals:        5 planted, 1 vacant, 1 stray, 0 outside

status   row  position   x  y  tag
planted    1         1   0  0  A-01
planted    1         2   5  0  A-02
planted    1         3  10  0  A-03
planted    2         1   0  6  B-01
planted    2         3  10  6  B-03
vacant     2         2   5  6  -
stray      -         -   4  7  seedling
```

A tag is 1 to 32 characters from `A-Z`, `a-z`, `0-9`, `-`, `_`, `.` and `/`, and several trees may
have the same one. A position that's listed with several tags is still one tree, and the table shows
the first of them in ASCII order. Each such position gets a warning, in order of x and then y, even
if no grid is found:

    orchard: warning: (0, 6) has several tags: B-01, B-02

The files of `--boundary` and `--field` have no tags. A repeated `--tags` is accepted, and changes
nothing.

## Warnings and exit codes
If even the best grid leaves over a third of the trees unexplained, the report comes with a warning.
Trees beyond a given boundary or field aren't counted for that.

If all of the planted trees but one are in one line, the grid rests on that one, and a warning names
it. It may be the last of a second row, or just a tree that's out of line.

The exit code is 0 for a report, 1 if no grid was found, 2 for bad input or options, and 3 if the
report couldn't be written. If its reader stops early, as `head` does, it ends quietly with 141.

## Time and memory
| A million trees that are | Take |
|-|-|
| on one grid | about 5 seconds and 350 MB |
| on a grid with half of its spots vacant | about 7 seconds and 600 MB |
| in twin-row beds | about 12 seconds |
| in two long rows | up to 30 seconds |
| scattered at random, or in many far blocks | up to 90 seconds and 800 MB |
| in one block, with each coordinate off by up to 1 | about 119 seconds |
| in one block that was turned, and rounded to whole numbers | about 144 seconds |
| scattered thickly within each of many far blocks, with no field given | sometimes over 3 minutes |

A million tags of 32 characters add about a second and 200 MB.

Two single lines of trees that cross are slower still. They take about 8 seconds for 100,000 trees in
all, and that time grows with the square of the number of trees.

A field of 1,000 corners usually adds nothing to the time, and at worst has about doubled it. Empty
ground costs no time. A field costs more if a row crosses many of its edges, so a star of 5,000
corners adds about 2 seconds and 250 MB. But a field of 50,000 corners along two north-south fences
takes about 7 seconds, though a row crosses just two edges. That time grows with the square of the
number of corners.

## How the grid is chosen
1. Count the differences from each tree to its 8 nearest neighbors, and keep the 12 commonest. Add
   the 4 commonest from one row to the next, in case the rows are far apart. That looks past
   any shorter lines of strays between them.
2. Reduce each pair of those to the shortest two steps that give the same grid.
3. Add the 8 pairs of steps that have the largest *stacks*. A stack is a series of unbroken runs of
   trees, side by side on one grid, such as a block or one row of each bed.
4. Try each from every origin. Charge 2 for a tree that it doesn't explain and 1 for a vacancy, and
   take the cheapest.

With no given boundary, trees far away on the orchard's own grid are left outside if that's cheaper.
To find the cheapest of several plantings on one grid, the plan is parted at its widest lanes of
empty rows or positions, again and again. An outline is also grown from the patch of trees that's
cheapest to report alone, which finds a block inside a hedge.

So these plans are meant to cost no more than their obvious answers:

| Plan | The report costs no more than |
|-|-|
| Evenly spaced, full beds of two or three rows, straight or slanted | one row of each bed, with the other rows as strays |
| A full block, with a hedge over two rows or positions away on any of its sides | the block alone |
| A few full blocks far apart | the largest alone |

The search can still miss a cheaper report in the plans below. Where other plantings mislead it,
`--boundary` or `--field` will shut them out.
- The beds have lost trees, differ in length, are unevenly spaced or have over three rows.
- A block's steps are rare in the plan, and 8 other pairs have stacks as large. Losses make that
  likelier, as they break up its runs.
- A hedge is within two rows and two positions of the block, counted in the grid's shortest steps.
  They're then outlined together.
- A block's rows are shorter than the gap between them, and a much denser hedge of several lines
  runs close past their ends.
- A block slants so steeply that each row begins over two positions beyond the end of the last, and
  other trees are on its grid.
- The orchard has lanes of its own, and no straight lane, at least twice as wide, parts it from far
  trees on its grid.
- Reporting such far trees instead would cost only a little more, and the orchard has lone trees in
  its lanes, which aren't counted when parts are compared.

## What's proved, and what's only tested
The proofs are about the survey: the grid, the boundary and the lists, before they're printed. They
hold for coordinates of any size, on every run that finishes. Most are claims on `survey` in
src/survey.stet, and their lemmas are in src/proofs/.

**It isn't proved that the grid is the orchard's real one, or the cheapest of all.** It's compared
only with the pairs of steps that stages 1 to 3 propose, and those can miss a cheaper grid.

Below, a tree is a position, however often and with whatever tags it's listed. The searched trees
are those within the given boundary, or all of them if none is given. With `--field`, "within the
boundary" means in the field: on an edge of a ring, or where a line due east crosses an odd number
of edges. Those proofs rely on the order of the edges along each row, which is checked on every run.

These things are proved of the lists and the boundary:
- Each planted or vacant spot is exactly where its row and position say, and no stray is on the grid.
- Every tree is in the survey exactly once, and none is made up. Planted trees are within the
  boundary, and outside ones are beyond it. Every tree beyond a given boundary is outside.
- Every spot of the grid that's within the boundary and has no tree is listed as vacant, once.
  Nothing else is.
- The boundary is the given field, or the convex outline of the given corners.
- With neither, it's a convex outline of some of the grid's own trees. The grid's *whole outline*
  goes round all of its trees that have another within two rows and two positions. A smaller one is
  used only if it's cheaper.

These are proved of the grid:
- Its two steps aren't parallel, and no shorter pair gives the same grid. Reducing two steps keeps
  their grid.
- Its steps are a proposed pair. At 2 for each searched tree that it doesn't explain and 1 for each
  vacancy, no rival costs less, and none that costs the same explains more trees. A rival is the
  grid of any proposed pair through any searched tree, charged within the given boundary or else
  its whole outline. It doesn't count if its trees within that boundary or outline are in one line.
- No grid is found only if there are under three searched trees, they're all in one line, or no
  rival costs less than leaving them all unexplained. The refusal gives the right one of these reasons.

These are proved of what the warnings report:
- The inner corners are just the corners of a `--boundary` that are strictly inside it, once each.
  The first is the least by x and then y.
- The grid is marked as doubtful exactly if over a third of the searched trees are unexplained.
- A planted tree is named as the one that the grid rests on exactly if the other planted trees are
  in one line. If that's so of several, it's the first by x and then y.

These are proved of the input's order:
- The same positions, and the same corners of a `--boundary`, in any other order give the same
  survey, or the same refusal, and the same inner corners.
- Reordering a field's rings, reversing one or starting it elsewhere doesn't change which points are
  in the field.

These are proved of `--tags`:
- Each tree keeps one tag, and no other position has any. It's the first in ASCII order of those
  that the tree was listed with, whatever the order of the lines.
- Each line of the table pairs its x and y with that position's own tag, or with `-` if it has none.
- No tag is lost: each is kept for the table, or is in the list that the warnings are printed from.
  That list has just the tags of the positions that have several, once each, by position and tag.

The rest is only tested:
- Tests check that the input and its tags are read correctly, and handed to the proved code.
- They check the printing of the survey and its warnings, and the exit codes. That includes giving
  each of the survey's trees and vacancies one line of the table, with the right status, numbers, x
  and y.
- They check that `--tags` adds a column and its warnings, and changes nothing else. The survey is
  given only the positions.
- They check which pairs of steps are proposed, with the numbers above. The proofs say only that some
  pair is, unless the trees are in one line.
- They check which far patches of trees an outline leaves out, and that no rival would win by leaving
  out its own far patches.
- They check which grid wins if two cost the same and explain as many trees, which way the steps
  point, that rows and positions begin at 1, and the order of the lists and of the corners.
- They check which rings are refused and why, which are printed as parcels and as holes, and with
  what corners, and that rings which aren't refused always pass the check of their edges' order.
- They check that the whole report and every message stay the same however the rings are listed.
- They check that the orchard's real grid is usually proposed, and wins. It's tried on orchards with
  a quarter of their trees gone and a tenth moved. In a small one that has lost half, a coarser grid
  is sometimes cheaper. It's also tried with runs of strays between hedges, and with blocks of trees
  far away on the same grid, which may be larger than each piece between its lanes.
- They check the cost bounds for beds, hedges and far blocks, on drawn plans in src/costs.tests. That
  file also checks that 80 jumbled plans cost no more than they used to.

The whole survey, each refusal and the printed report are also compared with a slow, plain model in
src/model.tests and src/ring_model.tests, which sees only the input. It takes coordinates from -9 to
9, and its surveys are also enlarged and moved to the ends of the range. The scripts in test/ run a
million spots, a million tagged trees, a million in twin rows and in three blocks, a million between lanes,
fields of 1,000 corners, a boundary of 20,000, and reports that can't be written.

It isn't proved that a run finishes. Overflow is checked at run time, where it would stop the
program before it printed a report, and is tested with coordinates at the ends of their range.
