# Orchard planting lattice finder

Recovers the slanted grid behind an unordered list of tree positions, numbers its rows and
positions, and lists the vacant spots and the trees that are off the pattern.

    stet build
    tmp/main examples/pears.txt

```
origin:        (10, 20)
position step: (5, 1)
row step:      (-1, 6)
boundary:      (8, 32) (10, 20) (25, 23) (23, 35)
totals:        10 planted, 2 vacant, 1 stray, 0 outside

status   row  position   x   y
planted    1         1  10  20
planted    1         2  15  21
...
vacant     2         2  14  27
vacant     3         3  18  34
stray      -         -  17  33
```

The plan has one tree on each line, as `X Y` or `X,Y`, in whole numbers of up to 15 digits. `#`
begins a comment. With no file, or with `-`, it's read from standard input.

A spot is at origin + (position − 1) × position step + (row − 1) × row step. A **stray** is off the
grid, by however little. An **outside** tree is beyond the boundary.

By default the boundary is the convex outline of the grid's own trees, so it can't show that a corner
tree or a whole outer row is gone. To find those, list the field's corners in a file of the same
form, in any order. Trees beyond them are left out of the search.

    tmp/main examples/pears.txt --boundary examples/pears-field.txt | grep ^vacant

The exit code is 0 for a report, 1 if no grid was found, 2 for bad input or options, and 3 if the
report couldn't be written. A million trees on a grid take about 5 seconds and 330 MB. As many in
two long rows take about 20 seconds, and scattered at random about 40 seconds and 800 MB.

## How the grid is chosen
1. Count the differences from each tree to its 8 nearest neighbors, and keep the 12 commonest. Add
   the 4 commonest from one row to the next, in case the rows are far apart.
2. Reduce each pair of those to the shortest two steps that give the same grid.
3. Try each from every origin. Charge 2 for a tree that it doesn't explain and 1 for a vacancy, and
   take the cheapest.

## What's proved, and what's only tested
Proved, for every survey that finishes:
- Each planted or vacant spot is exactly where its row and position say, and no stray is on the grid.
- Every tree is in the survey exactly once, and none is made up.
- No vacancy has a tree on it.
- Reducing two steps keeps their grid, and that grid has no shorter pair.
- The same positions in any other order give the same survey.

Only tested:
- The boundary: which trees are within it, and that its vacancies are all listed and none beyond it.
  Both are compared with a slow, plain model, as is the choice of the cheapest proposed grid.
- That the orchard's real grid is among those proposed, and wins. This is a heuristic. It's tried on
  orchards with a quarter of their trees gone and a tenth moved. In a small one that has lost half,
  a coarser grid is sometimes cheaper.
- Reading the input, and printing the survey.

Overflow is checked at run time, and tested with coordinates at the ends of their range.
