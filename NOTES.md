# Notes

## Open questions about the spec
None.

## Rules that must always hold
A *given boundary* is a `--boundary` or a `--field`, and messages about the grid call either one the
boundary. A spot or a tree on a boundary's edge is within it.

1. A tree gets a row and a position only if it stands exactly that many whole steps from the origin.
2. Every tree is reported exactly once, as planted, stray or outside. With a given boundary, it's
   outside exactly if it's beyond that. Any other tree that's off the grid is a stray, wherever it
   stands.
3. The vacancies are exactly the grid's spots within the boundary that have no tree.
4. The two steps are the shortest pair that gives the grid, and shortening never changes the grid.
5. No grid that was tried costs less than the chosen one, counting its vacancies as well as the trees
   that it doesn't explain.
6. Reordering the trees, the corners of a `--boundary` or the rings of a `--field`, or reversing a
   ring or starting it elsewhere, changes neither the report nor any message, but for line numbers.
7. The warning of inner corners is given exactly if a listed corner is strictly inside a
   `--boundary`, and so never for a `--field`. It counts the distinct ones, and names the first by x
   and then y. It comes as soon as the boundary is read, so even if the plan is then refused.
8. The warning that the grid rests on one tree is given exactly if all of the planted trees but that
   one are in one line. If just three are planted, it names the first by x and then y.
9. Tags have no say in the grid, the numbering or the totals.
10. A tag is printed only beside a position that it was listed with. Whenever there's a report, every
    listed tag appears with its position, in the table or in a warning.

## Other rules

### Input
- A line of input ends in LF, CR LF or CR.
- A position that's listed more than once is one tree, and gets a warning, whatever its tags.
- With `--tags`, a line that has a comma is parted only at its commas, so `A1 0,0` has two parts. It's
  refused for the first of these: not having three parts, a bad tag, and a bad coordinate.
- In a field's file, a line of only spaces or tabs is blank. A corner that's repeated at once, or the
  first repeated at the end, counts once.
- A field is refused before the plan is read, for the first of these: it's given twice, `--boundary` is
  given too, a bad line, no ring or a ring that's all in one line, and edges that cross, touch or
  overlap. Of several rings that are in one line, the refusal names the first corner by x and then y.
  Of several pairs of edges that meet, it names the first, with each edge written from its lesser
  end. An edge runs between two listed corners, even if the next runs straight on.

### Choosing the grid
- Runs are followed from each tree through its nearest neighbor and along the commonest difference,
  and in a second round from each run's middle tree through the nearest middle of a run with that
  step. A run is stacked on any of the 8 nearest such runs of its round, if its step is one of their
  grid's two. It adds as many trees as the shorter of the two has, and the first run counts as much
  as the second.
- With no given boundary, a grid is judged within the cheapest of the four outlines below. A tie goes
  to the one that explains more trees, and then to the first. The grid's trees beyond it are `outside`
  and are charged as unexplained, as a last row is if it lies beyond three empty ones.
  1. The outline of all of its *patches*. Trees on the grid share a patch if they're within two rows
     and two positions of each other. A tree with no other that near is in none.
  2. The outline that's *grown* from the largest patch that isn't one line. It takes in the others
     from the nearest, and stops where that's cheapest. So far patches are left out if they'd bring
     over two vacancies for each of their trees. Of two patches of one size, the larger is the one
     whose first tree, by x and then y, comes first.
  3. The best that's grown in that way among all of the patches or in one part of them. A *lane* is a
     run of rows, or of positions, that no patch reaches. The patches are parted at each lane that's
     over half as wide as the widest, and so is each part in turn. Parts are compared by the trees of
     the patches that they took in, and a tie goes to the one that took more, and then to the one
     whose first corner, by x and then y, comes first.
  4. The outline that's grown among all of the patches from the one that's cheapest to report alone,
     or from the larger of two such.
- Of two grids that cost the same, the one that explains more trees wins, and then the one from the
  commoner differences, or else from the larger stack, or else with the shorter steps, and then the
  one whose first tree, by x and then y, comes first.
- A grid needs three trees that aren't in one line, and fewer than two vacancies for each planted
  spot. If none has both, there's no report. With a given boundary, the refusal suggests a closer
  one or none, unless there are under three trees within it or they're all in one line.

### Output
- Rows run along the shorter step. If the steps are as long, they run along the one that reaches
  further right, and then further up. Each step points so that its longer component is positive.
- Row 1 and position 1 are the lowest that the boundary holds. An empty row keeps its number, and a
  position means the same in every row, so a row may begin above 1, and the origin may be outside.
- A field's `boundary:` lines come before its `hole:` lines, and each kind is in order of its first
  corner. A ring is printed counterclockwise from its first corner by x and then y, without the
  corners where its edge runs straight on.
- `-` is a tag like any other, so only the status tells such a tree from a vacant spot.
- Warnings go to standard error, and change neither the report nor the exit code. Each that applies
  is given, in this order: inner corners, repeated positions, several tags, unexplained trees, and
  the one tree.
