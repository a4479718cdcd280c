# Notes

## Open questions about the spec
None.

## Rules that must always hold
1. A tree gets a row and a position only if it stands exactly that many whole steps from the origin.
2. Every tree is reported exactly once, as planted or as unexplained. With `--field`, it's outside
   exactly if it isn't in the field.
3. The vacancies are exactly the grid's spots within the boundary, or in the field, that have no tree.
4. The two steps are the shortest pair that gives the grid, and shortening never changes the grid.
5. No grid that was tried costs less than the chosen one, counting vacancies as well as strays.
   With `--field`, each is charged for just the vacancies in the field.
6. Reordering the trees, the corners of a `--boundary` or the rings of a `--field`, or reversing a
   ring or starting it elsewhere, changes neither the report nor any message, but for line numbers.
7. The warning of inner corners is given exactly if a listed corner is strictly inside a
   `--boundary`. It doesn't change the report.
8. The warning that the grid rests on one tree is given exactly if all of the planted trees but one
   are in one line. It doesn't change the report.
9. Tags have no say in the grid, the numbering or the totals.
10. A tag is printed only beside a position that it was listed with.
11. A change to the search only adds grids and outlines to try, so that no plan's report gets
    costlier or is lost.
12. Whenever there's a report, every listed tag appears with its position, in the table or in a warning.

## Other rules
- A line of input ends in LF, CR LF or CR.
- A position that's listed more than once is one tree, and gets a warning, whatever its tags.
- With `--tags`, a line that has a comma is parted only at its commas, so `A1 0,0` has two parts. It's
  refused for the first of these: not having three parts, a bad tag, and a bad coordinate.
- `-` is a tag like any other, so only the status tells such a tree from a vacant spot.
- Rows run along the shorter step. If the steps are as long, they run along the one that reaches
  further right, and then further up. Each step points so that its longer component is positive.
- Row 1 and position 1 are the lowest that the boundary holds. An empty row keeps its number, and a
  position means the same in every row, so a row may begin above 1, and the origin may be outside.
- A spot or a tree on the boundary's edge is within it.
- A field counts as a given boundary in all of these rules, and messages about the grid call it that.
  It has no warning of inner corners.
- In a field's file, a line of only spaces or tabs is blank. A corner that's repeated at once, or the
  first repeated at the end, counts once.
- A field's `boundary:` lines come before its `hole:` lines, and each kind is in order of its first
  corner. A ring is printed counterclockwise from its first corner by x and then y, without the
  corners where its edge runs straight on.
- A field is refused before the plan is read, for the first of these: it's given twice, `--boundary` is
  given too, a bad line, no ring or a ring that's all in one line, and edges that cross, touch or
  overlap.
- Of several rings that are in one line, the refusal names the first corner by x and then y. Of
  several pairs of edges that meet, it names the first, with each edge written from its lesser end.
  An edge runs between two listed corners, even if the next runs straight on.
- The warning of inner corners counts distinct ones, and names the first by x and then y. It comes as
  soon as the boundary is read, so even if the plan is then refused.
- With no given boundary, each grid is judged within the outline of its own trees. So a last row
  beyond three empty ones is `outside`, and those three aren't vacant.
- With no given boundary, a tree on the grid doesn't stretch the outline unless another is within two
  rows and two positions of it. Beyond the outline it's `outside`, and is charged as unexplained.
  A tree off the grid is a `stray` wherever it stands, unless it's beyond a given boundary.
- Trees on the grid that are that near each other make a patch. The outline begins with the largest
  patch that isn't one line, takes in the others from the nearest, and stops where that's cheapest.
  So far patches are `outside` if they'd bring over two vacancies for each of their trees. Of two
  patches of one size, the larger is the one whose first tree, by x and then y, comes first.
- A lane is a run of rows, or of positions, that no patch reaches. The patches are parted at each
  lane that's over half as wide as the widest, and so is each part in turn. Each part gets an outline
  in the same way, and the best of those is used if it costs less, or as much with more trees
  explained. Parts are compared by the trees of the patches that they took in, and a tie goes to the
  one that took more, and then to the one whose first corner, by x and then y, comes first.
- One more outline grows among all of the patches, from the one that's cheapest to report alone, or
  the larger of two such. So a hedge round the orchard can be left outside. It's used if it costs
  less than the others, or as much with more trees explained.
- Of two grids that cost the same, the one that explains more trees wins, and then the one from the
  commoner differences, or else from the larger stack, or else with the shorter steps, and then the
  one whose first tree, by x and then y, comes first.
- Runs are followed from each tree through its nearest neighbor and along the commonest difference,
  and in a second round from each run's middle tree through the nearest middle of a run with that
  step. A run is stacked on any of the 8 nearest such runs of its round, if its step is one of their
  grid's two. It adds as many trees as the shorter of the two has, and the first run counts as much
  as the second.
- A grid needs three trees that aren't in one line, and fewer than two vacancies for each planted
  spot. If none has both, there's no report. With a given boundary, the refusal suggests a closer
  one or none, unless there are under three trees within it or they're all in one line.
- If the best grid leaves over a third of the searched trees unexplained, the report comes with a
  warning.
- If just three trees are planted, the grid is said to rest on the first by x and then y.
- Warnings go to standard error, and don't change the exit code. Each that applies is given, in this
  order: inner corners, repeated positions, several tags, unexplained trees, and the one tree.
