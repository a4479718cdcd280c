# Notes

## Open questions about the spec
- **Where does the boundary come from?** The spec speaks of one, but the plan is only a list of
  trees. The user may give its corners. Otherwise each candidate grid is judged within the outline
  of its own trees, so that a stray beyond the last row doesn't invent vacancies.
- **May the boundary have notches?** It's taken as convex. The missing part of an L-shaped field is
  partly reported as vacant.
- **What do a vacancy and a stray cost?** The spec gives no weights. An unexplained tree costs 2 and
  a vacancy 1, since old orchards lose more trees than they gain. With equal weights, a grid of
  every second row would win once half of the trees had died. With these it takes two thirds.
- **How large may a coordinate be?** The spec gives no range. Up to 15 digits are accepted, which
  keeps all of the arithmetic exact.

## Rules that must always hold
1. A tree gets a row and a position only if it stands exactly that many whole steps from the origin.
2. Every tree is reported exactly once, as planted or as unexplained.
3. The vacancies are exactly the grid's spots within the boundary that have no tree.
4. The two steps are the shortest pair that gives the grid, and shortening never changes the grid.
5. No grid that was tried costs less than the chosen one, counting vacancies as well as strays.
6. Reordering the input never changes the chosen grid or the numbering.
