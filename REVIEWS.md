# Reviews

## 2027-01-07, at ba6163a

### Bugs
**1. A farm's largest planting is reported as strays, and a smaller one as the orchard.** This is a
perfect hedgerow block of 500 trees, with two blocks of 300 far away on other grids:

    awk 'BEGIN { for (i=0;i<50;i++) for (j=0;j<10;j++) print 50*i, 350*j
      for (k=1;k<=2;k++) for (i=0;i<15;i++) for (j=0;j<20;j++) print 100001*k+600*i, k+400*j
    }' | tmp/main

- Right: steps (50, 0) and (0, 350), with 500 planted and 600 strays, which costs 1,200. README.md
  says "Of several plantings far apart, the one that's cheapest to report is taken as the orchard".
  Its exceptions are for an orchard with lanes, and this has none.
- Seen: steps (0, 400) and (600, 0), with 300 planted and 800 strays, which costs 1,600. It warns of
  "over a third", but so would the right answer. With just one of the far blocks, it's right.

**2. One block of a million trees takes 3 minutes if its positions were rounded.** This is a 4 by 6
planting at an angle, in whole meters:

    awk 'BEGIN { c=cos(0.3); s=sin(0.3); for (i=0;i<1000;i++) for (j=0;j<1000;j++)
      printf "%.0f %.0f\n", 4*i*c-6*j*s, 4*i*s+6*j*c }' | tmp/main

- Right: an answer in seconds. README.md allows up to 90 for scattered trees, and more only if
  they're in many far blocks.
- Seen: 182 seconds with nothing else running, for 154 planted and the warning. With a `--boundary`
  round it, it's refused in 5 seconds, and an exact grid takes 3. A million trees 400 by 600 apart,
  with each coordinate off by up to 1, took 123 seconds.

### For the owner to decide
These break no stated rule, but could hurt a user. Only the last two come with any warning.
- **Should a windbreak be able to win?** Take a perfect 6 by 6 orchard from (0, 0), with steps
  (400, 0) and (0, 600), and a line of 100 trees from (-4000, -700), with step (100, 0). The grid is
  the line and the orchard's first row, since that's cheaper. So 30 of the 36 fruit trees are
  strays, and 15 vacancies are listed between the other six.
- **Should a grid that rests on two trees get a warning?** Take one row of 30, 400 apart, with the
  6th and the 25th both 3 to one side. It's reported as 30 rows, with 20 vacancies, each 3 from a tree.
- **Should a tag that begins with `#` be refused?** `#12 5 6` is a comment, so the tree is lost and
  its spot is listed as vacant. `A#12 5 6` is refused.
- **Should a second `--field` or `--boundary` be refused?** `-f west -f east` uses only the last,
  and lists the west parcel's trees as outside.
- **Should one tree stretch the default boundary?** One that's on the grid, two rows beyond the
  middle of a full 100 by 10 block, adds 50 vacancies. The other gaps of that boundary are as
  described: a full L of 300 gets 45 vacancies, and three lost rows before the last get none.
- **Should a coarser grid win unannounced?** `8 0`, `12 0`, `4 6`, `12 6`, `0 12`, `0 18` and `12 18`
  are all on a 4 by 6 grid. It's reported as 12 by 6, with two strays, as README.md says it may be.
- **Should the warning of repeats name a dropped tag?** `S-9 2 2` and `S-10 2 2` give one stray,
  `S-10`. `S-9` appears nowhere, though it may be a real tree whose position was miscopied. This is
  the open question in NOTES.md.
- **Is README.md's hedge round two sides worth mending?** Plant 20 trees in each of 18 rows from
  (0, 0), with steps (400, 0) and (0, 600), but leave rows 4, 5, 9, 10, 14 and 15 empty. Add a line
  of 45 along each step from (-8000, -12000). Half of the orchard becomes strays.

### Tried, with no fault found
- 30,000 random plans, with no boundary, a boundary or nested rings, out to the ends of the range.
  A separate checker agreed with the numbers, statuses, totals, holes and refused rings, and with the
  vacancies wherever it could list the spots. Each plan was run again with tags, shuffled, with mixed
  separators and line ends and its rings relisted. Only the tag column differed, and it was right.
- 45 odd tagged lines, odd options, the same plan twice, a link, a folder, pipes as files, a full
  disk, closed streams, and the report piped back in.
- A million tagged trees took 4 seconds, and 9 in a field with 10,000 holes. A million untagged ones
  in a round field of 50,000 corners took 4.

I also drew 12,000 orchards with losses, windbreaks, nursery beds and moved trees. 25 were refused or
got a costlier report than their real grid's. Most of those were one row and a single other tree.

## 2027-01-07, second review, at d1a3db2

The code is the same as in the review above, so its two bugs still stand.

### Bugs
**3. A twin-row planting gets a far costlier grid than its own, or is refused for a false reason.**
This is 8 beds, 450 apart. Each has two full rows of 30, with the rows and the trees 100 apart:

    twin() { awk -v bed=$1 'BEGIN { for (i=0;i<30;i++) for (j=0;j<8;j++) for (k=0;k<2;k++)
      print 100*i, bed*j+100*k }'; }
    twin 450 | tmp/main
    twin 450 | tmp/main --boundary <(printf '0 0\n2900 0\n2900 3250\n0 3250\n')
    twin 500 | tmp/main

- Right: steps (100, 0) and (0, 450), or (0, 500) for the last, with one row of each bed planted.
  That's 240 planted, 0 vacant and 240 strays, which costs 480. SPEC.md asks for "the grid that best
  explains the trees". The first two runs do find it if one tree, `1500 100`, is taken away.
  README.md allows that a cheaper grid can be missed, but this is a common layout with no flaw in it.
- Seen, first: steps (100, 0) and (0, 100), with 60 planted, 240 strays and 180 outside, which costs
  840. Seven of the eight beds are unexplained. It warns of "over a third", as the right answer does.
- Seen, second: exit code 1, and "no grid explains these trees and fills over a third of the boundary;
  try a closer one". The right grid fills all of its spots there, and no boundary could be closer.
- Seen, last: 480 planted and 630 vacancies, all in the alleys, which costs 630. There's no warning.

**4. A perfect orchard is all strays if a longer line of trees runs round it on the same grid.** This
is a 10 by 10 block, with 116 trees round the edge of its field, 10 spots away:

    awk 'BEGIN { for (i=-10;i<20;i++) for (j=-10;j<20;j++)
      if (i==-10 || i==19 || j==-10 || j==19 || (i>=0 && i<10 && j>=0 && j<10)) print 400*i, 600*j
    }' | tmp/main

- Right: steps (400, 0) and (0, 600), with 100 planted and 116 outside, which costs 232. README.md says
  that "trees far away on the orchard's own grid are left outside if that's cheaper". It excepts such
  a hedge only "if the orchard has lanes of its own", and this has none. NOTES.md's rule to begin with
  the largest patch doesn't give this answer, so the two pages disagree.
- Seen: steps (400, 0) and (0, 17400), with 60 planted and 156 strays, which costs 312. The "orchard"
  is two sides of the hedge. It warns of "over a third", but so would the right answer.
- It's right while the hedge has fewer trees than the orchard. One along just two sides does the same:
  99 trees give the right answer, and 101 don't. Unlike in bug 1, there's only one block and one grid.

### For the owner to decide
These break no stated rule. The first four come with no warning.
- **Should an avenue be able to change the grid?** Take a perfect 10 by 10 orchard from (0, 0), with
  steps (400, 0) and (0, 600), and carry the row at y = 3000 on for 50 more trees. The row step becomes
  (0, 1200), so half of the orchard is strays, and 50 vacancies are listed beside the avenue. With 30
  more trees the grid is right, but there are 104 such vacancies.
- **Should a comment line part a field's rings?** With no blank line before `# Pond`, the two rings
  are read as one, which isn't refused unless its edges happen to meet. Take a 5 by 5 orchard from
  (0, 0), with steps (5, 0) and (0, 6). This field puts 9 trees outside, where the pond holds 1:

      printf '# Field\n-2 26\n-2 -2\n22 -2\n22 26\n# Pond\n13 15\n13 9\n7 9\n7 15\n'

- **Should a file that may be cut short get a warning?** A plan whose last line `20 24` is cut to
  `20 2`, with no line end, gets a stray that doesn't exist. A field that loses its last corner is
  closed without it: an L round that 5 by 5 orchard then had 10 trees outside in place of 4.
- **Should filler trees set the grid?** Put 27 fillers in the middles of the cells of the first three
  alleys of the 10 by 10 orchard. The rows become its diagonals, and the other 54 middles are vacant.
- **Should README.md name two more slow cases?** Both grow with the square of the size, but only matter
  at sizes that a farm is unlikely to have.
  - Two single lines of trees that cross take 7 seconds for 100,000 trees, and 29 for 200,000. I
    stopped a million after 9 minutes. An L of two single lines takes 14 seconds for 100,000.
  - A field with two long north-south fences takes 7 seconds for 50,000 corners, and 25 for 100,000,
    though a row crosses just two edges. Turned east-west, 50,000 take 1.

### Tried, with no fault found
- 6,000 orchards of known cost, in blocks, strips, parcels and terraces, straight and slanted, with up
  to 30% lost and up to a fifth as many strays. With `--field`, none was refused or got a costlier report than
  its real grid's. A single ring gave the same output as a `--boundary`. Planting the vacancies and
  felling the strays gave the same steps and a clean report.
- The same plans with no boundary. Scaling by a billion and moving them never changed the totals.
  Swapping x and y changed the cost of one, from 335 to 350. Giving a report its own boundary changed
  the grid of eight, all of which had left over a third of their trees unexplained.
- A million trees with 1% moved, 1% with an extra digit, half lost, many lanes, or a few far away
  took 2 to 6 seconds. With each coordinate off by up to 1, they were refused in 10 seconds in a
  `--field` of 1,000 corners, and in 37 in the same `--boundary`.
- 40,000 to 100,000 trees in rings, on contours, in a winding belt, in 256 parcels, in rows far apart,
  with steps that are powers of two, or with up to 90% lost. None took over 8 seconds.
- UTF-16, a no-break space, a CSV heading, quoted numbers, a trailing comma, a DOS end mark, empty
  paths and two plans were all refused.
