# Reviews

## 2027-01-07, at ba6163a

### Bugs
**1. A farm's largest planting is reported as strays, and a smaller one as the orchard.** This is a
perfect hedgerow block of 500 trees, with two blocks of 300 far away on other grids:

    awk 'BEGIN { for (i=0;i<50;i++) for (j=0;j<10;j++) print 50*i, 350*j
      for (k=1;k<=2;k++) for (i=0;i<15;i++) for (j=0;j<20;j++) print 100001*k+600*i, k+400*j
    }' | tmp/main

- Right: steps (50, 0) and (0, 350), with 500 planted and 600 strays, which costs 1,200. README.md
  says "Of several plantings far apart, the one that's cheapest to report is taken as the orchard".
  Its exceptions are for an orchard with lanes, and this has none.
- Seen: steps (0, 400) and (600, 0), with 300 planted and 800 strays, which costs 1,600. It warns of
  "over a third", but so would the right answer. With just one of the far blocks, it's right.

**2. One block of a million trees takes 3 minutes if its positions were rounded.** This is a 4 by 6
planting at an angle, in whole meters:

    awk 'BEGIN { c=cos(0.3); s=sin(0.3); for (i=0;i<1000;i++) for (j=0;j<1000;j++)
      printf "%.0f %.0f\n", 4*i*c-6*j*s, 4*i*s+6*j*c }' | tmp/main

- Right: an answer in seconds. README.md allows up to 90 for scattered trees, and more only if
  they're in many far blocks.
- Seen: 182 seconds with nothing else running, for 154 planted and the warning. With a `--boundary`
  round it, it's refused in 5 seconds, and an exact grid takes 3. A million trees 400 by 600 apart,
  with each coordinate off by up to 1, took 123 seconds.

### For the owner to decide
These break no stated rule, but could hurt a user. Only the last two come with any warning.
- **Should a windbreak be able to win?** Take a perfect 6 by 6 orchard from (0, 0), with steps
  (400, 0) and (0, 600), and a line of 100 trees from (-4000, -700), with step (100, 0). The grid is
  the line and the orchard's first row, since that's cheaper. So 30 of the 36 fruit trees are
  strays, and 15 vacancies are listed between the other six.
- **Should a grid that rests on two trees get a warning?** Take one row of 30, 400 apart, with the
  6th and the 25th both 3 to one side. It's reported as 30 rows, with 20 vacancies, each 3 from a tree.
- **Should a tag that begins with `#` be refused?** `#12 5 6` is a comment, so the tree is lost and
  its spot is listed as vacant. `A#12 5 6` is refused.
- **Should a second `--field` or `--boundary` be refused?** `-f west -f east` uses only the last,
  and lists the west parcel's trees as outside.
- **Should one tree stretch the default boundary?** One that's on the grid, two rows beyond the
  middle of a full 100 by 10 block, adds 50 vacancies. The other gaps of that boundary are as
  described: a full L of 300 gets 45 vacancies, and three lost rows before the last get none.
- **Should a coarser grid win unannounced?** `8 0`, `12 0`, `4 6`, `12 6`, `0 12`, `0 18` and `12 18`
  are all on a 4 by 6 grid. It's reported as 12 by 6, with two strays, as README.md says it may be.
- **Should the warning of repeats name a dropped tag?** `S-9 2 2` and `S-10 2 2` give one stray,
  `S-10`. `S-9` appears nowhere, though it may be a real tree whose position was miscopied. This is
  the open question in NOTES.md.
- **Is README.md's hedge round two sides worth mending?** Plant 20 trees in each of 18 rows from
  (0, 0), with steps (400, 0) and (0, 600), but leave rows 4, 5, 9, 10, 14 and 15 empty. Add a line
  of 45 along each step from (-8000, -12000). Half of the orchard becomes strays.

### Tried, with no fault found
- 30,000 random plans, with no boundary, a boundary or nested rings, out to the ends of the range.
  A separate checker agreed with the numbers, statuses, totals, holes and refused rings, and with the
  vacancies wherever it could list the spots. Each plan was run again with tags, shuffled, with mixed
  separators and line ends and its rings relisted. Only the tag column differed, and it was right.
- 45 odd tagged lines, odd options, the same plan twice, a link, a folder, pipes as files, a full
  disk, closed streams, and the report piped back in.
- A million tagged trees took 4 seconds, and 9 in a field with 10,000 holes. A million untagged ones
  in a round field of 50,000 corners took 4.

I also drew 12,000 orchards with losses, windbreaks, nursery beds and moved trees. 25 were refused or
got a costlier report than their real grid's. Most of those were one row and a single other tree.
