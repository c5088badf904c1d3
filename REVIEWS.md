# Reviews

## 2027-01-07, at 280591c
No bug was found.

### For the owner to decide
Each of these follows NOTES.md, but could mislead a potter, worst first. Unless it says otherwise, each
plan begins:

    mug 80 mm across 100 mm tall
    tile 1000 grows 2 mm/h
    tile 1100 grows 6 mm/h
    chance 0

1. **A forgotten `melt` gets no warning if a tile is as hot as the peak.** Add `tile 1150 grows 0 mm/h`,
   `tile 1280 grows 0 mm/h`, `seed 100 mm around 50 mm up`, `start 20`, `ramp 1270 at 100/h`,
   `ramp 1080 at 300/h` and `hold 1 h`. The crystal keeps what it grew on the way up, and reaches
   11.57 mm. With `melt 1270` it reaches 6.07 mm. The report only suggests `melt` above the hottest tile.
2. **A schedule that ends hot gets no warning.** With that seed, `start 1100` and `hold 2 h`, the
   crystal reaches 12 mm, and "The whole firing stays within your tiles". A real kiln then cools, and
   at 100/h the crystal would reach 16 mm.
3. **A seed on a band's top edge comes to nothing, though one on its bottom edge can grow.** With
   `unglazed 0 to 8 mm up`, `seed 100 mm around 8 mm up`, `start 1100` and `hold 2 h`, the report has
   "0 from your 1 seed", and doesn't say which seed or why. At 8.2 mm up it grows at the default
   width, but not at `--width 200`.
4. **A lone CR in a comment hides the line after it.** If `# wax`, a CR and `unglazed 0 to 8 mm up` are
   in a plan whose other lines end in LF, the band is dropped in silence, and a seed 5 mm up grows.
5. **Crystals smaller than a pixel overstate the coverage** (already settled). With one
   `tile 1000 grows 0.01 mm/h`, `chance 100000`, `start 1000` and `hold 1 h`, it's 21.8%, where about
   0.1% would be.

### Blemishes
- "Crystals had grown before flag 1" is printed even when none started, as with `start 1100`,
  `hold 1 h` and `ramp 1200 at 100/h`, and no seed or no glaze left.
- A firing that takes no time, such as `start 20` and `hold 0 min`, "stays within your tiles' 1000 to
  1100 °C".
- The chart has no times on it if all the growth falls between two half hours, as with one
  `tile 1080 grows 9 mm/h`, `start 20`, `melt 1270 at 150/h`, `ramp 1080 at 250/h` and `hold 20 min`.

### A claim that says too little
README.md called it proved that a chance crystal starts in a stretch that grows. The claim only bounds
how far growth had got at its start, and that's also met by one that starts before the melt or outside
the tiles. The program is right. But in a scratch copy where chance ran through the whole firing, the
claim held in 4,586 generated runs (its proof wasn't found again), and all of seeding.tests passed.
The first test to fail was "the coverage hardly depends on the picture's size".

### What was tried
- 4,000 random plans with bands, kiln lines, melts, rates of 0 and edge values, against a separate
  model in Python. It checked the flags, the times, the outer radius, a ring for each step that grows,
  the clay's rows and count, and that the SVG parses. Each plan also had the same coverage and count
  of crystals with its true paces written out. The 633 that were at full across a gap were refused on
  the right line.
- Odd numbers (`1,5`, `.5`, `1e1`, `-0`, 23 digits), the extremes of `--luck`, a plan given twice, a
  plan cut short at every byte, a plan from a pipe, and a picture as the plan.
- Saving over the plan by a symbolic link, a hard link and /dev/stdin, all refused. Saving through a
  link, and to a missing folder or a device. Printing the report to a full disk.
- The limits: 40 million pixels (8 s), nearly a million chance crystals (1 s), 500,000 seeds (1 s),
  3,001 tiles with 1,000 ramps (5 s), and the longest firing at the fastest rate.
- The page in Chromium, with three bands, a tall vase, one tile, no growth, and 40 million pixels.
- A crystal against a 0.2 mm stripe. Its halo darkens about 1.5 mm of the glaze beyond, as NOTES.md says.

Not tried: any other viewer, and the speed of a crystal's detour around a neighbor.

## 2027-01-07, second review, at 9f3830e
No bug was found.

### For the owner to decide
None of these breaks a rule, but each could mislead a potter, worst first. Each plan begins with the
four lines above, and `seed 100 mm around 50 mm up`.

1. **A `melt` wipes out earlier growth in silence, even at a temperature where the tiles grow.** Add
   `start 20`, `melt 1270 at 150/h`, `ramp 1080 at 300/h`, `hold 3 h`, `melt 1090 at 300/h` and
   `hold 1 h`. The crystal reaches 5.60 mm, and the report never mentions that `melt` or the 3 h hold.
   With `ramp 1090`, it reaches 21.75 mm.
2. **Only the first climb above the tiles gets the warning about melting.** With `start 1100`,
   `hold 3 h`, `ramp 1101 at 300/h`, `ramp 1050 at 300/h` and `ramp 1270 at 300/h`, it warns of the
   one degree and suggests `melt 1101`. The climb to 1270 is flagged, but isn't said to melt anything.
3. **A cold tile that grows nothing drains the rings' colors.** Add `start 1100`, `hold 1 h`,
   `ramp 1060 at 400/h`, `hold 1 h`, `ramp 1100 at 400/h` and `hold 1 h`. The chart shows the holds as
   #17348f and #407ac3. Then add `tile 20 grows 0 mm/h` and `tile 980 grows 0 mm/h`, as a potter would
   to stop the flags on a cold kiln. The growth is the same, but they're #17348f and #1b3a94. With such
   tiles, the wall's rings are also nearly one color, and the chart's curve is nearly flat.

### Blemishes
- With `start 1100`, `hold 2 h` and `ramp 1200 at 100/h`, the report suggests `melt`. Once that's done,
  it says "the tiles give no growth for this schedule", though it's the melt that left none.
- A no-break space, as pasted from a web page, gets "a line can't begin with `hold 2`", and then a list
  of keywords that has `hold` in it.

### What was tried
The first three used a scratch copy that also prints each pixel's owner and each crystal's birth.
- A lone 20 mm crystal, with 25 lucks at three widths. Its longest fiber was 19.5 to 19.9 mm, and its
  slowest took 26% longer than the tile says.
- Detours, in six crowded pictures. No pixel was reached more than 0.09 mm ahead of the shortest way
  through its own crystal. In 100 plans with a band, moving the seam changed no pixel's owner or time.
- Chance, over 1,000 lucks, in a firing with a melt and a 9 h hold below the tiles. It averaged 29.9
  starts where 30.2 are due, evenly over the wall and over the hours that grow.
- 300 random plans with no bands, in all four glazes, against the program from before the bands
  (ad328a0). The report, SVG and PPM were the same to the byte, and no pixel had the clay's color.
  The counts of crystals and covered pixels matched the scratch copy's owners.
- examples/my-kiln.plan at six widths from 200 to 6400 (always 38.6%), and on one core and on four.
- Options before the plan, repeated, joined and out of range. Names that aren't UTF-8 or are 255 bytes
  long. Saving to a pipe, a dangling link and the plan by way of `link/../..` (refused). A save that's
  cut short keeps the old picture.
- Plans in UTF-16 and Latin-1, and with tabs, NULs, escapes, `1:30` and `1e999`.
- By eye: a crystal that meets itself around a vase, a crowded wall, and three pages in Chromium, one
  of them in °F with bands.

Not tried: any other viewer, and saving as a user who isn't root.
