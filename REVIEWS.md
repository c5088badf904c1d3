# Reviews

## 2027-01-07, at 280591c
No bug was found.

### For the owner to decide
Each of these follows NOTES.md, but could mislead a potter, worst first. Unless it says otherwise, each
plan begins:

    mug 80 mm across 100 mm tall
    tile 1000 grows 2 mm/h
    tile 1100 grows 6 mm/h
    chance 0

1. **A forgotten `melt` gets no warning if a tile is as hot as the peak.** Add `tile 1150 grows 0 mm/h`,
   `tile 1280 grows 0 mm/h`, `seed 100 mm around 50 mm up`, `start 20`, `ramp 1270 at 100/h`,
   `ramp 1080 at 300/h` and `hold 1 h`. The crystal keeps what it grew on the way up, and reaches
   11.57 mm. With `melt 1270` it reaches 6.07 mm. The report only suggests `melt` above the hottest tile.
2. **A schedule that ends hot gets no warning.** With that seed, `start 1100` and `hold 2 h`, the
   crystal reaches 12 mm, and "The whole firing stays within your tiles". A real kiln then cools, and
   at 100/h the crystal would reach 16 mm.
3. **A seed on a band's top edge comes to nothing, though one on its bottom edge can grow.** With
   `unglazed 0 to 8 mm up`, `seed 100 mm around 8 mm up`, `start 1100` and `hold 2 h`, the report has
   "0 from your 1 seed", and doesn't say which seed or why. At 8.2 mm up it grows at the default
   width, but not at `--width 200`.
4. **A lone CR in a comment hides the line after it.** If `# wax`, a CR and `unglazed 0 to 8 mm up` are
   in a plan whose other lines end in LF, the band is dropped in silence, and a seed 5 mm up grows.
5. **Crystals smaller than a pixel overstate the coverage** (already settled). With one
   `tile 1000 grows 0.01 mm/h`, `chance 100000`, `start 1000` and `hold 1 h`, it's 21.8%, where about
   0.1% would be.

### Blemishes
- "Crystals had grown before flag 1" is printed even when none started, as with `start 1100`,
  `hold 1 h` and `ramp 1200 at 100/h`, and no seed or no glaze left.
- A firing that takes no time, such as `start 20` and `hold 0 min`, "stays within your tiles' 1000 to
  1100 °C".
- The chart has no times on it if all the growth falls between two half hours, as with one
  `tile 1080 grows 9 mm/h`, `start 20`, `melt 1270 at 150/h`, `ramp 1080 at 250/h` and `hold 20 min`.

### A claim that says too little
README.md called it proved that a chance crystal starts in a stretch that grows. The claim only bounds
how far growth had got at its start, and that's also met by one that starts before the melt or outside
the tiles. The program is right. But in a scratch copy where chance ran through the whole firing, the
claim held in 4,586 generated runs (its proof wasn't found again), and all of seeding.tests passed.
The first test to fail was "the coverage hardly depends on the picture's size".

### What was tried
- 4,000 random plans with bands, kiln lines, melts, rates of 0 and edge values, against a separate
  model in Python. It checked the flags, the times, the outer radius, a ring for each step that grows,
  the clay's rows and count, and that the SVG parses. Each plan also had the same coverage and count
  of crystals with its true paces written out. The 633 that were at full across a gap were refused on
  the right line.
- Odd numbers (`1,5`, `.5`, `1e1`, `-0`, 23 digits), the extremes of `--luck`, a plan given twice, a
  plan cut short at every byte, a plan from a pipe, and a picture as the plan.
- Saving over the plan by a symbolic link, a hard link and /dev/stdin, all refused. Saving through a
  link, and to a missing folder or a device. Printing the report to a full disk.
- The limits: 40 million pixels (8 s), nearly a million chance crystals (1 s), 500,000 seeds (1 s),
  3,001 tiles with 1,000 ramps (5 s), and the longest firing at the fastest rate.
- The page in Chromium, with three bands, a tall vase, one tile, no growth, and 40 million pixels.
- A crystal against a 0.2 mm stripe. Its halo darkens about 1.5 mm of the glaze beyond, as NOTES.md says.

Not tried: any other viewer, and the speed of a crystal's detour around a neighbor.
