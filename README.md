# Crystal Glaze Preview

A crystalline glaze grows flowerlike crystals while the kiln is held hot, and each change in
temperature leaves a ring. This command shows you what might bloom on a mug before you fire it. You
give it your kiln's schedule and the growth rates from your test tiles. It draws the mug's unrolled
wall, reports the coverage and the cause of each ring, and flags every temperature that your tiles
don't cover.

## Your first preview

Save this plan as `mug.plan`, in this folder:

    mug 82 mm across 95 mm tall
    glaze copper

    # How fast a crystal's radius grew on each test tile.
    tile 1000 grows 1.6 mm/h
    tile 1100 grows 7 mm/h

    chance 2.5
    seed 60 mm around 45 mm up

    start 20
    melt 1270 at 150/h
    ramp 1090 at 400/h
    hold 2 h
    ramp 1010 at 300/h
    hold 45 min
    ramp 600 at 150/h

Then build the program, which you only need to do once, and run it:

    stet build
    tmp/main mug.plan -o mug.svg

It prints this report:

    Coverage: 20.1% of the wall (189,897 of 944,000 pixels)
    Crystals: 20 by chance, and 1 from your 1 seed

    Ring    Out to  Of wall  Line  Cause
       1   0.17 mm    <0.1%    13  cooled from 1100 to 1090 °C in 2 min
       2  13.09 mm    12.3%    14  held at 1090 °C for 2 h
       3  14.23 mm     2.9%    15  cooled from 1090 to 1010 °C in 16 min
       4  15.84 mm     4.6%    16  held at 1010 °C for 45 min
       5  15.96 mm     0.4%    17  cooled from 1010 to 1000 °C in 4 min

    Your tiles cover 1000 to 1100 °C. Growth outside that is unknown, and none is drawn.
    Flag         Time   Line  Temperature
       1    0:00-6:32     12  cooler than any tile, down to 20 °C
       2    7:12-8:46  12-13  hotter than any tile, up to 1270 °C
       3  11:52-14:32     17  cooler than any tile, down to 600 °C

Open `mug.svg` in a browser to see the wall, a chart of the firing and the same report.

Each hold or ramp that grows anything leaves a ring, and cooler rings are paler. "Out to" is the
ring's outer radius on a seeded crystal that meets nothing, "Of wall" is the share of the wall that
the ring covers in all the crystals together, and "Line" is its line in the plan. A flag is a time
when the kiln is cooler or hotter than any of your tiles, so most whole firings have a few.

There are two longer plans in examples/. [How far to trust it](#how-far-to-trust-it) says what is
proved and what is only tested.

## The command

- `-o` saves a picture. A name that ends in `.svg` gets the whole page, and one that ends in `.ppm`
  gets the wall alone. Without `-o`, the command only prints the report.
- `--width` sets the number of pixels around the mug, which is 1600 by default. Some viewers refuse an
  SVG whose wall has over 2.5 million pixels, so open a large one in a browser, or save a PPM.
- `--luck` takes a whole number, which is 1 by default. Another number starts other crystals by chance.

The exit code is 0 even with flags or warnings, 1 for a mistake in the plan, and 2 for a bad option or
file.

## The plan

A plan has one fact or one step on each line, and `#` begins a comment. It needs a mug, a tile, a
start and a step.

| Line | What it does |
|-|-|
| `mug 82 mm across 95 mm tall` | It gives the mug's diameter and height. |
| `glaze copper` | It chooses only the colors: `cobalt` (the default), `copper`, `iron` or `rose`. |
| `degrees F` | It puts every temperature and pace in °F. The default is `degrees C`. |
| `tile 1000 grows 1.6 mm/h` | It says how fast a crystal's radius grew, out to its longest fibers. |
| `chance 2.5` | It says how many crystals start on 100 cm² in an hour of growth. The default is 3. |
| `seed 60 mm around 45 mm up` | It seeds a crystal, to the right from the seam and up from the foot. |
| `start 20` | It gives the kiln's first temperature, and comes before the steps. |
| `ramp 1090 at 400/h` | This step heats or cools to a temperature, at so many degrees an hour. |
| `melt 1270 at 150/h` | This step is a ramp that melts the glaze. Nothing grows until the last one ends. |
| `hold 2 h` or `hold 45 min` | This step keeps the temperature where it is. |

You can also mark [unglazed bands](#unglazed-bands) and enter [your kiln's pace](#your-kilns-pace).

## Your tiles and the growing range

Between two tiles, the rate follows a straight line. Your *growing range* runs from the coolest tile
that grows to the hottest, and on to the next tile at each end, if there is one. If no tile grows, it
spans them all. The rings' colors span that range, and a chart with rings closes in on it. The chart
is pink only where no tile covers.

You can stop the flags on a cold kiln with `tile 20 grows 0 mm/h`. But if that's your only cold tile,
it's inside the growing range, so crystals grow all the way down to 20 and the rings come out nearly
one color. Add another just below where growth starts, such as `tile 980 grows 0 mm/h`. The tile at 20
is then outside the range, and has no effect on the wall.

## Warnings

The report can give three warnings. They come after the flags, in this order and on the plan's scale,
whether or not any crystal started.

    Line 10 is a `melt`, so all that grew before it is gone.

This names the last `melt`, if any hold or cooling `ramp` before it would have grown something. If a
plan has a `melt` and no rings, the report says that nothing grows after the last `melt`, even if no
tile grows.

    Line 8 heats to 1270 °C, which may melt what has grown. If so, write it as `melt`.

This is for a heating `ramp` that ends after the first ring has begun, hotter than every tile that
grows, where the rate is 0 or unknown. It names the one that ends hottest, and the last of equals.
No melting point is guessed. So a harmless overshoot of one degree can get this warning, and a peak
at which your tiles still give some growth never does, even if it would melt your glaze.

    The schedule ends at 1100 °C, and crystals may grow as the kiln cools. Add a `ramp` down to see that.

Growth ends with your last step. You get this if any tile grows, and the schedule ends hotter than
the cool end of your growing range.

## Unglazed bands

If you wax the foot, the lip or a stripe, say where:

    unglazed 0 to 8 mm up
    unglazed 92.5 to 95 mm up

A band goes all around the mug, between those heights above the foot. The first has to be below the
second, and the second can't be above the rim. You may have any number of these lines, anywhere, and
bands may touch or overlap.

The picture's rows share the mug's height equally. A row is unglazed if any part of it is inside a
band, but not if it just touches a band's edge. So even the thinnest band takes a whole row, and a
larger `--width` follows your bands more closely. Both pictures show those rows as plain, brick-red
clay.

A crystal stops at the clay as it does at the rim, and never comes out on the other side. None
starts there: chance picks the same spots as without the bands, and those on an unglazed row come to
nothing. So does a seed, which is still counted among your seeds, but not among those that started.

Coverage and each ring's share are still of the whole wall, and the rings and flags are listed even
if no glaze is left. The report gains a third line:

    Unglazed: 10.0% of the wall (1,600 of 16,000 pixels)

## Your kiln's pace

No kiln cools at 9999/h, and crystals grow all the way down. Enter the fastest that yours goes, and
the preview shows the firing that you'll really get. These lines are from examples/my-kiln.plan:

    kiln heats 1100 to 1280 at 90/h
    kiln cools 1280 to 1120 at 480/h
    kiln cools 1120 to 1060 at 240/h
    kiln cools 1060 to 1020 at 100/h

    melt 1270 at 150/h    # The kiln falls behind above 1100.
    ramp 1090 at full     # As fast as it can cool.
    ramp 1010 at 200/h    # Slowed from 1060 to 1020, and not measured below that.

A `kiln` line counts in its own direction only, and may stand anywhere. `cools` runs from hotter to
cooler, and `heats` the other way. Two lines for one direction may touch, but not overlap.

At each temperature, a ramp or melt goes at the slower of its own pace and the kiln's, or as
programmed where no line covers it. The next step waits, and a hold keeps its whole length. A step
`at full` goes at the kiln's pace, so all of its way has to be measured. A change of pace makes no
new ring. The chart's line is thick where the kiln sets the pace, and the report gains a last part:

    In your kiln, the firing takes at least 18 h 13 min.
    Line       Takes  Pace
      23   9 h 5 min  slowed by 45 min
      25      26 min  full
      27      36 min  slowed by 12 min, not measured from 1020 to 1010 °C
      31      22 min  full
      33  4 h 18 min  not measured from 1020 to 1000 °C

It says "at least" if any part of any ramp or melt has no measured pace. "not measured" names only
the stretches that could change the picture: those after the last melt and within your tiles. A step
with none of these notes, or that takes no time, has no row.

## How far to trust it

A *stretch* here is a hold, or a part of a ramp or melt that keeps one pace and passes no tile's
temperature.

These rules are proved for every plan once it has been read, and for every width and luck that isn't
refused:
- **The firing is your schedule.** It has each step in order, at that step's temperatures. Each hold
  has its whole time, and nothing grows until the last `melt` has ended.
- **No invented paces.** Every degree of a ramp or melt goes at your number or at the pace that you
  measured for that degree and direction, and at the slower if it has both. Each stretch's time is
  rounded down to a millisecond.
- **No invented rates.** A stretch is flagged, as too cool or too hot, just when it's outside your
  tiles, and then it grows nothing. Any other stretch after the melt grows by its time times its mean
  rate. The rate is a tile's own, or on the straight line between two, to a micrometer an hour.
- **First come.** Each crystal pixel belongs to the crystal that reached it first, and glaze stays
  bare only if none reached it before the firing ended. In a dead heat, seeds win, in the order that
  you listed them. Each crystal is in one piece, around its center.
- **No crystal on the clay.** A row is unglazed just when part of it is inside one of your bands. No
  crystal has a pixel on such a row, or grows across one.
- **No crystal is too large.** In a straight line from its center, none reaches further than your
  tiles allow for the time since it started. But its center always gets a whole pixel, so if crystals
  are smaller than that, the coverage is too high: raise `--width`.
- **Seeds.** Each is on the pixel under its spot, and if it starts, does so when growth does. With
  `chance 0`, there are no other crystals.
- **The seam.** Crystals grow across it as between any other two pixels, even more than halfway
  around the mug.
- **Rings.** All growth is in a ring, and each ring comes from one step, or from holds at one
  temperature. The rings have no gap or overlap. Each one's share counts just the pixels that grew in
  it, and before they're rounded, the shares add up to the coverage.
- **The growing range** is just as it's described above, and no temperature outside it has any growth.
- **The peak.** If any tile grows, the hottest climb that may melt what has grown is found, and the
  last of equals. No other is. Printing its warning is only tested.
- **A hot end.** If there's any growth at a temperature below your schedule's last, it's found to end
  hot. Printing that warning, and never giving it needlessly, are only tested.
- **Your plan is safe.** The picture is only saved once the system has said that it's a different
  file from the plan.

No proof covers how the report is printed or the pictures are drawn, or shows that the program never
crashes or always finishes.

Every run checks the limits on pixels and chance crystals, that each seed and each band is on the mug,
and that a step at full has a measured pace all the way.

The rest is only tested:
- The plan and the options are read as described, and a mistake's line is named. The first preview
  above runs just as it's shown.
- The crystals are the same, pixel for pixel, as with each true pace written out as a ramp. A change
  of pace makes no new ring.
- A crystal takes the right time to reach a pixel, which "First come" and "No crystal is too large"
  rely on. That means turning pixels into millimeters, and shaping the petals, whose slowest fibers
  take up to 30% longer than your tiles say. So it isn't proved that crystals are large enough.
- Moving the seam changes nothing.
- Chance starts crystals only while they can grow, and so none before the melt or outside your tiles.
  It starts them at your rate and evenly over the wall, each gets just the growth after its start, and
  bands don't move their spots.
- The counts of crystals and of unglazed pixels are right.
- The report has the right words and figures. Its rings and flags are compared with a kiln that's
  followed a minute at a time, and its last part with one that's followed a degree at a time.
- Each warning is printed just when its rule says, with the right line and temperature, and so is the
  reason for no rings. These are compared with a model of the rules, on generated tiles and schedules.
- The colors and the chart span your growing range, and a tile outside it never changes the picture of
  the wall.
- The pictures show just the pixels that are counted, each in its own crystal and in the color of the
  temperature at which it grew, in the plan's glaze. There are lines between rings and grooves between
  crystals, and unglazed rows are plain clay. The page's ruler and chart are right, and so are the
  chart's thick lines. Finer points, such as the glaze's streaks and the page's margins, aren't tested.
- The largest picture can be made. slow/largest.sh tries that, in about two minutes.

The petals, the colors and `chance` aren't measured from anything. It's a preview of what might
bloom, and hasn't been compared with a real firing.

## Working on the program

`stet prove` proves the claims, and `stet test --scripts` runs the tests. NOTES.md has the rules that
must always hold, and the finer ones that this page leaves out. In src/, a module's tests are beside
it, with the whole reports on its subject. The three files that end in `_model.tests` generate
schedules and work out the answers their own slow way, so they must never share code with the program.
