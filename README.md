# Crystal Glaze Preview

Turns a kiln schedule and the growth rates from your test tiles into a picture of the ringed
crystals that might bloom on a mug. It reports the coverage and the cause of each ring, and flags
every temperature that your tiles don't cover.

    stet build                                                     # writes tmp/main
    tmp/main examples/cobalt.plan                                  # prints the report
    tmp/main examples/cobalt.plan -o tmp/mug.svg                   # a page: wall, chart and report
    tmp/main examples/cobalt.plan -o tmp/mug.ppm --width 3000 --luck 7   # the wall alone

`--width` is the number of pixels around the mug. Another `--luck` starts other crystals by chance.
The exit code is 0 even with flags, 1 for a mistake in the plan, and 2 for a bad option or file.
Some viewers refuse an SVG whose wall has over 2.5 million pixels. Open it in a browser, or save a
PPM.

## The plan

    mug 82 mm across 95 mm tall
    glaze copper                  # colors only: cobalt (the default), copper, iron or rose
    degrees C                     # or F, for every temperature and pace
    tile 1000 grows 1.6 mm/h      # how fast a crystal's radius grew, out to its longest fibers
    tile 1100 grows 7 mm/h
    chance 2.5                    # crystals started on 100 cm² in an hour of growth (3 by default)
    seed 60 mm around 45 mm up    # to the right from the seam, and up from the foot

    start 20
    melt 1270 at 150/h            # a ramp that melts the glaze: nothing grows until it ends
    ramp 1090 at 400/h
    hold 2 h
    ramp 1010 at 300/h
    hold 45 min

It needs a mug, a tile, a start and a step. Between tiles, the rate follows a straight line. Each
hold or ramp that grows anything leaves a ring, and cooler rings are paler. In the report, "Out to"
is the ring's outer radius on a seeded crystal that meets nothing, and "Line" is its line in the
plan.

Your *growing range* runs from the coolest tile that grows to the hottest, and on to the next tile at
each end, if there is one. If no tile grows, it spans them all. The rings' colors span that range, and
a chart with rings closes in on it. So a tile outside it, such as `tile 20 grows 0 mm/h` beside one of
0 mm/h at 980, stops the flags on a cold kiln and leaves the wall as it was. The chart is pink only
where no tile covers.

## Warnings

These come after the flags, in this order, on the plan's scale, whether or not any crystal started.

    Line 10 is a `melt`, so all that grew before it is gone.

This names the last `melt`, if any hold or cooling `ramp` before it would have grown something. And
if a plan has a `melt` and no rings, the report says that nothing grows after the last `melt`.

    Line 8 heats to 1270 °C, which may melt what has grown. If so, write it as `melt`.

This is for a heating `ramp` that ends after the first ring has begun, hotter than every tile that
grows, where the rate is 0 or unknown. It names the one that ends hottest, and the last of equals.
No melting point is guessed. So a harmless overshoot of one degree can get this warning, and a peak
at which your tiles still give some growth never does, even if it would melt your glaze.

    The schedule ends at 1100 °C, and crystals may grow as the kiln cools. Add a `ramp` down to see that.

Growth ends with your last step. You get this if any tile grows, and the schedule ends hotter than
the cool end of your growing range.

## Unglazed bands

If you wax the foot, the lip or a stripe, say where:

    unglazed 0 to 8 mm up
    unglazed 92.5 to 95 mm up

A band goes all around the mug, between those heights above the foot. The first has to be below the
second, and the second can't be above the rim. You may have any number of these lines, anywhere, and
bands may touch or overlap.

The picture's rows share the mug's height equally. A row is unglazed if any part of it is inside a
band, but not if it just touches a band's edge. So even the thinnest band takes a whole row, and a
larger `--width` follows your bands more closely. Both pictures show those rows as plain, brick-red
clay.

A crystal stops at the clay as it does at the rim, and never comes out on the other side. None
starts there: chance picks the same spots as without the bands, and those on an unglazed row come to
nothing. So does a seed, which is still counted among your seeds, but not among those that started.

Coverage and each ring's share are still of the whole wall, and the rings and flags are listed even
if no glaze is left. The report gains a third line:

    Unglazed: 10.0% of the wall (1,600 of 16,000 pixels)

## Your kiln's pace

No kiln cools at 9999/h, and crystals grow all the way down. Enter the fastest that yours goes, and
the preview shows the firing that you'll really get. These lines are from examples/my-kiln.plan:

    kiln heats 1100 to 1280 at 90/h
    kiln cools 1280 to 1120 at 480/h
    kiln cools 1120 to 1060 at 240/h
    kiln cools 1060 to 1020 at 100/h

    melt 1270 at 150/h    # The kiln falls behind above 1100.
    ramp 1090 at full     # As fast as it can cool.
    ramp 1010 at 200/h    # Slowed from 1060 to 1020, and not measured below that.

A `kiln` line counts in its own direction only, and may stand anywhere. `cools` runs from hotter to
cooler, and `heats` the other way. Two lines for one direction may touch, but not overlap.

At each temperature, a ramp or melt goes at the slower of its own pace and the kiln's, or as
programmed where no line covers it. The next step waits, and a hold keeps its whole length. A step
`at full` goes at the kiln's pace, so all of its way has to be measured. A change of pace makes no
new ring. The chart's line is thick where the kiln sets the pace, and the report gains a last part:

    In your kiln, the firing takes at least 18 h 13 min.
    Line       Takes  Pace
      23   9 h 5 min  slowed by 45 min
      25      26 min  full
      27      36 min  slowed by 12 min, not measured from 1020 to 1010 °C
      31      22 min  full
      33  4 h 18 min  not measured from 1020 to 1000 °C

It says "at least" if any part of any ramp or melt has no measured pace. "not measured" names only
the stretches that could change the picture: those after the last melt and within your tiles. A step
with none of these notes, or that takes no time, has no row.

## How far to trust it

A *stretch* here is a hold, or a part of a ramp or melt that keeps one pace and passes no tile's
temperature.

Proved, for every plan once it has been read, and every width and luck that isn't refused:
- **The firing is your schedule.** It has each step in order, at that step's temperatures. Each hold
  has its whole time, and nothing grows until the last `melt` has ended.
- **No invented paces.** Every degree of a ramp or melt goes at your number or at the pace that you
  measured for that degree and direction, and at the slower if it has both. Each stretch's time is
  rounded down to a millisecond.
- **No invented rates.** A stretch is flagged, as too cool or too hot, just when it's outside your
  tiles, and then it grows nothing. Any other stretch after the melt grows by its time times its mean
  rate. The rate is a tile's own, or on the straight line between two, to a micrometer an hour.
- **First come.** Each crystal pixel belongs to the crystal that reached it first, and glaze stays
  bare only if none reached it before the firing ended. In a dead heat, seeds win, in the order that
  you listed them. Each crystal is in one piece, around its center.
- **No crystal on the clay.** A row is unglazed just when part of it is inside one of your bands. No
  crystal has a pixel on such a row, or grows across one.
- **No crystal is too large.** In a straight line from its center, none reaches further than your
  tiles allow for the time since it started. But its center always gets a whole pixel, so if crystals
  are smaller than that, the coverage is too high: raise `--width`.
- **Seeds.** Each is on the pixel under its spot, and if it starts, does so when growth does. With
  `chance 0`, there are no other crystals.
- **The seam.** Crystals grow across it as between any other two pixels, even more than halfway
  around the mug.
- **Rings.** All growth is in a ring, and each ring comes from one step, or from holds at one
  temperature. The rings have no gap or overlap. Each one's share counts just the pixels that grew in
  it, and before they're rounded, the shares add up to the coverage.
- **The growing range** is just as it's described above, and no temperature outside it has any growth.
- **The peak.** If any tile grows, the hottest climb that may melt what has grown is found, and the
  last of equals. No other is. Printing its warning is only tested.
- **A hot end.** If there's any growth at a temperature below your schedule's last, it's found to end
  hot. Printing that warning, and never giving it needlessly, are only tested.
- **Your plan is safe.** The picture is only saved once the system has said that it's a different
  file from the plan.

No proof covers how the report is printed or the pictures are drawn, or shows that the program never
crashes or always finishes.

Checked on every run: the limits on pixels and chance crystals, that each seed and each band is on
the mug, and that a step at full has a measured pace all the way.

Only tested:
- Reading the plan and the options, and naming the line of a mistake.
- That the crystals are the same, pixel for pixel, as with each true pace written out as a ramp; and
  that a change of pace makes no new ring.
- How long a crystal takes to reach a pixel, which "First come" and "No crystal is too large" rely
  on. That means turning pixels into millimeters, and shaping the petals, whose slowest fibers take
  up to 30% longer than your tiles say. So it isn't proved that crystals are large enough.
- That moving the seam changes nothing.
- That chance starts crystals only while they can grow, and so none before the melt or outside your
  tiles. Also how often and where it does, that each gets just the growth after its start, and that
  bands don't move its spots.
- The counts of crystals and of unglazed pixels.
- The report's words and figures. Its rings and flags are compared with a kiln that's followed a
  minute at a time, and its last part with one that's followed a degree at a time.
- That each warning is printed just when its rule says, with the right line and temperature, and the
  reason for no rings. These are compared with a model of the rules, on generated tiles and schedules.
- That the colors and the chart span your growing range, and that a tile outside it never changes the
  picture of the wall.
- The pictures: that they show just the pixels that are counted, each in its own crystal and in the
  color of the temperature at which it grew, with lines between rings and grooves between crystals,
  in the plan's glaze; that unglazed rows are plain clay; and the page's ruler and chart, with its
  thick lines. Finer points of their looks, such as the glaze's streaks and the page's margins,
  aren't tested.
- The largest picture, by slow/largest.sh, in about two minutes.

The petals, the colors and `chance` aren't measured from anything. It's a preview of what might
bloom, and hasn't been compared with a real firing.
