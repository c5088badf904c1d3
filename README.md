# Crystal Glaze Preview

Turns a kiln schedule and the growth rates from your test tiles into a picture of the ringed
crystals that might bloom on a mug. It reports the coverage and the cause of each ring, and flags
every temperature that your tiles don't cover.

    stet build                                                     # writes tmp/main
    tmp/main examples/cobalt.plan                                  # prints the report
    tmp/main examples/cobalt.plan -o tmp/mug.svg                   # a page: wall, chart and report
    tmp/main examples/cobalt.plan -o tmp/mug.ppm --width 3000 --luck 7   # the wall alone

`--width` is the number of pixels around the mug. Another `--luck` starts other crystals by chance.
The exit code is 0 even with flags, 1 for a mistake in the plan, and 2 for a bad option or file.

## The plan

    mug 82 mm across 95 mm tall
    glaze copper                  # colors only: cobalt (the default), copper, iron or rose
    degrees C                     # or F, for every temperature and pace
    tile 1000 grows 1.6 mm/h      # how fast a crystal's radius grew, out to its longest fibers
    tile 1100 grows 7 mm/h
    chance 2.5                    # crystals started on 100 cm² in an hour of growth (3 by default)
    seed 60 mm around 45 mm up    # to the right from the seam, and up from the foot

    start 20
    melt 1270 at 150/h            # a ramp that melts the glaze: nothing grows until it ends
    ramp 1090 at 400/h
    hold 2 h
    ramp 1010 at 300/h
    hold 45 min

It needs a mug, a tile, a start and a step. Between tiles, the rate follows a straight line. Each
hold or ramp that grows anything is one ring, and cooler rings are paler. In the report, "Out to" is
the ring's outer radius on a seeded crystal that meets nothing, and "Line" is its line in the plan.

## How far to trust it

Proved:
- **First come.** No crystal could have reached a pixel sooner than its owner, or reached a bare one
  in time, by starting there or by growing from a pixel beside it. Each owner got there before the
  firing ended, from its own center and through its own pixels. How long a fiber takes is only
  tested, apart from the limit below.
- **The seam.** Only the rim and the foot are edges. Each row's last pixel touches its first, and
  the way from one column to another is the shorter way around.
- **No invented rates.** There's a rate just from the coolest tile to the hottest. It's the tile's
  own at a tile, and otherwise lies between its two neighbors'. A stretch of the firing is flagged
  just when it leaves that range, and then it adds no growth.
- **No outrunning the tiles.** No stretch grows faster than the faster of the rates at its two ends,
  and no fiber reaches a pixel before the growth since its birth equals the distance.
- **Rings.** Every stretch that grows is in a ring, and each ring is one step or one temperature.

Only tested: reading the plan; cutting the schedule into stretches, and their exact growth, against
a minute-by-minute model; distances and the fibers' shapes; that moving the seam changes nothing;
chance; the rings' radii; the report's words and figures; and the pictures, including that they show
just the pixels that are counted. slow/largest.sh tries the largest picture, in about two minutes.

The petals, the colors and `chance` aren't measured from anything. It's a preview of what might
bloom, and hasn't been compared with a real firing.
