# Notes

## Open questions
- **Do crystals grow on the way up to the peak?** The kiln passes through the tiles' temperatures
  before the glaze has melted. The program doesn't guess a melting point. The potter marks that ramp
  as `melt`, and nothing grows until it has ended. With no `melt`, the glaze is molten from the start.
- **What does the picture show for a temperature that no tile covers?** Nothing: no crystal starts,
  grows or dissolves then. The report calls that growth unknown, and not zero.
- **How often does a crystal start by chance?** The spec has the potter measure only growth, so this
  is one number in her plan, `chance`, which is the same at every temperature that grows crystals.
- **Should a detour be held to the measured rate too?** Rule 5 is taken to limit the straight distance
  from a crystal's center. On its way around a neighbor, a crystal can cross a pixel in two thirds of
  the measured time, though it never gets ahead of where a straight fiber would be. In 1,200 random
  plans, no crystal was more than a pixel and 0.5% ahead of the measured rate along its own path.
- **Should crystals that are smaller than a pixel be drawn, or warned of?** Each gets a whole pixel,
  which bends rule 5 and overstates the coverage, with no warning. With `chance 100000` and an hour
  at 0.01 mm/h, a mug is reported as 22.8% covered, where about 0.1% would be. Leaving them out would
  hide crystals that did start.
- **Does a large SVG have to open outside a browser?** The wall is one embedded picture, and librsvg
  refuses the page once that has about 2.5 million pixels. A mug 70 mm across and 220 tall has that
  many at the default width. Cutting the wall into strips, with long runs of spaces between them,
  gets past that limit, but may leave hairlines in the wall.

## Rules that must always hold
1. Every crystal pixel belongs to the one crystal that reached it first.
2. A crystal is all in one piece. Its fibers stop at another crystal, and never come out beyond it.
3. Crystals continue across the seam, as if it weren't there.
4. Every stretch of my firing outside my tiles' temperatures is flagged, and no growth rate is
   invented for it.
5. No crystal is drawn larger than my measured rates allow.
6. Each change in temperature leaves a ring, and the report names the step that caused it.
7. The coverage that's reported is the coverage in the picture.

## Other rules
- The mug is a cylinder with no handle. Crystals stop at the rim and the foot.
- A fiber takes up to 30% longer than the measured rate says, and never less. That makes the petals.
- A crystal that goes all around the mug stops where it meets itself, with no groove there.
- A crystal may grow around a slower neighbor, though never through it.
- A crystal can't start on a pixel that's taken. A dead heat goes to the seed that's listed first,
  and then to the crystal that chance started first.
- Seeds start when growth does, after the last `melt`. Whatever grew before that `melt` is gone.
- Growth ends with the last step. No cooling is assumed after it.
- A crystal that starts is at least one pixel, however little it grows.
- A stretch that grows less than a nanometer counts as no growth, and ends the ring. So a ramp past
  two tiles whose rate is 0 leaves a ring on each side of them.
- Two holds in a row are one ring. A ring that's too thin, or has no room left, is still reported.
- If the kiln goes above the tiles after crystals have grown, they're kept, and the report warns.
- The same plan, width and luck give the same picture. With the same mug, `chance` and luck, chance
  picks the same spots for any schedule and width.
- Only a full wall is reported as 100.0%, and only a bare one as 0.0%.
- The picture is never saved over the plan.
- A plan is UTF-8, and its lines end in LF or CR LF. A CR by itself doesn't end a comment.
- Temperatures are whole degrees up to 3000, and paces whole degrees an hour up to 100,000. Other
  numbers have up to three decimal places. A mug is 1 to 2000 mm each way, a rate at most 1000 mm/h,
  a hold at most 1000 hours, and `chance` at most 100,000.
- To bound the arithmetic and the memory, more than 1000 steps, a million chance crystals or 40
  million pixels are refused.
