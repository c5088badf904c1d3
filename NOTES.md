# Notes

## Rules that must always hold
1. Every crystal pixel belongs to the one crystal that reached it first.
2. A crystal is all in one piece, and is never shown on unglazed clay. Its fibers stop at another
   crystal or at the clay. They may go around a slower neighbor, but never through it or across clay.
3. Crystals continue across the seam, as if it weren't there.
4. Every stretch of my firing outside my tiles' temperatures is flagged, and no growth rate is
   invented for it. No crystal starts, grows or dissolves there, and the report calls that growth
   unknown, and not zero.
5. No crystal is drawn larger than my measured rates allow, in a straight line from its center. On its
   way around a neighbor, it can cross a pixel in two thirds of the measured time, though it never gets
   ahead of where a straight fiber would be. The one exception is that a crystal that starts is at
   least one pixel, so smaller ones overstate the coverage, with no warning.
6. Each change in temperature leaves a ring, and the report names the step that caused it, even if the
   ring is too thin to see or has no room left. Two holds in a row are one ring.
7. The report and the pictures agree. The coverage that's reported is the coverage in the picture, and
   the report's times and the chart show the same firing that grew the crystals.
8. My kiln is never shown heating or cooling faster than I measured, or faster than I programmed, and
   no pace is invented for it. This holds to a millisecond, since each stretch of a ramp, between tiles
   and changes of pace, is timed in whole milliseconds, rounded down.
9. Crystals grow just as if I'd written out each true pace as a ramp of its own.
10. A tile outside my growing range never changes the picture of the wall.
11. Each warning appears just when its rule in README.md says.

## Other rules
The firing:
- With no `melt`, the glaze is molten from the start. However hot a `ramp` goes, what has grown is kept.
- A `melt` at full that goes nowhere needs no pace, and still melts what has grown.
- A stretch that grows less than a nanometer counts as no growth, for the warnings too.
- If a ramp grows nothing all the way from one tile to the next, as when both rates are 0, it leaves a
  ring on each side of them. A shorter lull, cut off by a change of pace, leaves the ring whole.

The crystals:
- The mug is a cylinder with no handle. Crystals stop at the rim and the foot.
- `chance` is the same at every temperature that grows crystals.
- A crystal can't start on a pixel that's taken. A dead heat between two chance crystals goes to the
  one that started first.
- A crystal that goes all around the mug stops where it meets itself, with no groove there.
- A seed goes by the row that it's on, and one on the line between two rows is on the lower. So a seed
  exactly on a band's top edge comes to nothing.
- The same plan, width and luck give the same picture. With the same mug, `chance` and luck, chance
  picks the same spots for any schedule and width.

The report and the pictures:
- Only a full wall is reported as 100.0%, and only a bare one as 0.0%.
- A firing that takes no time has no flags, at any temperature, and the report says "The firing takes
  no time." It can still be warned that it ends hot, and in the kiln's part it takes "under a minute".
- A row of the report is never cut or wrapped. The page widens to fit it.
- A chart with rings shows only the hours around the growth, so a slow climb to the peak may be in the
  report alone. One with no rings shows the whole firing, and labels the coolest tile and the hottest.
- The chart's line isn't thick where the kiln's pace just equals a step's number.
- The clay is the same color with every glaze.
- The glaze darkens within about 2 mm of a crystal, even across a stripe that's thinner than that.

The plan's limits:
- A plan is UTF-8, and its lines end in LF or CR LF. A CR by itself doesn't end a comment.
- Temperatures are whole degrees up to 3000, and paces whole degrees an hour up to 100,000. Other
  numbers have up to three decimal places. A mug is 1 to 2000 mm each way, a rate at most 1000 mm/h,
  a hold at most 1000 hours, and `chance` at most 100,000.
- To bound the arithmetic and the memory, more than 1000 steps, a million chance crystals or 40
  million pixels are refused. Spots that chance picks on the clay count toward that million.
