# Notes

## Open questions
None.

## Rules that must always hold
1. Every crystal pixel belongs to the one crystal that reached it first.
2. A crystal is all in one piece. Its fibers stop at another crystal or at unglazed clay, and never
   come out beyond either.
3. Crystals continue across the seam, as if it weren't there.
4. Every stretch of my firing outside my tiles' temperatures is flagged, and no growth rate is
   invented for it.
5. No crystal is drawn larger than my measured rates allow, within the two limits on this rule below.
6. Each change in temperature leaves a ring, and the report names the step that caused it.
7. The coverage that's reported is the coverage in the picture.
8. My kiln is never shown heating or cooling faster than I measured, or faster than I programmed, and
   no pace is invented for it.
9. Crystals grow just as if I'd written out each true pace as a ramp of its own.
10. The report's times and the chart show the same firing that grew the crystals.
11. No crystal is ever shown on unglazed clay.
12. A plan with no `unglazed` line gives the same report and picture as it did before there were bands,
    apart from the colors, the chart's scale, the warnings, and the lines for no rings and no time.
13. A tile outside my growing range never changes the picture of the wall.
14. Each warning appears just when its rule in README.md says.

## Other rules
The owner has settled these six rules and limits:
- Nothing grows until the last `melt` has ended, and no melting point is guessed. With no `melt`, the
  glaze is molten from the start.
- At a temperature that no tile covers, no crystal starts, grows or dissolves. The report calls that
  growth unknown, and not zero.
- `chance` is one number, which is the same at every temperature that grows crystals.
- Rule 5 limits the straight distance from a crystal's center. On its way around a neighbor, a
  crystal can cross a pixel in two thirds of the measured time, though it never gets ahead of where a
  straight fiber would be.
- A crystal that starts is at least one pixel, however little it grows. If crystals are smaller than
  that, this bends rule 5 and overstates the coverage, with no warning.
- A large SVG need only open in a browser. The wall is one embedded picture, and librsvg refuses the
  page once that has about 2.5 million pixels.

The kiln's pace:
- A `melt` at full that goes nowhere needs no pace, and still melts what has grown.
- A ring stays whole where a change of pace cuts off a part that's too quick to grow anything.
- The chart's line is thick where a step is at full or the kiln is slower than its number, and not
  where the two are equal. The chart shows only the hours around the growth, so a slow climb to the
  peak may be in the report alone.
- Each stretch of a ramp, between tiles and changes of pace, is timed in whole milliseconds, rounded
  down. Rule 8 holds to that millisecond.
- A row of the report is never cut or wrapped. The page widens to fit it.

Unglazed bands:
- A seed goes by the row that it's on, and one on the line between two rows is on the lower. So a seed
  exactly on a band's top edge comes to nothing.
- The clay is the same color with every glaze.
- The glaze darkens within about 2 mm of a crystal, even across a stripe that's thinner than that.
- Spots that chance picks on the clay still count toward the limit of a million.

The rest:
- A firing that takes no time has no flags, at any temperature, and the report says "The firing takes
  no time." It can still end hot, and be warned of that.
- A chart with no rings shows the whole firing, and labels the coolest tile and the hottest.
- The mug is a cylinder with no handle. Crystals stop at the rim and the foot.
- A fiber takes up to 30% longer than the measured rate says, and never less. That makes the petals.
- A crystal that goes all around the mug stops where it meets itself, with no groove there.
- A crystal may grow around a slower neighbor, though never through it.
- A crystal can't start on a pixel that's taken. A dead heat goes to the seed that's listed first,
  and then to the crystal that chance started first.
- Seeds start when growth does, after the last `melt`. Whatever grew before that `melt` is gone.
- Growth ends with the last step. No cooling is assumed after it, and the report can only warn.
- A stretch that grows less than a nanometer counts as no growth, for the warnings too. If a ramp grows
  nothing all the way from one tile to the next, as when both rates are 0, it leaves a ring on each
  side of them.
- Two holds in a row are one ring. A ring that's too thin, or has no room left, is still reported.
- However hot a `ramp` goes after crystals have grown, they're kept, and the report can only warn.
- The same plan, width and luck give the same picture. With the same mug, `chance` and luck, chance
  picks the same spots for any schedule and width.
- Only a full wall is reported as 100.0%, and only a bare one as 0.0%.
- The picture is never saved over the plan.
- A plan is UTF-8, and its lines end in LF or CR LF. A CR by itself doesn't end a comment.
- Temperatures are whole degrees up to 3000, and paces whole degrees an hour up to 100,000. Other
  numbers have up to three decimal places. A mug is 1 to 2000 mm each way, a rate at most 1000 mm/h,
  a hold at most 1000 hours, and `chance` at most 100,000.
- To bound the arithmetic and the memory, more than 1000 steps, a million chance crystals or 40
  million pixels are refused.
