# Notes

## Open questions
- **Do crystals grow on the way up to the peak?** The kiln passes through the tiles' temperatures
  before the glaze has melted. The program doesn't guess a melting point. The potter marks that ramp
  as `melt`, and nothing grows until it has ended. With no `melt`, the glaze is molten from the start.
- **What does the picture show for a temperature that no tile covers?** Nothing: no crystal starts,
  grows or dissolves then. The report calls that growth unknown, and not zero.
- **How often does a crystal start by chance?** The spec has the potter measure only growth, so this
  is one number in her plan, `chance`, which is the same at every temperature that grows crystals.

## Rules that must always hold
1. Every crystal pixel belongs to the one crystal that reached it first.
2. A crystal is all in one piece. Its fibers stop at another crystal, and never come out beyond it.
3. Crystals continue across the seam, as if it weren't there.
4. Every stretch of my firing outside my tiles' temperatures is flagged, and no growth rate is
   invented for it.
5. No crystal is drawn larger than my measured rates allow.
6. Each change in temperature leaves a ring, and the report names the step that caused it.
7. The coverage that's reported is the coverage in the picture.
