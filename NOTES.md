# Notes

## Open questions about the spec
- **May the hauls hold a species that isn't on the slip?** The spec only checks the species on the
  slip, so for now they may, and an amendment may even move weight to one. The reconciliation table
  marks it "not on the slip". To hold a species to nothing, put it on the slip at 0 kg.
- **May an amendment change a haul's total weight?** Moving weight and renaming species can't mend
  an estimate that was simply too low. So "correct a species" is taken to cover its weight too.
- **Which way does "whole kilograms" round?** The margin is rounded down, so it never exceeds the
  percentage: 10% of 199 kg allows 19 kg either way. A total exactly on the margin is accepted.
- **Who sets the tolerance?** It's given when a trip's logbook is made, and can't be changed, so
  that nobody can widen it once the weights are known.

## Rules that must always hold
1. An amendment is accepted only if it leaves every species on the landing slip within the
   tolerance of its landed weight.
2. What I entered at sea stays as I recorded it, and no amendment overwrites an earlier version.
3. Each amendment names the version that it replaces. A haul's versions never fork or loop.
4. An entry that was confirmed survives a power cut.
5. An entry is saved whole or not at all, and entering it again after a power cut never counts it
   twice.
6. Moving weight between hauls, or between species, never makes or loses a kilogram.
