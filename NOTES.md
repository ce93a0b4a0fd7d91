# Notes

## Open questions about the spec
- **May the hauls hold a species that isn't on the slip?** The spec only checks the species on the
  slip, so for now they may, and an amendment may even move weight to one. The reconciliation table
  marks it "not on the slip". To hold a species to nothing, put it on the slip at 0 kg. So `check`
  passes with any weight under a misspelled name, or of a species that a corrected slip has dropped.
- **May an amendment change a haul's total weight?** Moving weight and renaming species can't mend
  an estimate that was simply too low. So "correct a species" is taken to cover its weight too.
- **Which way does "whole kilograms" round?** The margin is rounded down, so it never exceeds the
  percentage: 10% of 199 kg allows 19 kg either way. A total exactly on the margin is accepted.
- **Who sets the tolerance?** It's given when a trip's logbook is made, and can't be changed, so
  that nobody can widen it once the weights are known.
- **May a landing slip be corrected?** Otherwise a typo in it could only be met by falsifying the
  hauls. So it may, by a slip that names it and gives an author and a reason. Both stay in the history.
- **How is a mistyped time or position put right, or a forgotten haul added after landing?** For now
  they can't be, and even a time in the future is accepted. A haul that's entered again with the
  right time is a second haul, and the first counts until an amendment sets its weights to 0.
- **Should a logbook without its logbook.count be refused?** It may have lost its last entries. For
  now each command warns and goes on, so that older logbooks still open and nobody is locked out at
  sea. A script that only looks at the exit code won't notice.

## Rules that must always hold
1. An amendment is accepted only if it leaves every species on the landing slip within the
   tolerance of its landed weight.
2. What I entered at sea stays as I recorded it, and no amendment overwrites an earlier version.
3. Each amendment names the version that it replaces. A haul's versions never fork or loop.
4. An entry that was confirmed survives a power cut.
5. An entry is saved whole or not at all, and entering it again after a power cut never counts it
   twice.
6. Moving weight between hauls, or between species, never makes or loses a kilogram.

## Other rules
- A tolerance is from 0 to 100, with up to two decimal places. A position has up to six.
- A species is any name without `=` or a control character. It's kept in lower case (`ß` as `ss`),
  with single spaces and no invisible characters, so `SEA  BASS` and `sea bass` are the same. It
  can't be listed twice in one haul or slip.
- A buyer, an author or a reason needs more than spaces, control characters and invisible ones.
- The gear has to come out after it went in. Hauls may overlap, as lines and pots do, may be entered
  in any order, and may have caught nothing.
- A haul's times and position can't be amended. Its weights can, but only after landing.
- A slip needs at least one haul and one species. Once it's entered, a forgotten haul can't be added.
- A corrected slip is accepted even if the hauls no longer agree with it. Earlier amendments stand,
  and later ones are judged by the new slip.
- An amendment has to change each haul that it names, and can't take a weight below 0 at any step.
  A species that it brings to 0 kg is no longer listed in that haul.
- An entry that's the same as an earlier one is confirmed under its first number, and not added.
  That doesn't bring back a slip or a version that has since been replaced.
- `new` can be repeated with the same tolerance until the logbook has a haul.
- The time of an entry comes from the laptop's clock. It's shown in UTC, and decides nothing.
- A log that has fewer entries than logbook.count says is refused by every command, and left as it
  is. Removing that file accepts the loss. If it can't be written, the entry is still confirmed,
  with a warning.
- The log's files can be read only by the user who made them. logbook.count holds only a number, and
  has the usual permissions.
