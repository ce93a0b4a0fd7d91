# Notes

## Rules that must always hold
1. An amendment is accepted only if it leaves every species on the landing slip within the
   tolerance of its landed weight.
2. Nothing that's recorded is overwritten, respelled or merged. What was entered at sea stays as it
   was, and a logbook from an older release still opens and shows what it did.
3. Each amendment names the version that it replaces. A haul's versions never fork or loop.
4. An entry is saved whole or not at all, and once it's confirmed it survives a power cut.
5. Running a command again never counts it twice, whether after a power cut or later, and even if
   it's a share or an older release first ran it.
6. A change that has never been given is made or refused, and never confirmed as a repeat. The
   exceptions are a command with every version in full, and an amendment that was saved without its
   changes. Both are matched by their figures.
7. A haul that's named by its number alone gets the same new figures as if its latest version had
   been typed, unless the command is a repeat (rule 5).
8. Moving weight between hauls, or between species, never makes or loses a kilogram.
9. A species that's shared totals exactly its landed weight. Each share is less than 1 kg from its
   exact proportion, and sharing never changes a fixed figure.
10. A preview saves nothing, and shows just what the same command would then save.

## Other rules
- A tolerance is from 0 to 100, with up to two decimal places. A position has up to six.
- The tolerance is given when a trip's logbook is made, and can't be changed.
- The margin is rounded down, so it never exceeds the percentage: 10% of 199 kg allows 19 kg either
  way. A total exactly on the margin is accepted.
- The hauls may hold a species that isn't on the slip, and an amendment may move weight to one.
  `check` marks it "not on the slip", and passes. Only a share asks about it. To hold a species to
  nothing, put it on the slip at 0 kg.
- A species is any name without `=` or a control character. It's kept in lower case (`ß` as `ss`),
  with single spaces and no invisible characters, so `SEA  BASS` and `sea bass` are the same. It
  can't be listed twice in one haul or slip, though two spellings that an older logbook holds can
  both be listed, if each is typed exactly.
- A logbook holds a spelling if any version of a haul or any slip lists it, even at 0 kg or after
  it has been replaced. "Typed exactly" means character for character, so case counts.
- A haul or a slip is also a repeat if it's one with `İ`, `ı` and `i` kept apart, as earlier releases
  kept them. An older one whose names now mean other species is refused, and never added again.
- A name with nothing visible is a mistake on the command line, even if the first release logged it.
- A buyer, an author or a reason needs more than spaces, control characters and invisible ones.
- The gear has to come out after it went in. Hauls may overlap, as lines and pots do, may be entered
  in any order, and may have caught nothing.
- A haul's times and position can't be amended, and even a time in the future is accepted. A haul
  that's entered again with the right time is a second haul, and the first counts until an amendment
  sets its weights to 0.
- A haul's weights can be amended, even so that its total changes, but only after landing.
- A slip needs at least one haul and one species. Once it's entered, a forgotten haul can't be added.
- A slip is corrected by one that names it and gives an author and a reason. Both stay in the history.
- A corrected slip is accepted even if the hauls no longer agree with it. Earlier amendments stand,
  and later ones are judged by the new slip.
- An amendment has to change each haul that it names, and can't take a weight below 0 at any step.
  A species that it brings to 0 kg is no longer listed in that haul.
- An entry that's the same as an earlier one is confirmed under its first number, and not added.
  It warns only if it's a slip that has been corrected, or an amendment that made a version which
  has been replaced. So a haul never warns, nor does a share whose slip alone has been corrected.
- `new` can be repeated with the same tolerance until the logbook has a haul.
- The time of an entry comes from the laptop's clock. It's shown in UTC, and decides nothing.
- A log that has fewer entries than logbook.count says is refused by every command, and left as it
  is. Removing that file accepts the loss. If it can't be written, the entry is still confirmed,
  with a warning.
- If logbook.count is missing or damaged, each command warns and goes on, with its usual exit code.
- The log's files can be read only by the user who made them. logbook.count holds only a number, and
  has the usual permissions.

## Other rules for a haul's number alone
- `--move`, `--reclassify` and `--set` take `2` for haul 2's latest version, as it is before the
  command. The forms can be mixed. `2` with any other version of haul 2 is refused as two versions.
- A command is a repeat if it would be one with the versions that an earlier amendment replaced in
  place of its numbers, and it has the changes that that amendment was given, each as many times.
  That holds whatever has been entered since. It's confirmed as the first such amendment.
- The same short command, by one author for one reason, is one box, even if its versions were first
  given in full.
- A number that no haul has is refused before any change is tried. One that's too large to read is a
  mistake on the command line, as it is in a version.

## Other rules for shares and previews
- `amend --share SLIP` is one amendment, and SLIP has to be in force. Any changes are made first.
  Each species on the slip that's then outside the tolerance is brought to its landed weight.
- All the figures of a `--keep` haul are fixed, and so is each that a `--set` names, as it stands
  after all the changes. A change may name a haul that's kept.
- A `--set` may fix a figure at the weight that it already has, if the sharing changes something
  else in that haul. If it doesn't, the share is refused, and `--keep` is the way to fix a whole haul.
- The landed weight, less the fixed figures, goes to the other hauls in proportion to what they have
  of the species. Shares are rounded down, and the kilograms left over go one each to the largest
  remainders, and on a tie to the lower haul number.
- A share is refused if a species' fixed figures exceed its landed weight, if weight is left and no
  other haul has any, or if the hauls hold more than 0 kg of a species that's neither on the slip
  nor named by `--off-slip`. One message names all of those species.
- Only hauls that end up different get a version, and they're listed in haul order. A share that
  changes no haul is refused, and so is one that keeps a haul that doesn't exist.
- A share is a repeat if an earlier one had the same author, reason, slip and fixed figures, and its
  changes gave the same versions the same weights. The order of the options doesn't matter, nor does
  an `--off-slip` that the first share didn't need.
- `history` says `shared in proportion:` of each species whose weight the sharing changed, compared
  with what the changes left. If that undid a change, the species isn't in `changed:`.
- `--preview` lists hauls in haul order, though without `--share` the confirmation lists them as they
  were named. It only reads, so it can't tell whether the disk would take the amendment.
