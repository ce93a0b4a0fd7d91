# Notes

## Rules that must always hold
1. An amendment is accepted only if it leaves every species on the landing slip within the
   tolerance of its landed weight.
2. Nothing that's recorded is overwritten, respelled or merged. What was entered at sea stays as it
   was, and a logbook from an older release still opens and shows what it did.
3. Each amendment names the version that it replaces. A haul's versions never fork or loop.
4. An entry is saved whole or not at all, and once it's confirmed it survives a power cut.
5. Running a command again never counts it twice, whether after a power cut or later, and even if
   it's a share or an older release first ran it.
6. A change that has never been given is made or refused, and never confirmed as a repeat. The
   exceptions are a command with every version in full, and an amendment that was saved without its
   changes. Both are matched by their figures.
7. A haul that's named by its number alone gets the same new figures as if its latest version had
   been typed, unless the command is a repeat (rule 5).
8. Moving weight between hauls, or between species, never makes or loses a kilogram.
9. A species that's shared totals exactly its landed weight. Each share is less than 1 kg from its
   exact proportion, and sharing never changes a fixed figure.
10. A preview saves nothing, and shows just what the same command would then save.

## Other rules for entries
- A tolerance is from 0 to 100, with up to two decimal places. A position has up to six.
- `new` can be repeated with the same tolerance until the logbook has a haul.
- The margin is rounded down, so it never exceeds the percentage: 10% of 199 kg allows 19 kg either
  way. A total exactly on the margin is accepted.
- The gear has to come out after it went in, and even a time in the future is accepted. Hauls may
  overlap, as lines and pots do, may be entered in any order, and may have caught nothing.
- A slip needs at least one species. `check` marks one that it lacks as "not on the slip". To hold a
  species to nothing, put it on the slip at 0 kg.
- An amendment can't take a weight below 0 at any step. A species that it brings to 0 kg is no
  longer listed in that haul.
- A buyer, an author or a reason needs more than spaces, control characters and invisible ones.
- The time of an entry is shown in UTC, and decides nothing.

## Other rules for species
- A species is any name that has something visible, and no `=` or control character. `ß` is kept as
  `ss`.
- A species can't be listed twice in one haul or slip. Two spellings that an older logbook holds can
  both be listed, if each is typed exactly.
- A logbook holds a spelling if any version of a haul or any slip lists it, even at 0 kg or after
  it has been replaced. "Typed exactly" means character for character, so case counts.

## Other rules for a haul's number alone
- `2` is haul 2's latest version as it is before the command. `2` with any other version of haul 2
  is refused as two versions.
- A number that no haul has is refused before any change is tried. One that's too large to read is a
  mistake on the command line, as it is in a version.

## Other rules for shares and previews
- A figure that a `--set` names is fixed as it stands after all the changes. A change may name a
  haul that's kept.
- A `--set` may fix a figure at the weight that it already has, if the sharing changes something
  else in that haul. If it doesn't, the share is refused, and `--keep` is the way to fix a whole haul.
- A share that's refused names every species that's in the way, in one message. A species that the
  hauls list only at 0 kg needs no `--off-slip`.
- A share that changes no haul is refused.
- `history` says `shared in proportion:` of each species whose weight the sharing changed, compared
  with what the changes left. If that undid a change, the species isn't in `changed:`.
- A preview and a share's confirmation list hauls in haul order. Any other confirmation lists them
  as they were named.
- A preview only reads, so it can't tell whether the disk would take the amendment.

## Other rules for repeats
- A repeat is confirmed under the number of the first entry that it's the same as.
- With a number alone, a repeat has to give each of the earlier amendment's changes as many times.
- A share is a repeat if an earlier one had the same author, reason, slip and fixed figures, and its
  changes gave the same versions the same weights. The order of the options doesn't matter, nor does
  an `--off-slip` that the first share didn't need.
- A haul or a slip is also a repeat if it's one with `İ`, `ı` and `i` kept apart, as older releases
  kept them. An older one whose names now mean other species is refused, and never added again.
- A repeated haul never warns, nor does a share whose slip alone has been corrected.

## Other rules for the files
- A log that has fewer entries than logbook.count says is refused by every command, which doesn't
  change it. Removing logbook.count accepts the loss.
- The log's files can be read only by the user who made them. logbook.count holds only a number, and
  has the usual permissions.
