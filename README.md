# Haul Logbook Amender

`haulbook` records a fishing trip's hauls. After landing, it takes the buyer's slip, and accepts
only those amendments that leave every species on it within tolerance. Nothing is overwritten, so an
inspector can see why any figure changed.

Build it with `stet release -o out/haulbook`, and put out/ on your PATH.

## A trip
Each trip has a folder of its own. Weights are whole kilograms, and times are RFC 3339.

    haulbook trip-1 new --tolerance 10
    haulbook trip-1 haul --gear-in 2027-01-04T06:00:00Z --gear-out 2027-01-04T09:30:00Z \
      --lat 57.25 --lon -1.5 cod=300 haddock=80
    haulbook trip-1 haul --gear-in 2027-01-04T11:00:00Z --gear-out 2027-01-04T15:00:00Z \
      --lat 57.4 --lon -1.12 cod=200 haddock=40
    haulbook trip-1 slip --buyer "Quay Fish" cod=420 haddock=165
    haulbook trip-1 check

The last command prints this, and exits with 1.

    slip 1, with a tolerance of 10%
    species  logged  landed  allowed
    cod         500     420  378 to 462  too high
    haddock     120     165  149 to 181  too low

An amendment names each version that it replaces: 2.1 is haul 2's first version, the entry made at
sea. It can make any number of changes, which are made in order and accepted or refused together.

| Change | What it says |
|-|-|
| `--move 1.1 2.1 cod=10` | 10 kg of the cod logged in haul 1 belongs in haul 2 |
| `--reclassify 1.1 cod=40 haddock` | 40 kg of haul 1's cod was haddock |
| `--set 2.1 cod=170` | haul 2 had 170 kg of cod |

    haulbook trip-1 amend --by Ann --reason "Sorted and weighed on the quay" \
      --reclassify 1.1 cod=40 haddock --set 2.1 cod=170
    haulbook trip-1 amend --by office --reason "A box was mislabeled" --move 1.2 2.2 cod=10
    haulbook trip-1 show
    haulbook trip-1 history 1

Weight can't be reclassified to a species that begins with `-`, which would be an option such as
`--preview` with the species left out. Any that's already under such a name can be put back, as in
`--reclassify 1.2 --preview=5 cod`. `--set` doesn't refuse such a name, so `--set 1 --share=1`, with
the weight left out, saves a species called `--share`.

A haul's number alone stands for its latest version, so `--move 1 2 cod=10` would have done for that
last amendment. It works in all three changes, with `--share` and `--preview` too, and the two forms
can be mixed. What's printed still gives each version in full.

**The same change, by the same author and for the same reason, is then taken for a repeat.** It's
confirmed as `already in the logbook` and changes nothing, which makes it safe to run again after a
power cut. If a second box was mislabeled too, give another reason, or the latest versions in full.

With a number alone, a repeat has to have the same changes as the earlier amendment and give the
same figures. Their order doesn't matter, nor which form named a haul. With every version in full,
the same figures are enough. **There's a limit:** earlier releases didn't save an amendment's
changes, so theirs are matched by their figures alone, and a `--move` can be taken for a repeat of
two `--set`s. Give another reason to get past that.

A repeat doesn't bring back figures that have since been replaced. It then warns on standard error,
as does its preview, with the latest version of each such haul and how to make the change anew. A
slip that's entered again after it was corrected warns too, and names the slip in force.

`show` lists each haul's latest version. `history` lists every version of one haul, or of all of
them, with who changed what, when and why. A slip that was mistyped is corrected in the open too:

    haulbook trip-1 slip --replaces 1 --by office --reason "Typo" --buyer "Quay Fish" \
      cod=402 haddock=165

## Sharing the landed weights
`amend --share SLIP` does the sums for you, where SLIP is the number of the slip in force. Any
changes are made first. Then each species on the slip that's outside the tolerance is brought to
exactly its landed weight, shared among the hauls in proportion to what each has of it. Shares are
rounded down, and the kilograms left over go to the largest remainders, the lower haul first on a tie.

| Option | What it says |
|-|-|
| `--keep 3` | haul 3 was weighed aboard, so sharing leaves all of its figures alone |
| `--set 1.1 cod=90` | as before, and sharing leaves that figure alone too |
| `--off-slip ling` | the hauls do hold ling, though the slip has none |

Without `--off-slip`, a species that isn't on the slip stops the share, since it may be a
misspelling. So does one whose fixed figures exceed its landed weight, or that has weight left to
share and no haul to take it. `history` marks the computed figures, as in
`shared in proportion: cod, haddock`.

Add `--preview` to any `amend` to look before you save. In place of the first amendment above:

    haulbook trip-1 amend --by Ann --reason "Weighed on the quay" --share 1 --keep 2 --preview

    preview: nothing saved
    1.2 replaces 1.1: cod 300 -> 220, haddock 80 -> 125

Logbooks from earlier releases open as they did. But once this release has saved any amendment in a
logbook, earlier ones can't open it, so update every computer that reads it.

## Species' names
Case, spacing and invisible characters don't matter in a species' name. Today's spelling is in lower
case, with single spaces. `I`, `İ`, `ı` and `i` are one letter, kept as `i`, so `SARIKANAT` and
`sarıkanat` are both `sarikanat`.

An earlier release may have saved another spelling, such as `sarıkanat`, or `sea  bass` with two
spaces. In every command, a name means the species that any entry of the logbook holds, under any
spelling of it. If the logbook holds several spellings, one that's typed exactly means that one, and
anything else gets today's spelling. Nothing recorded is respelled or merged, so use an amendment to
join them, and a corrected slip if the slip has the other spelling:

    haulbook trip-0 amend --by Ann --reason "One species" --reclassify 1 "sea  bass=100" "sea bass"

Copy an older spelling from `show`. `HAMSİ` was saved with a second dot on its `i`, which is hard to
see or to type.

There's one exception, so that a rerun never counts twice. If an `amend` would repeat an earlier
release's amendment with its names read as they were then, it's still taken for that repeat. Give
another reason if you mean the other spelling.

## After a power cut
An entry is on disk before `confirmed` is printed. If you didn't see that word, run the same command
again, and the entry is counted once. To back up a trip, copy its whole folder while no command is
running. `show`, `check`, `history` and `--preview` don't change the files.

The exit code is 0 for success, 1 for a refusal or a `check` that disagrees, 2 for a mistake on the
command line, 3 if the logbook can't be read or saved, and 4 if the output couldn't be written.

## What's proved
The proofs begin once the command line has been turned into a haul, a slip, a list of changes or a
share's options, and its species have been looked up in the logbook. They end before anything is
printed. They stop at the write-ahead log, which is the library that writes the files, and cover one
command at a time. They don't say that a command never panics.

Which new entries are accepted:
- A haul is accepted exactly when there's no slip yet, and no other haul has its times and position.
- A slip is accepted exactly when there's a haul, and it's either the first and corrects nothing, or
  corrects the slip in force. So the slips form one chain.
- Without `--share`, changes make an amendment exactly when each is possible in its turn, and each
  haul that they name ends up different.
- Any amendment is then accepted exactly when there's a slip, it names the latest version of each
  haul that it revises, and it leaves every species on the slip within the tolerance.

`check` passes exactly when there's a slip in force, and every species on it is within the
tolerance. A species that isn't on the slip has no limit, in `check` or in an amendment.

What an entry does:
- No entry changes or removes a haul made at sea, a version, an amendment, a slip or the tolerance.
  One that's refused leaves the logbook as it was.
- Each version replaces the one just before it, so a chain never forks or loops. A haul's later
  versions are exactly those that the amendments gave it.
- The amendment that's saved has your name and reason. Without `--share`, it revises just the
  versions that you named, by just the weights that you gave.
- Without `--share` or `--set`, an amendment keeps the trip's total weight. Without `--share`, it
  keeps the total of each species that it doesn't set or reclassify.

What a haul's number alone means:
- It's the haul's latest version, and you get just the amendment that typing that version gives,
  unless the command is taken for a repeat.
- It stands for an older version only in a repeat. That takes an earlier amendment with your name
  and reason, and your changes have to give its figures when they're made to the versions that it
  replaced. They also have to be the changes that it was given, in any order, unless it was saved
  without them. Every new amendment is saved with them.
- A version that's given in full is always taken as it was typed. A number that no haul has is
  refused.

What a new share does:
- Each species on the slip that your changes leave outside the tolerance totals exactly its landed
  weight. Its fixed figures stay, and each share is less than 1 kg from its exact proportion. Every
  other species is just as your changes left it.
- It's made only for the slip in force, if the hauls that it keeps exist, and if the slip or
  `--off-slip` names every species that the hauls hold after your changes.
- Each haul that a change names gets a new version, and every new version differs from the last.

A preview changes no file. It works out its amendment just as saving does, and shows it only if the
same rules accept it.

What `confirmed` means:
- The entry is the one that the command asked for, with a number alone read as above.
- A new entry is written only if the rules accept it and the logbook on disk doesn't hold it
  already. It's confirmed only after the write-ahead log has reported it safely on disk.
- A repeat is confirmed only if the logbook holds an entry with the same words and figures, under
  the number that's given. **It may have been replaced since,** so `already in the logbook` doesn't
  mean that its figures are the ones in force. What has replaced it is worked out exactly, but
  printing that as a warning is only tested.
- Once an `amend` has added its amendment, running the very same command again never adds a second,
  whatever has been entered since. That goes for shares and for numbers alone too. It takes the
  command's names to mean the same species both times, which is only tested.
- Reading the saved entries back, in order, gives the very logbook that accepted them.
- `new` succeeds only if it has started a log with your tolerance, or found one that has it.

An entry is reported as not saved only if the logbook lacked it, and the write-ahead log then said
that its write had no effect.

## What's only tested
- That the log gives back each confirmed record after a power cut, whole, once and in order. The
  tests simulate kills, power cuts and a failing disk at each file operation. It depends on a disk
  that keeps what it syncs.
- That each command replays every record that the log gives it.
- That an entry which the rules accept, or a repeat, does get confirmed when the disk works.
- That a log which is damaged or cut short is reported, and a power cut isn't mistaken for that.
- That commands which run at the same time take turns.
- Which hauls get a share's leftover kilograms, that a share is refused only for the reasons given,
  and that one which is run again is confirmed as a repeat and not refused.
- That a rerun with numbers alone is confirmed under its own amendment's number, and not refused.
- That a preview's lines, or its refusal, are those of the command that then saves it.
- Reading the command line, and all that's printed. Random trips, with repeats, shares, previews,
  numbers alone, corrected slips and several tolerances, are compared with a plain model, as are
  their warnings, `show`, `check` and `history`.
- That case, spacing, invisible characters and the Turkish `İ` and `ı` don't make one species into
  two. A misspelling does, and so does a look-alike letter from another alphabet.
- Which spelling a name means in an older logbook, and that a command which an earlier release
  carried out isn't counted again.

## What's checked at run time
Each command reads the whole log, tests its checksums and puts every entry through the rules again.
A log that fails is reported as damaged. A share's figures are read as they were saved, and aren't
worked out again.

The time that this takes grows with hauls times amendments. With 300 of each, and 20 species, a
command takes under 0.1 s. With 1,000 of each, it takes over a second. Sharing 20 species
among 3,000 hauls takes about 0.1 s.

Checksums can't tell a log that has lost its end from a write that a power cut tore. So the file
logbook.count notes how many entries have been confirmed, and a log with fewer is reported as cut
short. The note is synced before `confirmed` is printed, or else the command warns that it wasn't.

**That has a limit.** If the note is missing or damaged, as in a copy that was interrupted or a
logbook from before there were notes, there's no telling whether the log is whole. Each command then
warns on standard error and goes on, with its usual exit code, until a confirmation writes a new
note. So if you see that warning, find the original before you enter anything.

Nothing catches someone who rewrites the files or puts back an older copy of the whole folder, and
`--by` is taken on trust.

## The code
src/reconcile has the rules for weights and can't reach anything outside. src/chain has the chains
of versions and their log on disk. The rest of src is the command, and src/scenes/model.tests is the model
that it's compared with.
