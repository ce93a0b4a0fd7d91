# Haul Logbook Amender

`haulbook` keeps the logbook of a fishing trip. The skipper logs each haul at sea, with its
estimated weights. After landing, the buyer's slip gives the weighed catch, and the skipper or the
office amends the hauls to agree with it. An amendment is accepted only if it leaves every species
on the slip within a tolerance. Nothing is overwritten, so an inspector can see why any figure
changed.

Build it with `stet release -o out/haulbook`, and put out/ on your PATH.

## A trip
Each trip has a folder of its own. Weights are whole kilograms, and times are RFC 3339. Start a
logbook with a tolerance of 10%, and log two hauls:

    haulbook trip-1 new --tolerance 10
    haulbook trip-1 haul --gear-in 2027-01-04T06:00:00Z --gear-out 2027-01-04T09:30:00Z \
      --lat 57.25 --lon -1.5 cod=300 haddock=80
    haulbook trip-1 haul --gear-in 2027-01-04T11:00:00Z --gear-out 2027-01-04T15:00:00Z \
      --lat 57.4 --lon -1.12 cod=200 haddock=40

After landing, enter the buyer's slip, and check the hauls against it:

    haulbook trip-1 slip --buyer "Quay Fish" cod=420 haddock=165
    haulbook trip-1 check

They don't agree yet, so `check` prints this and exits with 1:

    slip 1, with a tolerance of 10%
    species  logged  landed  allowed
    cod         500     420  378 to 462  too high
    haddock     120     165  149 to 181  too low

A share puts that right, by sharing slip 1's weights among the hauls in proportion to what each has.
Look at it first with `--preview`:

    haulbook trip-1 amend --by Ann --reason "Weighed on the quay" --share 1 --preview

Each haul would get a new version. 1.1 is haul 1 as it was entered at sea, and 1.2 is its second
version:

    preview: nothing saved
    1.2 replaces 1.1: cod 300 -> 252, haddock 80 -> 110
    2.2 replaces 2.1: cod 200 -> 168, haddock 40 -> 55

Run it without `--preview` to save it, and then ask for haul 1's history:

    haulbook trip-1 amend --by Ann --reason "Weighed on the quay" --share 1
    haulbook trip-1 history 1

The share is confirmed, and the history says who changed what, when and why. The times at which the
entries were made come from your own clock.

    confirmed: amendment 1 (1.2 replaces 1.1, 2.2 replaces 2.1)
    tolerance: 10%

    haul 1  2027-01-04T06:00:00Z to 2027-01-04T09:30:00Z, at 57.25, -1.5
      1.1   recorded at sea, 2027-01-04T09:41:07Z
            kg: cod=300 haddock=80
      1.2   replaces 1.1, 2027-01-05T08:20:31Z
            amendment 1 by Ann, reconciled with slip 1
            reason: Weighed on the quay
            changed: cod 300 -> 252, haddock 80 -> 110
            shared in proportion: cod, haddock
            together with: 2.2
            kg: cod=252 haddock=110

    slip 1  weighed by Quay Fish, entered 2027-01-05T08:12:45Z
            kg: cod=420 haddock=165

`check` now passes. `history` without a number covers every haul, and `show` lists each haul's
latest version. The examples below go on with this trip.

The exit code is 0 for success, 1 for a refusal or a `check` that disagrees, 2 for a mistake on the
command line, 3 if the logbook can't be read or saved, and 4 if the output couldn't be written.

## Amending by hand
An amendment can make any number of changes, which are made in order and accepted or refused
together. Each names the version that it replaces, and `--preview` works with any of them.

| Change | What it says |
|-|-|
| `--move 1.2 2.2 cod=10` | 10 kg of the cod logged in haul 1 belongs in haul 2. |
| `--reclassify 1.2 cod=10 haddock` | 10 kg of haul 1's cod was haddock. |
| `--set 2.2 cod=170` | Haul 2 had 170 kg of cod. |

A haul's number alone stands for its latest version, and the two forms can be mixed. What's printed
always gives each version in full.

    haulbook trip-1 amend --by Ann --reason "Sorted again" \
      --reclassify 1.2 cod=10 haddock --set 2.2 cod=170
    haulbook trip-1 amend --by office --reason "A box was mislabeled" --move 1 2 cod=10

## Correcting a slip
A slip that was mistyped is corrected by another, which names it and says who corrected it and why.
Both stay in the history. The new slip is then the one in force, even if the hauls don't agree with
it, and later amendments are judged by it.

    haulbook trip-1 slip --replaces 1 --by office --reason "Typo" --buyer "Quay Fish" \
      cod=480 haddock=165

## How a share is worked out
In `--share SLIP`, SLIP is the number of the slip in force. Any changes are made first. Then each
species on the slip that's outside the tolerance is brought to exactly its landed weight. Its fixed
figures stay, and the rest is shared among the other hauls in proportion to what each has of it.
Shares are rounded down, and the kilograms left over go one each to the largest remainders, with the
lower haul first on a tie.

| Option | What it says |
|-|-|
| `--keep 2` | Haul 2 was weighed aboard, so all of its figures are fixed. |
| `--set 1 cod=90` | Haul 1 had 90 kg of cod, and that figure is fixed. |
| `--off-slip ling` | The hauls do hold ling, though the slip has none. |

    haulbook trip-1 amend --by office --reason "The slip was corrected" --share 2 --keep 2

Without `--off-slip`, a species that isn't on the slip stops the share, since it may be a
misspelling. So does one whose fixed figures exceed its landed weight, or that has weight left to
share and no haul to take it.

## Species' names
Case, spacing and invisible characters don't matter in a species' name, which is kept in lower case
with single spaces. `I`, `İ`, `ı` and `i` are one letter, kept as `i`, so `SARIKANAT` and
`sarıkanat` are both `sarikanat`.

Weight can't be reclassified to a species that begins with `-`, which would be an option such as
`--preview` with the species left out. Any that's already under such a name can be put back, as in
`--reclassify 1 --share=1 cod`.

## Power cuts and repeats
An entry is on disk before `confirmed` is printed. If you didn't see that word, run the same command
again. If the logbook has the entry, the command is a repeat, which is confirmed as
`already in the logbook` and changes nothing.

**With a haul's number alone, the same change by the same author for the same reason is a repeat.**
So if a second box was mislabeled too, give another reason, or the latest versions in full. Such a
repeat has to have the same changes as the earlier amendment and give the same figures. Their order
doesn't matter, nor which form named a haul. With every version in full, the same figures are
enough.

A repeat doesn't bring back figures that have since been replaced. It then warns on standard error,
as does its preview, with the latest version of each such haul and how to make the change anew. A
slip that's entered again after it was corrected warns too, and names the slip in force.

To back up a trip, copy its whole folder while no command is running. `show`, `check`, `history` and
`--preview` don't change the files.

## Limits
- A corrected slip drops each species that isn't typed again, with no warning.
- `--keep` holds for one share. A later share can change that haul, and `history` doesn't show that
  it was kept.
- A haul's times and position can't be amended, so one that's entered again with the right time
  counts twice until its weights are amended.
- A forgotten haul can't be added after the slip.
- `--set` doesn't refuse a species that begins with `-`. So `--set 1 --share=1`, with the weight
  left out, saves a species called `--share`.

## Logbooks from older releases
A logbook from an older release still opens. But once this release has saved an amendment in it,
older ones can't open it, so update every computer that reads it.

Older releases didn't save an amendment's changes, so their amendments are matched by their figures
alone, and a `--move` can be taken for a repeat of two `--set`s. Give another reason to get past
that.

An older release may also have saved a species in another spelling, such as `sarıkanat`, or
`sea  bass` with two spaces. In every command, a name means the species that any entry of the
logbook holds, under any spelling of it. If the logbook holds several spellings, one that's typed
exactly means that one, and anything else gets today's spelling. Copy an older spelling from `show`,
since `HAMSİ` was saved with a second dot on its `i`, which is hard to see or to type.

Nothing recorded is respelled or merged. To join two spellings, use a change such as
`--reclassify 1 "sea  bass=100" "sea bass"`, and correct the slip if it has the other one.

There's one exception to what a name means, so that no command counts twice. If an `amend` would
repeat an older release's amendment with its names read as they were then, it's still taken for that
repeat. Give another reason if you mean the other spelling.

The first logbooks had no logbook.count, so they get the warning that's described under "What's
checked at run time" until their next confirmation.

## What's proved
The proofs begin once the command line has been turned into a haul, a slip, a list of changes or a
share's options. They end before anything is printed. They stop at the write-ahead log, which is the
library that writes the files, and cover one command at a time. They don't say that a command never
panics.

Looking names up in the logbook changes nothing but the species, so the hauls, the versions, the
kilograms and every other option stay as they were typed. Which species a name means is only tested.

These rules say which new entries are accepted:
- A haul is accepted exactly when there's no slip yet, and no other haul has its times and position.
- A slip is accepted exactly when there's a haul, and it's either the first and corrects nothing, or
  corrects the slip in force. So the slips form one chain.
- Without `--share`, changes make an amendment exactly when each is possible in its turn, and each
  haul that they name ends up different.
- Any amendment is then accepted exactly when there's a slip, it names the latest version of each
  haul that it revises, and it leaves every species on the slip within the tolerance.

`check` passes exactly when there's a slip in force, and every species on it is within the
tolerance. A species that isn't on the slip has no limit, in `check` or in an amendment.

These say what an entry does:
- No entry changes or removes a haul made at sea, a version, an amendment, a slip or the tolerance.
  One that's refused leaves the logbook as it was.
- Each version replaces the one just before it, so a chain never forks or loops. A haul's later
  versions are exactly those that the amendments gave it.
- The amendment that's saved has your name and reason. Without `--share`, it revises just the
  versions that you named, by just the weights that you gave.
- Without `--share` or `--set`, an amendment keeps the trip's total weight. Without `--share`, it
  keeps the total of each species that it doesn't set or reclassify.

These say what a haul's number alone means:
- It's the haul's latest version, and you get just the amendment that typing that version gives,
  unless the command is taken for a repeat.
- It stands for an older version only in a repeat. That takes an earlier amendment with your name
  and reason, and your changes have to give its figures when they're made to the versions that it
  replaced. They also have to be the changes that it was given, in any order, unless it was saved
  without them. Every new amendment is saved with them.
- A version that's given in full is always taken as it was typed. A number that no haul has is
  refused.

These say what a new share does:
- Each species on the slip that your changes leave outside the tolerance totals exactly its landed
  weight. Its fixed figures stay, and each share is less than 1 kg from its exact proportion. Every
  other species is just as your changes left it.
- It's made only for the slip in force, if the hauls that it keeps exist, and if the slip or
  `--off-slip` names every species that the hauls hold after your changes.
- Each haul that a change names gets a new version, and every new version differs from the last.

A preview changes no file. It works out its amendment just as saving does, and shows it only if the
same rules accept it.

These say what `confirmed` means:
- The entry is the one that the command asked for, with a number alone read as above.
- A new entry is written only if the rules accept it and the logbook on disk doesn't hold it
  already. It's confirmed only after the write-ahead log has reported it safely on disk.
- A repeat is confirmed only if the logbook holds an entry with the same words and figures, under
  the number that's given. **It may have been replaced since,** so `already in the logbook` doesn't
  mean that its figures are the ones in force. What has replaced it is worked out exactly, but
  printing that as a warning is only tested.
- Once an `amend` has added its amendment, running the very same command again never adds a second,
  whatever has been entered since. That goes for shares and for numbers alone too. It takes the
  command's names to mean the same species both times, which is only tested.
- Reading the saved entries back, in order, gives the very logbook that accepted them.
- `new` succeeds only if it has started a log with your tolerance, or found one that has it.

An entry is reported as not saved only if the logbook lacked it, and the write-ahead log then said
that its write had no effect.

## What's only tested
- The log gives back each confirmed record after a power cut, whole, once and in order. The tests
  simulate kills, power cuts and a failing disk at each file operation. This depends on a disk that
  keeps what it syncs.
- Each command replays every record that the log gives it.
- An entry that the rules accept, or a repeat, does get confirmed when the disk works.
- A log that's damaged or cut short is reported, and a power cut isn't mistaken for that.
- Commands that run at the same time take turns.
- A share's leftover kilograms go to the right hauls, and it's refused only for the reasons given.
- A share, or a command with numbers alone, that's run again is confirmed as a repeat of its own
  amendment, and isn't refused.
- A preview's lines, or its refusal, are those of the command that then saves it.
- The command line is read correctly, and all that's printed is right. Random trips, with repeats,
  shares, previews, numbers alone, corrected slips and several tolerances, are compared with a plain
  model, as are their warnings, `show`, `check` and `history`.
- Case, spacing, invisible characters and the Turkish `İ` and `ı` don't make one species into two. A
  misspelling does, and so does a look-alike letter from another alphabet.
- A name means the right spelling in an older logbook, and a command that an older release carried
  out isn't counted again.

## What's checked at run time
Each command reads the whole log, tests its checksums and puts every entry through the rules again.
A log that fails is reported as damaged. A share's figures are read as they were saved, and aren't
worked out again.

The time that this takes grows with hauls times amendments. With 300 of each, and 20 species, a
command takes under 0.1 s. With 1,000 of each, it takes over a second. Sharing 20 species
among 3,000 hauls takes about 0.1 s.

Checksums can't tell a log that has lost its end from a write that a power cut tore. So the file
logbook.count notes how many entries have been confirmed, and a log with fewer is reported as cut
short. The note is synced before `confirmed` is printed, or else the command warns that it wasn't.

**That has a limit.** If the note is missing or damaged, as in a copy that was interrupted, there's
no telling whether the log is whole. Each command then warns on standard error and goes on, with its
usual exit code, until a confirmation writes a new note. So if you see that warning, find the
original before you enter anything.

Nothing catches someone who rewrites the files or puts back an older copy of the whole folder, and
`--by` is taken on trust.

## The code
| Where | What it does |
|-|-|
| src/main.stet | It runs one command. |
| src/arguments.stet | It reads the command line. |
| src/spelling.stet | It spells a species, and looks a typed name up in the logbook. |
| src/versions.stet | It works out which version a change names. |
| src/repeats.stet | It recognizes a command that has been carried out already. Its first comment lists the steps in order. |
| src/amending.stet | It drafts an amendment, and previews it. |
| src/report.stet, src/history.stet | They word what's printed. |
| src/chain | It has the chains of versions, the drafts of new ones, and their log on disk. |
| src/reconcile | It has the arithmetic of tolerances, changes and proportions, and can't reach anything outside. |
| src/main.tests, src/scenes | They run the whole command on a simulated laptop. src/scenes has a file for each subject, and the model that random trips are compared with. |
| test | Its scripts try the built program on a real disk. |

A file whose name ends in `_rules.stet` defines the terms that its module's claims use.
