# Reviews

## 2027-01-07, at 9be7821
Two bugs, both in unusual input. No confirmed entry was lost, and nothing panicked.

Unless it says otherwise, each case starts from this trip, and `amend` has
`--by office --reason Sorted`.

    haulbook t new --tolerance 10
    haulbook t haul --gear-in 2027-01-01T06:00:00Z --gear-out 2027-01-01T09:00:00Z \
      --lat 57 --lon -1 cod=100 haddock=50
    haulbook t haul --gear-in 2027-01-02T06:00:00Z --gear-out 2027-01-02T09:00:00Z \
      --lat 57 --lon -1 cod=200 haddock=20
    haulbook t slip --buyer Quay cod=300 haddock=70

### Bugs
1. **A command that was never given before is confirmed as a repeat, and its change isn't made.**
   - Input: `amend --set 1.1 cod=90 --set 2.1 cod=210`, and then `amend --move 1 2 cod=10`.
   - Right answer: amendment 2, with 80 kg of cod in 1.3 and 220 kg in 2.3, as
     `--move 1.2 2.2 cod=10` gives. The ticket says that a haul named by its number alone must get
     the same new figures as if its latest version had been typed. README.md excepts only "the same
     change". NOTES.md's wider rule for repeats covers this case, but its reason doesn't: no `--move`
     was ever entered, so this can't be a rerun after a power cut.
   - What it did: printed `confirmed: amendment 1 (1.2 replaces 1.1, 2.2 replaces 2.1), which was
     already in the logbook`, and exited with 0. The hauls stayed at 90 and 210 kg.
   - The same happens to `--move 1 2 cod=10` after `--move 1 2 cod=4 --move 1 2 cod=6`. With a slip
     of `cod=285 haddock=85`, it happens to `--reclassify 1 cod=10 haddock` after
     `--set 1 cod=90 --set 1 haddock=60`.

2. **Capitals make one Turkish species into two.**
   - Input: a trip with one haul of `hamsi=100 sarıkanat=10`, and a slip that has the same names in
     capitals, `HAMSİ=100 SARIKANAT=10`. Then `check`.
   - Right answer: both agree, with exit code 0. README.md says that case doesn't make one species
     into two, and NOTES.md allows any name.
   - What it did: listed four species, two "too low" and two "not on the slip", and exited with 1.
     Two of the rows read `hamsi` and `hamsi̇`. `amend --set 1 HAMSİ=100 --set 1 SARIKANAT=10` was
     then accepted, and `check` passed with 220 kg logged for 110 kg landed.

### For the owner to decide
README.md or NOTES.md names each of these gaps. Each was tried, and could hurt a user.

1. **A figure can't be put back with a number alone and the same reason.** After
   `--set 1 cod=90` and `--set 1 cod=110`, another `--set 1 cod=90` is confirmed as amendment 1 with
   exit code 0, and the haul stays at 110 kg. Nothing says that the version which it confirms has
   been replaced. The same goes for a box that's moved there, back and there again, and for
   `--share 1 --set 2 cod=120`. With a corrected slip in between, `check` failed straight after
   `confirmed`. Should a repeat whose versions have since been replaced say so, or be refused?
2. **A second box is taken for the first.** `--move 1 2 cod=10`, given twice, moves 10 kg. This is
   the open question in NOTES.md. It's the ticket's own example, with a reason that's likely to be
   used again, and `amend --help` doesn't mention it.
3. **Weight can be put under a species that isn't on the slip, and `check` passes.** With 150 kg of
   cod on the slip, `--reclassify 2 cod=150 cdo` is accepted with no warning. The hauls then hold
   150 kg more than was landed. `check` marks the row, but exits with 0.
4. **A slip that has been replaced is confirmed again.** After a correction, entering the first slip
   again prints `confirmed: slip 1, which was already in the logbook`, while slip 2 stays in force.
5. **A haul that's entered again with the right time counts twice.** A share then splits the landed
   weight between the mistake and the real haul. And once there's a slip, a forgotten haul can never
   be added.
6. **A copy that has lost both logbook.count and its last entries soon looks whole.** It warns, and
   `check` exits with 0. Any confirmation, even of a repeat, then ends the warning for good. An older
   copy of the whole folder gives no warning at all.

### What was tried, and held
- 300 random trips, with about 6,000 amendments and shares, against a model written for this
  review. They had ties, fixed figures, corrected slips, both forms of name, tolerances from 0 to
  100% and weights of 10^17 kg. Previews, refusals and figures matched, and so did later reruns.
- The ticket's edges: `0`, `9`, `2.`, `.1`, `two`, a move from `2` to `2.1`, and `2` with an older
  version.
- A log that was cut at each byte, or had a bit flipped in each byte, with and without
  logbook.count. Each file missing or empty, and an older log put back. All loss was reported.
- 90 amendments, each raced by a copy of itself that was killed within 10 ms. Each counted once.
- A folder reached by a link, one inside another, one replaced while commands waited for it, odd
  folder names, and output that's full or closed.
- Times with offsets, leap seconds and extreme years, positions at their limits, accented and Greek
  species, and a buyer with line breaks and escape codes.
- 3,000 hauls of 20 species. A share took under 0.1 s, and the whole `history` took 1 s for 72 MB.

Real power cuts and a failing disk weren't tried.

## 2027-01-07, at a505db7
A second look at the same code, where the first didn't go. Two more bugs, so four are open. No
confirmed entry was lost, and nothing panicked. The cases start from the trip above, and `amend` has
the same author and reason.

### Bugs
1. **A command that ends in `--preview` can save an amendment.**
   - Input: `amend --reclassify 1 cod=5 --preview`, where the new species has been left out, as an
     empty shell variable would do.
   - Right answer: a mistake on the command line, with exit code 2 and nothing saved. Rule 8 in
     NOTES.md says that a preview saves nothing. `--reason --preview`, `--off-slip --preview` and
     `--move 1 2 --preview` are all turned away like that.
   - What it did: printed `confirmed: amendment 1 (1.2 replaces 1.1)`, and exited with 0. Haul 1 then
     had `--preview=5 cod=95 haddock=50`, and `check` passed. A second amendment can put the weight
     back, but the inspector sees both for good.
   - `--help` or `-h` in that place is saved as a species too, and no help is printed. That's just
     what someone would type who had forgotten what comes next.

2. **A species in a logbook from the first release can't be named, so its weight can't be amended.**
   It takes a name with a doubled or a no-break space.
   - Input: with the build of 6501453, a trip with a tolerance of 10%, hauls of `"sea  bass=100"` and
     `"sea  bass=50"` (two spaces), and a slip of `"sea bass=150"` (one). Then, with today's build:

         amend --reclassify 1.1 "sea  bass=100" "sea bass" --reclassify 2.1 "sea  bass=50" "sea bass"

   - Right answer: the logbook can be brought to 150 kg of one species. The old build accepts this
     command, and `check` then agrees. Or else they're one species already, as NOTES.md says.
   - What it did: `check` listed two species and exited with 1, but the command was refused with
     `sea bass can't be reclassified as itself`. `--set 1 "sea  bass=0"` "leaves haul 1 as it was".
     A share says to name the species in `--off-slip`, and still says so when it's named there.
     `--set 1 "sea  bass=100" --set 2 "sea  bass=50"` was accepted, and `check` then passed with
     300 kg logged for 150 kg landed.
   - The message of 74ff32d foresees this, but neither README.md nor NOTES.md tells the user.

### For the owner to decide
Both follow from the rules as they're written. Each was tried, and could hurt a user.

1. **A corrected slip drops each species that isn't typed again, with no warning.** To mend one
   figure, `slip --replaces 1 --by office --reason Typo --buyer Quay cod=310` is confirmed, and the
   70 kg of haddock no longer has a limit. `amend --set 1 haddock=0 --set 2 haddock=0` was then
   accepted, and `check` passed without a row for haddock. Should the confirmation name what's dropped?
2. **A later share changes a haul that was weighed aboard.** With 400 kg of cod on the slip,
   `--share 1 --keep 2` leaves haul 2 at 200 kg. After a correction to 500 kg, `--share 2` takes it to
   250 kg, with no warning. `history` never shows that the haul was kept, so whoever makes the second
   share can't find that out. Should it?

### What was tried, and held
- 3,500 runs of the built program with one system call made to fail, once or from then on, or with
  a kill at that call. They covered each entry of a trip, I/O errors, a full disk, and logs of up to
  1 MB. Each entry was whole or absent, none that was confirmed was lost, and a rerun counted once.
- 300 random trips with versions in full, changing from one of three earlier builds (6501453,
  57b1364, 3d34f78) to today's in mid-trip. All of about 9,800 `amend` commands answered as before.
  The first two builds refuse a logbook that today's has amended, and leave its files alone.
- `new` on a copy that lacks a log file, with and without logbook.count. It never started afresh.
  A pipe, a broken link, a loop of links and another trip inside the folder did no harm.
- Other options with a value left out or one too many, odd spellings of numbers and times, bytes
  that aren't UTF-8, and weights and numbers of 2^63 - 1.
- 60 different amendments by numbers alone, run at once among 60 `check`s. Each counted once.
- 2,000 versions of one haul with one reason took under 0.1 s a command. A command with 20,000
  `--set`s took 5 s.

Real power cuts, and a second user or a read-only disk, weren't tried.
