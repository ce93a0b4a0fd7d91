# Reviews

## 2027-01-07, at 9be7821
Two bugs, both in unusual input. No confirmed entry was lost, and nothing panicked.

Unless it says otherwise, each case starts from this trip, and `amend` has
`--by office --reason Sorted`.

    haulbook t new --tolerance 10
    haulbook t haul --gear-in 2027-01-01T06:00:00Z --gear-out 2027-01-01T09:00:00Z \
      --lat 57 --lon -1 cod=100 haddock=50
    haulbook t haul --gear-in 2027-01-02T06:00:00Z --gear-out 2027-01-02T09:00:00Z \
      --lat 57 --lon -1 cod=200 haddock=20
    haulbook t slip --buyer Quay cod=300 haddock=70

### Bugs
1. **A command that was never given before is confirmed as a repeat, and its change isn't made.**
   - Input: `amend --set 1.1 cod=90 --set 2.1 cod=210`, and then `amend --move 1 2 cod=10`.
   - Right answer: amendment 2, with 80 kg of cod in 1.3 and 220 kg in 2.3, as
     `--move 1.2 2.2 cod=10` gives. The ticket says that a haul named by its number alone must get
     the same new figures as if its latest version had been typed. README.md excepts only "the same
     change". NOTES.md's wider rule for repeats covers this case, but its reason doesn't: no `--move`
     was ever entered, so this can't be a rerun after a power cut.
   - What it did: printed `confirmed: amendment 1 (1.2 replaces 1.1, 2.2 replaces 2.1), which was
     already in the logbook`, and exited with 0. The hauls stayed at 90 and 210 kg.
   - The same happens to `--move 1 2 cod=10` after `--move 1 2 cod=4 --move 1 2 cod=6`. With a slip
     of `cod=285 haddock=85`, it happens to `--reclassify 1 cod=10 haddock` after
     `--set 1 cod=90 --set 1 haddock=60`.

2. **Capitals make one Turkish species into two.**
   - Input: a trip with one haul of `hamsi=100 sarıkanat=10`, and a slip that has the same names in
     capitals, `HAMSİ=100 SARIKANAT=10`. Then `check`.
   - Right answer: both agree, with exit code 0. README.md says that case doesn't make one species
     into two, and NOTES.md allows any name.
   - What it did: listed four species, two "too low" and two "not on the slip", and exited with 1.
     Two of the rows read `hamsi` and `hamsi̇`. `amend --set 1 HAMSİ=100 --set 1 SARIKANAT=10` was
     then accepted, and `check` passed with 220 kg logged for 110 kg landed.

### For the owner to decide
README.md or NOTES.md names each of these gaps. Each was tried, and could hurt a user.

1. **A figure can't be put back with a number alone and the same reason.** After
   `--set 1 cod=90` and `--set 1 cod=110`, another `--set 1 cod=90` is confirmed as amendment 1 with
   exit code 0, and the haul stays at 110 kg. Nothing says that the version which it confirms has
   been replaced. The same goes for a box that's moved there, back and there again, and for
   `--share 1 --set 2 cod=120`. With a corrected slip in between, `check` failed straight after
   `confirmed`. Should a repeat whose versions have since been replaced say so, or be refused?
2. **A second box is taken for the first.** `--move 1 2 cod=10`, given twice, moves 10 kg. This is
   the open question in NOTES.md. It's the ticket's own example, with a reason that's likely to be
   used again, and `amend --help` doesn't mention it.
3. **Weight can be put under a species that isn't on the slip, and `check` passes.** With 150 kg of
   cod on the slip, `--reclassify 2 cod=150 cdo` is accepted with no warning. The hauls then hold
   150 kg more than was landed. `check` marks the row, but exits with 0.
4. **A slip that has been replaced is confirmed again.** After a correction, entering the first slip
   again prints `confirmed: slip 1, which was already in the logbook`, while slip 2 stays in force.
5. **A haul that's entered again with the right time counts twice.** A share then splits the landed
   weight between the mistake and the real haul. And once there's a slip, a forgotten haul can never
   be added.
6. **A copy that has lost both logbook.count and its last entries soon looks whole.** It warns, and
   `check` exits with 0. Any confirmation, even of a repeat, then ends the warning for good. An older
   copy of the whole folder gives no warning at all.

### What was tried, and held
- 300 random trips, with about 6,000 amendments and shares, against a model written for this
  review. They had ties, fixed figures, corrected slips, both forms of name, tolerances from 0 to
  100% and weights of 10^17 kg. Previews, refusals and figures matched, and so did later reruns.
- The ticket's edges: `0`, `9`, `2.`, `.1`, `two`, a move from `2` to `2.1`, and `2` with an older
  version.
- A log that was cut at each byte, or had a bit flipped in each byte, with and without
  logbook.count. Each file missing or empty, and an older log put back. All loss was reported.
- 90 amendments, each raced by a copy of itself that was killed within 10 ms. Each counted once.
- A folder reached by a link, one inside another, one replaced while commands waited for it, odd
  folder names, and output that's full or closed.
- Times with offsets, leap seconds and extreme years, positions at their limits, accented and Greek
  species, and a buyer with line breaks and escape codes.
- 3,000 hauls of 20 species. A share took under 0.1 s, and the whole `history` took 1 s for 72 MB.

Real power cuts and a failing disk weren't tried.
