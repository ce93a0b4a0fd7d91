#!/bin/sh
# Shares 20 species among the hauls of a long trip on a real disk, with commands that race.
set -eu
hauls=${HAULS:-300}

"$PROGRAM" trip new --tolerance 0 > out 2>&1
for haul in $(seq "$hauls"); do
  catch=$(for number in $(seq 20); do printf 'fish%s=%s ' "$number" $((100 + haul * number % 97)); done)
  "$PROGRAM" trip haul --gear-in 2027-01-04T06:00:00Z --gear-out 2027-01-04T09:30:00Z \
    --lat "$(printf '57.%06d' "$haul")" --lon -1.5 $catch > out
done

# The last species has the largest weight that there can be.
landed=$(for number in $(seq 19); do printf 'fish%s=%s ' "$number" $((hauls * 50 + number)); done)
"$PROGRAM" trip slip --buyer Quay $landed fish20=9223372036854775807 > out

share() { "$PROGRAM" trip amend --by office --reason weighed --share 1 --keep 1 "$@"; }

cksum trip/* > before
share --preview > preview
cksum trip/* | cmp - before
test "$(grep -c replaces preview)" = $((hauls - 1))

# Of eight runs of the same share, one adds it and the rest are its repeats.
for run in $(seq 8); do share > "run.$run" & done
wait
test "$(cat run.* | grep -c '^confirmed: amendment 1 ')" = 8
test "$(cat run.* | grep -c 'already in the logbook')" = 7
test "$(share --preview)" = 'preview: already amendment 1'

# With no tolerance, this passes only if each species totals exactly its landed weight.
"$PROGRAM" trip check > out

"$PROGRAM" trip history > out
test "$(grep -c 'shared in proportion: ' out)" = $((hauls - 1))
sed -n 's/^.* replaces [0-9.]*: //p' preview > previewed
sed -n 's/^ *changed: //p' out | cmp - previewed

# Once a later amendment has replaced all of its versions, the share's warning names every one.
moves=$(for haul in $(seq 2 "$hauls"); do printf -- '--move %s 1 fish1=1 ' "$haul"; done)
"$PROGRAM" trip amend --by Ann --reason sorted $moves > out
share > out 2> warning
test "$(grep -o '[0-9]*\.3' warning | wc -l)" = $((hauls - 1))
grep -q 'to share anew' warning
