#!/bin/sh
# A long trip on a real disk, with writers that race and one that's killed.
set -eu
hauls=${HAULS:-300}

catch=$(for number in $(seq 20); do printf 'fish%s=100 ' "$number"; done)
landed=$(for number in $(seq 20); do printf 'fish%s=%s ' "$number" $((hauls * 100)); done)

# Hauls are told apart by their latitude. Any further arguments are a command to run it under.
log_haul() {
  latitude=$(printf '57.%06d' "$1")
  shift
  "$@" "$PROGRAM" trip haul --gear-in 2027-01-04T06:00:00Z --gear-out 2027-01-04T09:30:00Z \
    --lat "$latitude" --lon -1.5 $catch
}

"$PROGRAM" trip new --tolerance 0 > out 2>&1

# Both writers enter every haul, and the second is killed wherever it has got to after a moment.
(for haul in $(seq "$hauls"); do
  log_haul "$haul" timeout -s KILL "0.00$((haul % 9 + 1))" > killed 2>&1 || true
done) &
for haul in $(seq "$hauls"); do log_haul "$haul" > out; done
wait
test "$("$PROGRAM" trip show | grep -c fish1=100)" = "$hauls"

"$PROGRAM" trip slip --buyer Quay $landed > out
"$PROGRAM" trip check > out

# Of eight rival amendments to the same versions, exactly one is accepted.
for rival in $(seq 8); do
  "$PROGRAM" trip amend --by "rival $rival" --reason race --move 1.1 2.1 "fish1=$rival" \
    > "rival.$rival" 2>&1 &
done
wait
test "$(cat rival.* | grep -c '^confirmed')" = 1
test "$(cat rival.* | grep -c 'is at version 1.2, not 1.1')" = 7

for haul in $(seq 3 "$hauls"); do
  "$PROGRAM" trip amend --by Ann --reason sorted --move "$haul.1" "1.$((haul - 1))" fish2=100 > out
done

"$PROGRAM" trip check > out
"$PROGRAM" trip history 1 > out
test "$(grep -c 'replaces 1\.' out)" = $((hauls - 1))

# One command names every haul by its number alone. Of eight runs of it, one adds it.
moves=$(for haul in $(seq 2 "$hauls"); do printf -- '--move %s 1 fish3=10 ' "$haul"; done)
for run in $(seq 8); do "$PROGRAM" trip amend --by Ann --reason sorted $moves > "run.$run" & done
wait
test "$(cat run.* | grep -c "^confirmed: amendment $hauls ")" = 8
test "$(cat run.* | grep -c 'already in the logbook')" = 7
test "$("$PROGRAM" trip show | grep -c ' fish3=90 ')" = $((hauls - 1))
