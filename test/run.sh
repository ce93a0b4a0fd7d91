#!/bin/sh
# Takes the built program, $PROGRAM, through a trip on a real disk. It runs in an empty folder.
set -eu

# Runs a command on the logbook, and checks its exit code and that it printed some text.
expect() {
  expected_code=$1
  expected_text=$2
  shift 2
  code=0
  "$PROGRAM" trip "$@" > out 2>&1 || code=$?
  if [ "$code" != "$expected_code" ] || ! grep -qF -- "$expected_text" out; then
    echo "$*: expected $expected_code and '$expected_text', but got $code: $(cat out)"
    exit 1
  fi
}

expect 0 usage --help
expect 3 'no logbook' show
expect 0 confirmed new --tolerance 10
expect 0 'confirmed: haul 1' haul --gear-in 2027-01-04T06:00:00Z --gear-out 2027-01-04T09:30:00Z \
  --lat 57.25 --lon -1.5 cod=300 haddock=80
expect 0 'cod=300 haddock=80' show
expect 0 'confirmed: slip 1' slip --buyer Quay cod=250 haddock=120
expect 1 'too high' check
expect 1 'haddock would total 80 kg' amend --by Ann --reason scales --set 1.1 cod=250
expect 0 '1.2 replaces 1.1' amend --by Ann --reason scales --reclassify 1.1 cod=40 haddock
expect 0 agrees check
expect 0 'cod 300 -> 260' history

# A copy that stops in the middle of the slip, and so lacks the amendment too.
slip_at=$(grep -abo Quay trip/logbook.0 | cut -d: -f1)
head -c "$slip_at" trip/logbook.0 > cut
cat cut > trip/logbook.0
expect 3 'has lost 2 confirmed entries' history
