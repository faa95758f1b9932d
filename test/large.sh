#!/bin/sh
# Runs $PROGRAM on decks with many modes. slow/largest.sh has the largest.
set -eu
. "$(dirname "$0")/viaduct.sh"

# An allowance of just the plates that a roomy one used is still enough.
viaduct 5 0.4 200 | "$PROGRAM" - > roomy
plates=$(sed -n 's/^Dampers: \([0-9]*\) plates.*/\1/p' roomy)
viaduct 5 0.4 "$plates" | "$PROGRAM" - > tight
grep -q '^PASS' tight

code=0
viaduct 23 5 0 | "$PROGRAM" - 2> refusal || code=$?
[ "$code" = 2 ]
grep -q 'too many spans' refusal
