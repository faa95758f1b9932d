#!/bin/sh
# Designs dampers for the longest deck that $PROGRAM takes. It needs 9 minutes on four cores.
set -eu
. "$(dirname "$0")/../test/viaduct.sh"

report=$(viaduct 22 0.25 300 | "$PROGRAM" -)
echo "$report" | grep '^Dampers'
echo "$report" | grep '^PASS'

# However many equal spans there are, the first mode is that of one of them.
echo "$report" | grep -E '^  bare +1 +1\.901 '
