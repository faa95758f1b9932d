#!/bin/sh
# Tests the output and exit codes of the built program, $PROGRAM. It runs in an empty folder.
set -eu

# Runs a command, saves what it prints in the files out and err, and checks its exit code.
expect_exit() {
  expected_code=$1
  shift
  code=0
  "$@" > out 2> err || code=$?
  if [ "$code" != "$expected_code" ]; then
    echo "$*: expected exit code $expected_code, but got $code: $(cat err)"
    exit 1
  fi
}

expect_text() {
  grep -qF -- "$2" "$1" || { echo "expected '$2' in $1, but got: $(cat "$1")"; exit 1; }
}

examples=$(dirname "$0")/../examples

expect_exit 0 "$PROGRAM" "$examples/gorge.json"
diff "$examples/gorge.txt" out

# README.md's input gives that report too, and the lines that it shows are in it.
readme=$(dirname "$0")/../README.md
sed -n '/^{$/,/^}$/p' "$readme" | expect_exit 0 "$PROGRAM" -
diff "$examples/gorge.txt" out
sed -n '/^```text$/,/^```$/p' "$readme" | grep -v '^```' > shown
expect_text shown Dampers
expect_exit 1 grep -vxFf "$examples/gorge.txt" shown

# With the stiffness up to 10% off, the example passes with at most 8 plates.
sed 's/"mass_kg_per_m"/"stiffness_tolerance_percent": 10, &/' "$examples/gorge.json" > tolerant.json
expect_exit 0 "$PROGRAM" tolerant.json
expect_text out 'With the stiffness up to 10% off'
[ "$(sed -n 's/^Dampers: \([0-9]*\) plates.*/\1/p' out)" -le 8 ]

# In steps of 100, it still passes with 5 plates.
sed 's/"plate_kg"/"spring_step_n_per_m": 100, &/' "$examples/gorge.json" > stepped.json
expect_exit 0 "$PROGRAM" stepped.json
expect_text out 'Dampers: 5 plates'

expect_exit 2 "$PROGRAM" missing
expect_text err 'no such file or folder'

expect_exit 0 "$PROGRAM" --help
expect_text out usage
