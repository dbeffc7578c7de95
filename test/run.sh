#!/bin/sh
# Tests the output and exit codes of the built program, $PROGRAM. It runs in an empty folder.
set -eu

# Runs a command, saves what it prints in the files out and err, and checks its exit code.
expect_exit() {
  expected_code=$1
  shift
  code=0
  "$@" > out 2> err || code=$?
  if [ "$code" != "$expected_code" ]; then
    echo "$*: expected exit code $expected_code, but got $code: $(cat err)"
    exit 1
  fi
}

expect_text() {
  grep -qF -- "$2" "$1" || { echo "expected '$2' in $1, but got: $(cat "$1")"; exit 1; }
}

printf 'station,service_seconds,visits_per_order\npick,10,2\npack,30,1\n' > in
expect_exit 0 "$PROGRAM" in --target 100
expect_text out '     3      105.230          52.631           1.538'
expect_text out 'Recommended fleet: 3 robots'

expect_exit 1 "$PROGRAM" in --target 100 --max-fleet 2
expect_text err 'no fleet up to 2'

expect_exit 3 "$PROGRAM" in --target 121
expect_text err '"pack"'

expect_exit 2 "$PROGRAM" missing --target 100
expect_text err 'no such file or folder'

expect_exit 0 "$PROGRAM" --help
expect_text out usage
