#!/bin/sh
# Tests the output and exit codes of the built program, $PROGRAM. It runs in an empty folder.
set -eu

# Runs a command, saves what it prints in the files out and err, and checks its exit code.
expect_exit() {
  expected_code=$1
  shift
  code=0
  "$@" > out 2> err || code=$?
  if [ "$code" != "$expected_code" ]; then
    echo "$*: expected exit code $expected_code, but got $code: $(cat err)"
    exit 1
  fi
}

expect_text() {
  grep -qF -- "$2" "$1" || { echo "expected '$2' in $1, but got: $(cat "$1")"; exit 1; }
}

printf 'station,service_seconds,visits_per_order\npick,10,2\npack,30,1\n' > in
expect_exit 0 "$PROGRAM" in --target 100
expect_text out '     3      105.230          52.631           1.538'
expect_text out 'Recommended fleet: 3 robots'

expect_exit 1 "$PROGRAM" in --target 100 --max-fleet 2
expect_text err 'no fleet up to 2'

# A table that's lost has to be reported, even if no fleet in it meets the target.
if [ -w /dev/full ]; then
  expect_exit 101 sh -c '"$PROGRAM" in --target 100 --max-fleet 2 > /dev/full'
  expect_text err 'the table is incomplete'

  # Part of a table may have been read, so the columns that it ignores are still named.
  sed 's/$/,bench/' in > misspelled
  expect_exit 101 sh -c '"$PROGRAM" misspelled --target 100 > /dev/full'
  expect_text err 'ignored columns: "bench"'
fi

expect_exit 3 "$PROGRAM" in --target 121
expect_text err '"pack"'

expect_exit 2 "$PROGRAM" missing --target 100
expect_text err 'no such file or folder'

expect_exit 0 "$PROGRAM" --help
expect_text out usage

# bash limits the file to 1,024 bytes, which cuts the Target line that follows the table.
printf '%s\n' station,service_seconds,visits_per_order,drive_seconds,benches \
  storage,0,2,105, packing,120,1,30,4 label,10,1,, > floor
expect_exit 101 bash -c 'ulimit -f 1; "$PROGRAM" floor --target 99.9% --max-fleet 18'
expect_text out 'Target: 119.880 orders an hour. The'
expect_text err 'output was lost'
