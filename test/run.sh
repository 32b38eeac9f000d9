#!/bin/sh
# Tests the output and exit codes of the built program, $PROGRAM. It runs in an empty folder.
set -eu

# Runs a command, saves what it prints in the files out and err, and checks its exit code.
expect_exit() {
  expected_code=$1
  shift
  code=0
  "$@" > out 2> err || code=$?
  if [ "$code" != "$expected_code" ]; then
    echo "$*: expected exit code $expected_code, but got $code: $(cat err)"
    exit 1
  fi
}

expect_text() {
  grep -qF -- "$2" "$1" || { echo "expected '$2' in $1, but got: $(cat "$1")"; exit 1; }
}

printf 'week,made\n2026-W01,100\n' > made.csv
printf 'serial,week,failed\nA,2026-W01,2026-01-07\n' > calls.csv
expect_exit 0 "$PROGRAM" made.csv calls.csv --out map.svg
expect_text map.svg 'Made 2026-W01, age 1: 1 of 100 failed in 2026-W02'

ln -s calls.csv link.csv
expect_exit 2 "$PROGRAM" made.csv calls.csv --out link.csv
expect_text err '--out is one of the inputs'

if [ -w /dev/full ]; then
  expect_exit 3 sh -c '"$PROGRAM" made.csv calls.csv --table 2 > /dev/full'
  expect_text err "couldn't write the table"
fi

expect_exit 2 "$PROGRAM" made.csv missing
expect_text err 'no such file or folder'

expect_exit 0 "$PROGRAM" --help
expect_text out usage

# The sample was made up with a 3.2× run in weeks 15 to 18, and news in weeks 29 to 31.
sample=$(dirname "$0")/../sample
expect_exit 0 "$PROGRAM" "$sample/production.csv" "$sample/calls.csv"
expect_text err 'units made in 2026-W15 to 2026-W18 fail at 3.2×'
expect_text err 'in 2026-W29 to 2026-W31.'
expect_text out 'Suspect run: 2026-W15 to 2026-W18'

# One mistyped date would add eleven empty weeks, and make the surge look three times as high.
{ cat "$sample/calls.csv"; echo TYPO1,2026-W10,2027-01-03; } > typo.csv
expect_exit 1 "$PROGRAM" "$sample/production.csv" typo.csv
expect_text err 'serial TYPO1 failed on 2027-01-03'

# This sample was made up with a threefold run in weeks 10 to 13, which was shipped ten weeks late.
sample=$sample/with-sales
expect_exit 0 "$PROGRAM" "$sample/production.csv" "$sample/calls.csv" --sales "$sample/sales.csv"
expect_text err 'units made in 2026-W10 to 2026-W13 fail at 3.5×'
expect_text out 'In that run: 43,600 made, 556 failed, 42,244 in service, 800 in stock.'
expect_text err 'Not sold yet: 2026-W24 to 2026-W25 (21,600 in stock).'
