#!/bin/sh
# Tests the output and exit codes of the built program, $PROGRAM. It runs in an empty folder.
set -eu

# Runs a command, saves what it prints in the files out and err, and checks its exit code.
expect_exit() {
  expected_code=$1
  shift
  code=0
  "$@" > out 2> err || code=$?
  if [ "$code" != "$expected_code" ]; then
    echo "$*: expected exit code $expected_code, but got $code: $(cat err)"
    exit 1
  fi
}

expect_text() {
  grep -qF -- "$2" "$1" || { echo "expected '$2' in $1, but got: $(cat "$1")"; exit 1; }
}

echo 'EADD 02170055 09L 5/5/3 100/100/100 NR/NR/04 WET/WET/WET SNOW' > clear
expect_exit 0 "$PROGRAM" clear
expect_text out '3 (27R end)  3 medium  100%      4 mm          wet snow'

echo 'EADD 02170055 09L 2/2/2 25/25/25 SLUSH/SLUSH/SLUSH' > ambiguous
expect_exit 1 "$PROGRAM" < ambiguous
expect_text out '!! AMBIGUOUS'
expect_text out "line 1: $(cat ambiguous)"

# A summary that can't be written mustn't pass for a clean one.
if [ -w /dev/full ]; then
  expect_exit 3 sh -c '"$PROGRAM" clear > /dev/full'
  expect_text err 'the output is incomplete'
fi

expect_exit 2 "$PROGRAM" missing
expect_text err 'no such file or folder'

expect_exit 0 "$PROGRAM" --help
expect_text out usage
