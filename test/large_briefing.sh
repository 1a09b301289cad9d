#!/bin/sh
# Briefs on 100,000 messages for one airport. Comparing every pair of them would pass the time limit.
set -eu

# Writes the feed. Each message is $1 minutes later than the last, and a day's worth go round.
feed() {
  awk -v step="$1" 'BEGIN {
    for (n = 0; n < 100000; n++) {
      minute = n * step % 1440
      time = sprintf("0105%02d%02d", minute / 60, minute % 60)
      printf "GG EADBZQZX\nSWEF0001 EFHK %s\n(SNOWTAM 0001\nEFHK\n", time
      printf "%s 04L 5/5/5 100/100/100 NR/NR/NR WET/WET/WET\nAPRON %d POOR)\n", time, n * (1 - step)
    }
  }' > feed
}

brief() {
  expected=$1
  shift
  code=0
  timeout 60 "$PROGRAM" --at 2027-01-06T06:30 "$@" feed > out || code=$?
  test "$code" = "$expected" || { echo "expected exit code $expected, but got $code"; exit 1; }
}

expect_count() {
  count=$(grep -c -- "$1" out || true)
  test "$count" = "$2" || { echo "'$1' appears $count times, and not $2"; exit 1; }
}

feed 1
brief 0
expect_count '6:31  current$' 1
expect_count ': replaced$' 1439
expect_count ': repeat$' 98560

# They all tie, and differ in their aprons, so all are printed.
feed 0
brief 1
expect_count '!! one of several$' 100000
expect_count '^=== EFHK' 100000

brief 1 --landing EFHK/22R
expect_count '^EFHK  *22R .*!! one of several$' 100000
expect_count '^  1 (22R end)' 100000

# With no brackets, each message's free text is listed below its flag.
feed 1
tr -d '()' < feed | sed 's/^APRON.*/EFTU RWY 08 IS 1\/1\/1./' > unbracketed
mv unbracketed feed
brief 1
expect_count ': replaced$' 1439
expect_count '^  !! CHECK' 1439
expect_count '^  Not decoded, line [0-9]*: EFTU' 1439
