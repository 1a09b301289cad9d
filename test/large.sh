#!/bin/sh
# Feeds the built program 20,000 messages, with line breaks and then all on one line.
set -eu

awk 'BEGIN {
  for (n = 0; n < 20000; n++) {
    printf "SWEA%04d EADD 02170135\n(SNOWTAM %04d\nEADD\n", n % 10000, n % 10000
    print "02170055 09L 5/5/5 100/100/100 NR/NR/03 WET/WET/WET\nSNOW"
    print "02170135 09R 2/2/2 25/50/75 SLUSH/SLUSH/SLUSH"
    print "\nRWY 09L LOOSE SAND. APRON NORTH POOR. WORK IN PROGRESS.)"
  }
}' > feed
tr '\n' ' ' < feed > one_line

for input in feed one_line; do
  code=0
  "$PROGRAM" "$input" > out || code=$?
  test "$code" = 1
  for text in '=== EADD' '3 mm          wet snow' '!! ' 'Apron NORTH: poor' 'WORK IN PROGRESS.$'; do
    count=$(grep -c -- "$text" out)
    test "$count" = 20000 || { echo "$input: '$text' appears $count times"; exit 1; }
  done
done
