#!/bin/sh
# Races a full field on faulty track for a whole day, on the built program, $PROGRAM.
# It runs in an empty folder.
set -e
. "$(dirname "$0")/helpers.sh"

# A car for every address, on 110 m of faulty track. It takes about 2 s.
for section in $(seq 30); do
  printf 'straight 1400\nswitch left\nstraight 200 dead=left\nstraight 700 noise=5\n'
  printf 'switch right\ncurve left 400 45\ncurve right 400 45\ncheckpoint\n'
done > crowded
for car in $(seq 64); do
  echo "driver d$car nerve=$((85 + car % 12)) wobble=$((car % 20))"
  echo "car c$car d$car speed=$((4 + car % 3))"
done >> crowded
timeout 120 "$PROGRAM" crowded --time 24h > out

# Every car's laps and its uncounted crossings add up to over 1,000. Each lap that's driven is in one
# column or the other.
grep -q '^place .* laps  *best  *mean  *slid  *swiped  *stalled  *uncounted' out
[ "$(standings out | awk '$4 + $10 > 1000' | wc -l)" = 64 ]
