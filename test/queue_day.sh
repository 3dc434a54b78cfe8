#!/bin/sh
# Races for a whole day with a queue at a dead strip, on the built program, $PROGRAM.
# It runs in an empty folder.
set -e
. "$(dirname "$0")/helpers.sh"

# The first car slides off beside the queue for a dead strip, and still has its share of the laps.
printf 'straight 2100\ncurve left 200 90\ncurve left 200 90 dead=left\nstraight 2100\n' > queue
printf 'curve left 200 180\ndriver d wobble=40\n' >> queue
for car in $(seq 8); do echo "car c$car d"; done >> queue
"$PROGRAM" queue --time 24h > out
[ "$(standings out | awk '$3 == "d" && $4 > 5000' | wc -l)" = 8 ]
