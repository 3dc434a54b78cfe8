#!/bin/sh
# Races with the most extreme track and cars, on the built program, $PROGRAM.
# It runs in an empty folder.
set -e

# The largest numbers that a file may give overflow nothing.
printf 'curve left 100000 360\nstraight 100000\ncurve right 100 1\nswitch left\n' > extreme
echo 'driver a nerve=150 wobble=1000 headway=5000' >> extreme
for car in $(seq 64); do
  echo "car c$car a speed=20 accel=100 brake=$((car % 2 * 99 + 1)) grip=100"
done >> extreme
"$PROGRAM" extreme --time 1h > out
grep -q '^Trouble spots' out
