#!/bin/sh
# Races for a whole day beside a lane that stays full, on the built program, $PROGRAM.
# It runs in an empty folder.
set -e

# These all weave into one lane, which stays full, so several lie beside it for most of the day while
# the rest crawl by. It takes about 7 s.
printf 'switch left\nstraight 7751\ncurve left 100 90\n' > full
echo 'driver d lanes=weave headway=5000 nerve=150' >> full
for car in $(seq 0 63); do echo "car c$car d accel=8 brake=100"; done >> full
timeout 120 "$PROGRAM" full --time 24h > out
grep -q '^STUCK for the last 33\.000 s or more: c16, c31, c36, c48, c53$' out
