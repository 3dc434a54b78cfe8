#!/bin/sh
# Races for a whole day on the built program, $PROGRAM. It runs in an empty folder.
set -e
. "$(dirname "$0")/helpers.sh"

# At 2 m/s a lap of 5 m takes 2.5 s, so a day is just short of 34,560 of them. Any drift in the
# fixed-point motion would show here.
printf 'straight 3000\ncheckpoint\nstraight 2000\ndriver a\ncar x a speed=2\n' > steady
"$PROGRAM" steady --time 24h > out
grep -q '^1  *x  *a  *34559  *2\.500  *2\.500$' out

# A car for every address, on 110 m of faulty track. It takes about 2 s.
for section in $(seq 30); do
  printf 'straight 1400\nswitch left\nstraight 200 dead=left\nstraight 700 noise=5\n'
  printf 'switch right\ncurve left 400 45\ncurve right 400 45\ncheckpoint\n'
done > crowded
for car in $(seq 64); do
  echo "driver d$car nerve=$((85 + car % 12)) wobble=$((car % 20))"
  echo "car c$car d$car speed=$((4 + car % 3))"
done >> crowded
timeout 120 "$PROGRAM" crowded --time 24h > out

# Every car's laps and its uncounted crossings add up to over 1,000. Each lap that's driven is in one
# column or the other.
grep -q '^place .* laps  *best  *mean  *slid  *swiped  *stalled  *uncounted' out
[ "$(standings out | awk '$4 + $10 > 1000' | wc -l)" = 64 ]

# The first car slides off beside the queue for a dead strip, and still has its share of the laps.
printf 'straight 2100\ncurve left 200 90\ncurve left 200 90 dead=left\nstraight 2100\n' > queue
printf 'curve left 200 180\ndriver d wobble=40\n' >> queue
for car in $(seq 8); do echo "car c$car d"; done >> queue
"$PROGRAM" queue --time 24h > out
[ "$(standings out | awk '$3 == "d" && $4 > 5000' | wc -l)" = 8 ]

# These all weave into one lane, which stays full, so several lie beside it for most of the day while
# the rest crawl by. It takes about 7 s.
printf 'switch left\nstraight 7751\ncurve left 100 90\n' > full
echo 'driver d lanes=weave headway=5000 nerve=150' >> full
for car in $(seq 0 63); do echo "car c$car d accel=8 brake=100"; done >> full
timeout 120 "$PROGRAM" full --time 24h > out
grep -q '^STUCK for the last 33\.000 s or more: c16, c31, c36, c48, c53$' out

# The largest numbers that a file may give overflow nothing.
printf 'curve left 100000 360\nstraight 100000\ncurve right 100 1\nswitch left\n' > extreme
echo 'driver a nerve=150 wobble=1000 headway=5000' >> extreme
for car in $(seq 64); do
  echo "car c$car a speed=20 accel=100 brake=$((car % 2 * 99 + 1)) grip=100"
done >> extreme
"$PROGRAM" extreme --time 1h > out
grep -q '^Trouble spots' out
