#!/bin/sh
# Races for a whole day on the club circuit with every switch sprung, on the built program, $PROGRAM.
# It runs in an empty folder, and each race takes about 2 s.
set -e

club="$(dirname "$0")/../examples/club.txt"
for spring in 5 200 10000; do
  sed "/^switch/s/\$/ spring=$spring/" "$club" > sprung
  timeout 60 "$PROGRAM" sprung --time 24h --rows 0 > out
  grep -q "switch left spring=$spring " out

  # No car is left stuck. Without springs, the last one has 720 laps.
  [ "$(awk '$2 ~ /^c[0-9]+$/ && $3 ~ /^d/ && $4 > 600' out | wc -l)" = 64 ]
done
