#!/bin/sh
# Races for a whole day on the club circuit with every switch sprung, on the built program, $PROGRAM.
# It runs in an empty folder, and each race takes about 2 s.
set -e
. "$(dirname "$0")/helpers.sh"

for spring in 5 200 10000; do
  sed "/^switch/s/\$/ spring=$spring/" "$club" > sprung
  timeout 60 "$PROGRAM" sprung --time 24h --rows 0 > out
  grep -q "switch left spring=$spring " out

  # Every car does over 600 laps. Without springs, the last one has 720 laps.
  [ "$(standings out | awk '$4 > 600' | wc -l)" = 64 ]
done
