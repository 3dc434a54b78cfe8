#!/bin/bash
# Times daylong races on the club circuit, with three seeds for each size of field.
# Run it from the project's top, as `slow/time_club.sh tmp/main`.
set -e
. "$(dirname "$0")/../test/helpers.sh"

TIMEFORMAT=%R
for cars in 6 20 64; do
  field=$(club_field $cars)
  echo "$cars cars, in seconds:" $(
    for seed in 1 2 3; do
      { time "${1:-tmp/main}" - --time 24h --seed $seed <<< "$field" > /dev/null; } 2>&1
    done
  )
done
