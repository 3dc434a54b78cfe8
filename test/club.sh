#!/bin/sh
# Races for an hour on the club circuit with the built program, $PROGRAM. The checksums are those of
# races that agree with a version that moves every car in every tick, which is too slow to run here.
set -e

club="$(dirname "$0")/../examples/club.txt"
checksum_with() {
  awk -v cars="$1" '{ print } /^car / && ++seen == cars { exit }' "$club" > field
  "$PROGRAM" field --time 1h --rows 0 | cksum
}

[ "$(checksum_with 6)" = "4121482831 18710" ]
[ "$(checksum_with 20)" = "2975164565 54097" ]
[ "$(checksum_with 64)" = "2660629182 79542" ]
