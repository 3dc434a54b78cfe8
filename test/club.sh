#!/bin/sh
# Races for an hour on the club circuit with the built program, $PROGRAM. The checksums are those of
# races that agree with a version that moves every car in every tick, which is too slow to run here.
set -e
. "$(dirname "$0")/helpers.sh"

checksum_with() {
  club_field "$1" > field
  "$PROGRAM" field --time 1h --rows 0 | cksum
}

[ "$(checksum_with 6)" = "4121482831 18710" ]
[ "$(checksum_with 20)" = "2975164565 54097" ]
[ "$(checksum_with 64)" = "2660629182 79542" ]
