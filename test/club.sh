#!/bin/sh
# Races for an hour on the club circuit with the built program, $PROGRAM. The checksums are those of
# the reports that it printed when it still moved every car in every tick, with today's legend
# and count of bumps.
set -e

club="$(dirname "$0")/../examples/club.txt"
checksum_with() {
  awk -v cars="$1" '{ print } /^car / && ++seen == cars { exit }' "$club" > field
  "$PROGRAM" field --time 1h --rows 0 | cksum
}

[ "$(checksum_with 6)" = "4121482831 18710" ]
[ "$(checksum_with 20)" = "2975164565 54097" ]
[ "$(checksum_with 64)" = "361789324 83386" ]
