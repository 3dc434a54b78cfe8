#!/bin/sh
# Asks why, of a whole day on the club circuit with a full field, on the built program, $PROGRAM. It
# runs in an empty folder, and takes about 10 s.
set -e
. "$(dirname "$0")/helpers.sh"

total_laps() { standings "$1" | awk '{ laps += $4 } END { print laps }'; }

"$PROGRAM" "$club" --time 24h --rows 2 > usual
timeout 120 "$PROGRAM" "$club" --time 24h --rows 2 --why > out
head -n -5 out | cmp - usual

# The worst cause is the dead strip on line 53.
sed '53s/ dead=right//' "$club" | "$PROGRAM" - --time 24h --rows 2 > mended
gain=$(($(total_laps mended) - $(total_laps usual)))
tail -n 2 out | head -n 1 | grep -q "^53 .* right  *dead strip .* +$gain\$"
