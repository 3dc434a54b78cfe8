#!/bin/sh
# Races one steady car for a whole day, on the built program, $PROGRAM.
# It runs in an empty folder.
set -e

# At 2 m/s a lap of 5 m takes 2.5 s, so a day is just short of 34,560 of them. Any drift in the
# fixed-point motion would show here.
printf 'straight 3000\ncheckpoint\nstraight 2000\ndriver a\ncar x a speed=2\n' > steady
"$PROGRAM" steady --time 24h > out
grep -q '^1  *x  *a  *34559  *2\.500  *2\.500$' out
