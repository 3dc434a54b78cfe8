The left lane is 4.371 m long, and the right lane 4.999 m.
The track takes 2.200 m by 0.800 m, and its ends meet.

Standings (times in seconds)
place  car  driver  laps   best   mean  stalled  bumped  missed
1      c2   d          7  2.500  2.500        .       .       .
2      c4   d          7  2.500  2.500        .       .       .
3      c6   d          7  2.500  2.500        .       .       .
4      c8   d          7  2.500  2.500        .       .       .
5      c1   d          3  6.288  6.293        3       .     360
6      c3   d          3  6.211  6.526        3       2     377
7      c5   d          2  6.351  6.817        3       3     383
8      c7   d          2  6.531  6.976        3       4     378

Lap chart (time and place)
lap        c2        c4        c6        c8        c1        c3        c5        c7
  1  2.500 P1  2.500 P2  2.500 P3  2.500 P4  6.288 P5  7.153 P6  7.283 P7  7.421 P8
  2  2.500 P1  2.500 P2  2.500 P3  2.500 P4  6.295 P5  6.211 P6  6.351 P7  6.531 P8
  3  2.500 P1  2.500 P2  2.500 P3  2.500 P4  6.295 P5  6.215 P6         -         -
  4  2.500 P1  2.500 P2  2.500 P3  2.500 P4         -         -         -         -
  5  2.500 P1  2.500 P2  2.500 P3  2.500 P4         -         -         -         -
  6  2.500 P1  2.500 P2  2.500 P3  2.500 P4         -         -         -         -
  7  2.500 P1  2.500 P2  2.500 P3  2.500 P4         -         -         -         -

Trouble spots (worst first)
line  piece                    lane  stalled  bumped  missed
3     straight 1400 dead=left  left       12       9    1498

LEGEND stalled bumped missed
