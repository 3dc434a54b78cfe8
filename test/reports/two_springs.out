The left lane is 6.399 m long, and the right lane 7.027 m.
The track takes 3.100 m by 1.000 m, and its ends meet.

Standings (times in seconds)
place  car    driver  laps   best   mean  misrouted
1      red    ann        8  2.344  2.357          2
2      blue   bo         8  2.062  2.364          .
3      green  cy         7  2.666  2.667          .

Lap chart (time and place)
lap       red      blue     green
  1  2.381 P2  2.263 P1  2.668 P3
  2  2.347 P2  2.078 P1  2.666 P3
  3  2.345 P2  2.062 P1  2.667 P3
  4  2.344 P2  2.068 P1  2.667 P3
  5  2.346 P2  2.442 P1  2.667 P3
  6  2.345 P2  2.668 P1  2.667 P3
  7  2.344 P2  2.666 P1  2.666 P3
  8  2.402 P1  2.666 P2         -

Trouble spots (worst first)
line  piece                    lane   misrouted
2     switch right spring=300  left           1
6     switch left spring=300   right          1

LEGEND misrouted
