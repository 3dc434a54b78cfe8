The left lane is 6.399 m long, and the right lane 7.027 m.
The track takes 3.100 m by 1.000 m, and its ends meet.

Standings (times in seconds)
place  car    driver  laps   best   mean  misrouted
1      red    ann        8  2.237  2.255          .
2      blue   bo         8  2.212  2.278          .
3      green  cy         7  2.709  2.724          1

Lap chart (time and place)
lap       red      blue     green
  1  2.340 P1  2.342 P2  2.713 P3
  2  2.246 P2  2.215 P1  2.709 P3
  3  2.237 P2  2.219 P1  2.709 P3
  4  2.248 P2  2.212 P1  2.709 P3
  5  2.240 P2  2.214 P1  2.811 P3
  6  2.245 P1  2.573 P2  2.709 P3
  7  2.237 P1  2.220 P2  2.709 P3
  8  2.248 P1  2.230 P2         -

Trouble spots (worst first)
line  piece                   lane   misrouted
6     switch left spring=150  right          1

LEGEND misrouted
