The left lane is 8.199 m long, and the right lane 8.827 m.
The track takes 3.598 m by 2.500 m, and its ends meet.

Standings (times in seconds)
place  car  driver  laps   best   mean  slid  uncounted
1      x    a          8  2.420  2.427     .          .
2      y    b          0      -      -     5          2

Lap chart (time and place)
lap         x  y
  1  2.479 P1  -
  2  2.420 P1  -
  3  2.420 P1  -
  4  2.420 P1  -
  5  2.420 P1  -
  6  2.420 P1  -
  7  2.420 P1  -
  8  2.420 P1  -

Trouble spots (worst first)
line  piece               lane   slid  uncounted
1     curve left 400 150  right     2          .
3     curve left 400 180  right     2          .
6     curve left 400 30   right     1          .
-     start line          right     .          1
4     checkpoint          right     .          1

LEGEND slid uncounted
