The left lane is 6.827 m long, and the right lane 7.456 m.
The track takes 3.200 m by 1.200 m, and its ends meet.

Standings (times in seconds)
place  car  driver  laps   best   mean  bumped  garbled
1      b    d          9  3.728  3.732       .      572
2      a    d          0      -      -       1     2096
2      c    d          0      -      -       .     2266

Lap chart (time and place)
lap         b  a  c
  1  3.766 P1  -  -
  2  3.728 P1  -  -
  3  3.728 P1  -  -
  4  3.728 P1  -  -
  5  3.728 P1  -  -
  6  3.728 P1  -  -
  7  3.728 P1  -  -
  8  3.728 P1  -  -
  9  3.728 P1  -  -

Trouble spots (worst first)
line  piece                    lane   bumped  garbled
4     straight 1900 noise=100  left        1     4362
4     straight 1900 noise=100  right       .      572

LEGEND bumped garbled
