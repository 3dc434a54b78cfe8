The left lane is 6.827 m long, and the right lane 7.456 m.
The track takes 3.200 m by 1.200 m, and its ends meet.

Standings (times in seconds)
place  car  driver  laps   best   mean  bumped  garbled
1      b    d          8  3.728  3.733       .      528
2      a    d          0      -      -       1     2029
2      c    d          0      -      -       .     2200
STUCK for the last 33.000 s or more: c

Lap chart (time and place)
lap         b  a  c
  1  3.766 P1  -  -
  2  3.728 P1  -  -
  3  3.728 P1  -  -
  4  3.728 P1  -  -
  5  3.728 P1  -  -
  6  3.728 P1  -  -
  7  3.728 P1  -  -
  8  3.728 P1  -  -

Trouble spots (worst first)
line  piece                    lane   bumped  garbled
4     straight 1900 noise=100  left        1     4229
4     straight 1900 noise=100  right       .      528

LEGEND bumped garbled

No marshal was called.
