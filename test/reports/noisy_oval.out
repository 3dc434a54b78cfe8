The left lane is 8.199 m long, and the right lane 8.827 m.
The track takes 4.000 m by 1.000 m, and its ends meet.

Standings (times in seconds)
place  car    driver  laps   best   mean  slid  swiped  misrouted  garbled
1      blue   bo       228  2.406  2.621     .      10          5     1636
2      green  cy       187  3.098  3.207     .       .          1     1541
3      red    ann      139  2.303  4.314    80       3          3      871

Lap chart (time and place, for 12 of 228 laps)
lap      blue     green       red
  1  2.631 P2  3.103 P3  2.460 P1
 21  2.474 P1  3.211 P2  2.344 P3
 42  5.963 P1  3.228 P2  5.566 P3
 62  2.451 P1  3.208 P2  2.454 P3
 83  2.477 P1  3.208 P2  2.341 P3
104  2.452 P1  3.209 P2  8.844 P3
124  2.473 P1  3.206 P2  5.586 P3
145  2.450 P1  3.209 P2         -
166  2.448 P1  3.210 P2         -
186  2.472 P1  3.211 P2         -
207  2.462 P1         -         -
228  2.451 P1         -         -

Trouble spots (worst first)
line  piece                        lane   slid  swiped  misrouted  garbled
8     curve left 400 180           left     41       .          .        .
3     curve left 400 180 noise=20  left     38       .          .      903
2     switch right                 left      .      11          9        .
6     switch left noise=5          right     .       2          .      112
3     curve left 400 180 noise=20  right     1       .          .     2980
6     switch left noise=5          left      .       .          .       53

LEGEND slid swiped misrouted garbled
