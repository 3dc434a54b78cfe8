The left lane is 8.199 m long, and the right lane 8.827 m.
The track takes 4.000 m by 1.000 m, and its ends meet.

Standings (times in seconds)
place  car    driver  laps   best   mean  swiped  missed
1      white  cy        11  3.566  3.573       .     216
2      red    ann        9  2.492  3.871       1      90
3      green  cy         4  8.199  8.199       .       .

Lap chart (time and place, for 4 of 11 laps)
lap     white       red     green
  1  3.632 P1  6.420 P2  8.200 P3
  4  3.567 P1  2.817 P2  8.199 P3
  7  3.567 P1  2.492 P2         -
 11  3.567 P1         -         -

Trouble spots (worst first)
line  piece                    lane   swiped  missed
3     switch left              right       1       .
2     straight 600 dead=right  right       .     306

LEGEND swiped missed

Causes (worst first)
line  piece                    lane   cause       calls  seconds  laps if mended
2     straight 600 dead=right  right  dead strip      1    3.595              +3
