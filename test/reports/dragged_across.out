The left lane is 8.199 m long, and the right lane 8.827 m.
The track takes 4.000 m by 1.000 m, and its ends meet.

Standings (times in seconds)
place  car    driver  laps   best   mean  swiped  misrouted
1      white  cy        10  2.422  2.794       1          1
2      green  cy         9  3.057  3.068       .          .
3      gold   eli        7  2.603  4.180       3          .

Lap chart (time and place, for 4 of 10 laps)
lap     white     green      gold
  1  6.053 P3  3.148 P1  6.116 P2
  4  2.430 P2  3.058 P1  2.603 P3
  7  2.433 P1  3.058 P2  6.104 P3
 10  2.428 P1         -         -

Trouble spots (worst first)
line  piece         lane   swiped  misrouted
2     switch right  left        2          1
6     switch left   right       2          .

LEGEND swiped misrouted

Causes (worst first)
line  piece         lane   cause        calls  seconds  laps if mended
6     switch left   right  lane change      2    7.135              +2
2     switch right  left   flap             1    3.435              +5
2     switch right  left   lane change      1    3.400              +5
