The left lane is 8.199 m long, and the right lane 8.827 m.
The track takes 4.000 m by 1.000 m, and its ends meet.

Standings (times in seconds)
place  car   driver  laps   best   mean  stalled  missed
1      red   ann        5  2.530  3.910        1     866
2      blue  ann        5  2.571  3.958        1     833

Lap chart (time and place, for 2 of 5 laps)
lap       red      blue
  1  9.430 P1  9.498 P2
  5  2.530 P1  2.571 P2

Trouble spots (worst first)
line  piece                    lane   stalled  missed
2     straight 1200 dead=both  left         1     866
2     straight 1200 dead=both  right        1     833

LEGEND stalled missed

Causes (worst first)
line  piece                    lane   cause       calls  seconds  laps if mended
2     straight 1200 dead=both  left   dead strip      1    5.000              +3
2     straight 1200 dead=both  right  dead strip      1    5.000              +2
