The left lane is 5.699 m long, and the right lane 6.327 m.
The track takes 2.750 m by 1.000 m, and its ends meet.

Standings (times in seconds)
place  car  driver  laps   best   mean  misrouted
1      red  ann        3  5.699  5.699          4

Lap chart (time and place)
lap       red
  1  5.700 P1
  2  5.699 P1
  3  5.699 P1

Trouble spots (worst first)
line  piece                       lane  misrouted
2     switch right spring=99.999  left          4

LEGEND misrouted
