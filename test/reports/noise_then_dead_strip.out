The left lane is 8.199 m long, and the right lane 8.827 m.
The track takes 4.000 m by 1.000 m, and its ends meet.

Standings (times in seconds)
place  car  driver  laps   best   mean  slid  missed  garbled
1      red  ann       10  5.605  5.618    11     110       99

Lap chart (time and place, for 3 of 10 laps)
lap       red
  1  5.730 P1
  5  5.605 P1
 10  5.605 P1

Trouble spots (worst first)
line  piece                   lane  slid  missed  garbled
5     curve left 400 180      left    11       .        .
3     straight 200 dead=left  left     .     110        .
2     straight 200 noise=100  left     .       .       99

LEGEND slid missed garbled

Causes (worst first)
line  piece                   lane  cause  calls  seconds  laps if mended
2     straight 200 noise=100  left  noise     11   36.700               0
