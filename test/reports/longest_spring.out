The left lane is 5.699 m long, and the right lane 6.327 m.
The track takes 2.750 m by 1.000 m, and its ends meet.

Standings (times in seconds)
place  car  driver  laps   best   mean
1      red  ann        3  6.327  6.328

Lap chart (time and place)
lap       red
  1  6.328 P1
  2  6.327 P1
  3  6.327 P1

There were no trouble spots.
