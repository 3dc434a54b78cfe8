The left lane is 8.199 m long, and the right lane 8.827 m.
The track takes 4.000 m by 1.000 m, and its ends meet.

Standings (times in seconds)
place  car  driver  laps   best   mean
1      red  ann        4  2.415  2.446

Lap chart (time and place, for 2 of 4 laps)
lap       red
  1  2.540 P1
  4  2.415 P1

There were no trouble spots.

No marshal was called.
