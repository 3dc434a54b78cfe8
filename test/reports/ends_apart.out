The left lane is 5.638 m long, and the right lane 6.249 m.
The track takes 2.750 m by 1.000 m.
ITS ENDS DON'T MEET: they miss by 0.070 m and 10.000 degrees.

Standings (times in seconds)
place  car  driver  laps   best   mean
1      red  ann        3  6.249  6.249

Lap chart (time and place)
lap       red
  1  6.250 P1
  2  6.249 P1
  3  6.249 P1

There were no trouble spots.
