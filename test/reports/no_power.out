The left lane is 5.969 m long, and the right lane 6.597 m.
The track takes 2.200 m by 2.200 m, and its ends meet.

Standings (times in seconds)
place  car  driver  laps    best    mean  missed
1      x    a          3  11.938  11.938    8000

Lap chart (time and place)
lap          x
  1  11.938 P1
  2  11.938 P1
  3  11.938 P1

Trouble spots (worst first)
line  piece                          lane  missed
1     curve left 1000 360 dead=both  left    8000

LEGEND missed

No marshal was called.
