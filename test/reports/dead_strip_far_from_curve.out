The left lane is 8.199 m long, and the right lane 8.827 m.
The track takes 4.000 m by 1.000 m, and its ends meet.

Standings (times in seconds)
place  car   driver  laps  best  mean  slid  missed
1      blue  bo         0     -     -     2      14

No car finished a lap.

Trouble spots (worst first)
line  piece                   lane  slid  missed
4     curve left 400 180      left     2       .
2     straight 200 dead=left  left     .      14

LEGEND slid missed

Causes (worst first)
line  piece               lane  cause      calls  seconds  laps if mended
4     curve left 400 180  left  cornering      2    4.670               -
