The left lane is 8.199 m long, and the right lane 8.827 m.
The track takes 4.000 m by 1.000 m, and its ends meet.

Standings (times in seconds)
place  car   driver  laps   best   mean  slid
1      gold  eli       11  2.479  5.307    11

Lap chart (time and place, for 2 of 11 laps)
lap      gold
  1  2.479 P1
 11  5.590 P1

Trouble spots (worst first)
line  piece               lane  slid
3     curve left 400 180  left    11

LEGEND slid

Causes (worst first)
line  piece        lane   cause        calls  seconds  laps if mended
2     switch left  right  lane change     11   33.720             +14
