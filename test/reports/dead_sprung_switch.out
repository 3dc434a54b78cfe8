The left lane is 6.399 m long, and the right lane 7.027 m.
The track takes 3.100 m by 1.000 m, and its ends meet.

Standings (times in seconds)
place  car    driver  laps   best   mean  swiped  missed
1      red    ann        8  2.439  2.461       .      57
2      green  cy         8  2.352  2.451       .      31
3      blue   bo         6  2.342  2.926       1      32

Lap chart (time and place)
lap       red     green      blue
  1  2.439 P1  2.501 P2  5.823 P3
  2  2.470 P1  2.352 P2  2.342 P3
  3  2.463 P1  2.442 P2  2.346 P3
  4  2.463 P1  2.457 P2  2.348 P3
  5  2.462 P1  2.465 P2  2.346 P3
  6  2.465 P1  2.464 P2  2.349 P3
  7  2.464 P1  2.461 P2         -
  8  2.464 P1  2.462 P2         -

Trouble spots (worst first)
line  piece                              lane   swiped  missed
6     switch left dead=right spring=400  right       1     120

LEGEND swiped missed

Causes (worst first)
line  piece                              lane   cause        calls  seconds  laps if mended
6     switch left dead=right spring=400  right  lane change      1    3.285              +2
