The left lane is 6.399 m long, and the right lane 7.027 m.
The track takes 3.100 m by 1.000 m, and its ends meet.

Standings (times in seconds)
place  car    driver  laps   best   mean  swiped
1      blue   bo         7  2.073  2.702       1
2      red    ann        6  2.325  3.131       1
3      green  cy         6  3.200  3.200       .

Lap chart (time and place)
lap      blue       red     green
  1  2.214 P1  6.713 P3  3.200 P2
  2  2.087 P1  2.475 P3  3.200 P2
  3  5.559 P2  2.325 P3  3.200 P1
  4  2.073 P1  2.325 P3  3.200 P2
  5  2.118 P1  2.476 P3  3.200 P2
  6  2.399 P1  2.474 P2  3.200 P3
  7  2.461 P1         -         -

Trouble spots (worst first)
line  piece                    lane   swiped
2     switch right spring=150  left        1
6     switch left spring=150   right       1

LEGEND swiped

Causes (worst first)
line  piece                    lane   cause        calls  seconds  laps if mended
2     switch right spring=150  left   lane change      1    3.685              +1
6     switch left spring=150   right  lane change      1    3.430              +2
