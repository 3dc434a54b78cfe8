The left lane is 13.285 m long, and the right lane 13.913 m.
The track takes 5.450 m by 2.200 m, and its ends meet.

Standings (times in seconds)
place  car    driver  laps   best   mean  slid  swiped  misrouted  bumped  missed
1      blue   bo       156  3.693  3.843     .       .          .       .       .
2      white  di       152  3.899  3.928     .       .          7       .     337
3      red    ann      149  3.756  4.005     5       .          2       2      11
4      gold   eli      141  3.936  4.230     .      11          1       .      45
5      green  cy        91  4.047  6.588    67       2          2       .     187

Lap chart (time and place, for 3 of 156 laps)
lap      blue     white       red      gold     green
  1  3.880 P1  4.044 P2  7.161 P5  4.113 P4  4.118 P3
 78  3.950 P1  3.903 P2  3.950 P3  3.950 P4  4.047 P5
156  3.700 P1         -         -         -         -

Trouble spots (the worst 3 of 5)
line  piece              lane   slid  swiped  misrouted  bumped  missed
8     curve left 300 90  left     72       .          .       .       .
4     switch right       left      .      11          9       .       .
14    switch left        right     .       2          3       .       .

LEGEND slid swiped misrouted bumped missed

Causes (the worst 3 of 4)
line  piece                   lane  cause        calls  seconds  laps if mended
6     straight 250 dead=left  left  dead strip      72  242.390             +59
4     switch right            left  lane change      9   31.500             -53
4     switch right            left  flap             2    6.920             -53
