The left lane is 13.285 m long, and the right lane 13.913 m.
The track takes 5.450 m by 2.200 m, and its ends meet.

Standings (times in seconds)
place  car    driver  laps   best   mean  slid  swiped  misrouted  bumped  missed  garbled
1      white  di       153  3.874  3.914     .       .          .       .     383      294
2      red    ann      152  3.743  3.926     4       .          2       1      11      229
3      gold   eli      130  3.905  4.557    22       3          3       .       9      208
4      blue   bo        97  3.667  6.106    71       .          .       .       .      166
5      green  cy        87  4.048  6.890    75       .          .       .     174      151

Lap chart (time and place, for 5 of 153 laps)
lap     white       red      gold       blue     green
  1  4.046 P2  7.162 P5  4.114 P4   3.885 P1  4.119 P3
 39  3.915 P1  3.950 P3  3.947 P2  10.463 P4  7.248 P5
 77  3.916 P1  3.759 P2  3.922 P3   3.809 P4  7.264 P5
115  3.904 P1  3.848 P2  3.954 P3          -         -
153  3.900 P1         -         -          -         -

Trouble spots (the worst 5 of 11)
line  piece               lane   slid  swiped  misrouted  bumped  missed  garbled
8     curve left 300 90   left     81       .          .       .       .        .
8     curve left 300 90   right    31       .          .       .       .        .
18    curve left 300 180  right    22       .          .       .       .        .
10    curve left 300 180  right    18       .          .       .       .        .
18    curve left 300 180  left     15       .          .       .       .        .

slid:       cornered too hard, and came off
swiped:     was switched into a car, and came off
misrouted:  didn't go the way that it asked at a switch
bumped:     ran into the car ahead
missed:     lost a packet on a dead strip
garbled:    lost a packet to noise
