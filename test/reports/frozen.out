The left lane is 2.028 m long, and the right lane 2.657 m.
The track takes 1.200 m by 0.500 m, and its ends meet.

Standings (times in seconds)
place  car  driver  laps   best   mean  swiped  misrouted  bumped
1      c1   d          7  1.962  3.975       1          1       .
2      c11  d          7  1.970  4.343       .          .       1
3      c13  d          7  1.953  4.369       .          .       .
4      c12  d          5  1.965  4.794       1          1       .
5      c9   d          5  1.972  4.850       2          .       .
6      c6   d          5  2.970  5.340       1          .       .
7      c15  d          5  1.984  5.164       2          .       .
8      c4   d          5  3.172  5.778       1          .       .
9      c10  d          4  2.338  6.373       2          1       1
10     c14  d          4  3.007  5.820       2          .       2
11     c3   d          4  6.179  7.657       2          .       1
12     c2   d          4  2.729  7.799       3          .       .
13     c8   d          4  3.272  8.082       3          .       .
14     c5   d          4  7.160  8.326       3          .       .
15     c7   d          3  7.168  8.355       3          .       .
16     c16  d          3  5.788  7.420       2          .       1
STUCK for the last 33.000 s or more: c1, c2, c3, c4, c5, c6, c7, c8, c9, c10, c11, c12, c13, c14, c15, c16

Lap chart (time and place)
lap         c1        c11        c13        c12         c9         c6        c15         c4        c10        c14         c3          c2          c8         c5          c7        c16
  1  3.014 P01  2.443 P05  2.354 P06  2.442 P03  2.441 P04  7.873 P11  2.315 P07  8.418 P13  2.338 P02  3.007 P15  7.236 P08   8.093 P10   8.197 P14  7.160 P09   7.168 P12  7.996 P16
  2  2.304 P01  1.970 P04  1.953 P05  1.965 P02  1.972 P03  2.970 P09  1.984 P06  3.172 P10  7.478 P07  3.152 P12  8.581 P15   2.729 P08   3.272 P11  7.354 P13   7.414 P14  5.788 P16
  3  1.962 P01  2.667 P02  2.998 P03  7.632 P04  7.721 P05  3.463 P07  7.451 P06  3.263 P08  8.321 P09  8.652 P12  6.179 P13   8.608 P10   8.433 P11  9.081 P14  10.481 P15  8.477 P16
  4  3.248 P01  3.497 P02  3.184 P03  4.240 P04  4.281 P05  5.297 P07  4.862 P06  5.474 P08  7.353 P09  8.470 P10  8.632 P11  11.768 P12  12.426 P13  9.710 P14           -          -
  5  3.330 P01  3.672 P02  4.192 P03  7.690 P04  7.833 P05  7.095 P06  9.207 P07  8.562 P08          -          -          -           -           -          -           -          -
  6  4.638 P01  7.125 P02  6.866 P03          -          -          -          -          -          -          -          -           -           -          -           -          -
  7  9.330 P01  9.031 P02  9.040 P03          -          -          -          -          -          -          -          -           -           -          -           -          -

Trouble spots (worst first)
line  piece               lane   swiped  misrouted  bumped
5     switch left         right      17          2       1
1     switch right        left       11          1       .
4     straight 350        right       .          .       3
2     straight 350        right       .          .       1
3     curve left 150 180  right       .          .       1

LEGEND swiped misrouted bumped
