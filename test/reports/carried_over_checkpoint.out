The left lane is 3.042 m long, and the right lane 3.671 m.
The track takes 1.650 m by 0.600 m, and its ends meet.

Standings (times in seconds)
place  car  driver  laps   best   mean  slid  stalled  uncounted  missed
1      c2   d         17  1.679  1.706     .        .          .       .
2      c4   d         17  1.701  1.717     .        .          .       .
3      c6   d         17  1.706  1.726     .        .          .       .
4      c8   d         16  1.709  1.736     .        .          .       .
5      c3   d          3  1.673  6.981     .        2          .     162
6      c5   d          3  1.762  8.103     .        2          .     164
7      c7   d          3  1.842  9.220     .        2          .     166
8      c9   d          2  5.197  8.403     .        3          .     215
9      c1   e          0      -      -     3        .          2       .

Lap chart (time and place)
lap        c2        c4        c6        c8         c3         c5         c7         c9  c1
  1  1.748 P1  1.797 P3  1.848 P5  1.886 P6   1.673 P2   1.762 P4   1.842 P7   5.197 P8   -
  2  1.701 P1  1.741 P2  1.768 P3  1.796 P4   5.050 P5   8.290 P6  11.598 P7  11.609 P8   -
  3  1.707 P1  1.728 P2  1.751 P3  1.762 P4  14.219 P5  14.257 P6  14.219 P7          -   -
  4  1.710 P1  1.720 P2  1.738 P3  1.749 P4          -          -          -          -   -
  5  1.710 P1  1.712 P2  1.718 P3  1.740 P4          -          -          -          -   -
  6  1.710 P1  1.710 P2  1.712 P3  1.717 P4          -          -          -          -   -
  7  1.710 P1  1.710 P2  1.711 P3  1.726 P4          -          -          -          -   -
  8  1.710 P1  1.710 P2  1.710 P3  1.721 P4          -          -          -          -   -
  9  1.710 P1  1.710 P2  1.710 P3  1.712 P4          -          -          -          -   -
 10  1.710 P1  1.710 P2  1.710 P3  1.711 P4          -          -          -          -   -
 11  1.693 P1  1.706 P2  1.709 P3  1.710 P4          -          -          -          -   -
 12  1.689 P1  1.702 P2  1.706 P3  1.709 P4          -          -          -          -   -
 13  1.705 P1  1.707 P2  1.709 P3  1.710 P4          -          -          -          -   -
 14  1.709 P1  1.709 P2  1.710 P3  1.710 P4          -          -          -          -   -
 15  1.709 P1  1.710 P2  1.710 P3  1.710 P4          -          -          -          -   -
 16  1.679 P1  1.701 P2  1.709 P3  1.710 P4          -          -          -          -   -
 17  1.699 P1  1.705 P2  1.708 P3         -          -          -          -          -   -

Trouble spots (worst first)
line  piece                        lane  slid  stalled  uncounted  missed
4     curve left 200 90 dead=left  left     .        9          .     707
6     curve left 200 180           left     2        .          .       .
2     curve left 200 90            left     1        .          .       .
-     start line                   left     .        .          1       .
3     checkpoint                   left     .        .          1       .

LEGEND slid stalled uncounted missed
