The left lane is 1.328 m long, and the right lane 1.957 m.
The track takes 0.850 m by 0.500 m, and its ends meet.

Standings (times in seconds)
place  car  driver  laps   best   mean  slid  swiped  uncounted
1      c3   d         19  1.328  1.767     .       .          .
2      c5   d         18  1.328  1.764     .       .          .
3      c7   d         18  1.326  1.767     .       .          .
4      c6   d         18  1.328  1.798     .       .          .
5      c8   d         18  1.325  1.801     .       .          .
6      c1   d         15  1.859  2.234     1       .          .
7      c2   d          0      -      -     8       2          2
7      c4   d          0      -      -     1       .          .
STUCK for the last 33.000 s or more: c4

Lap chart (time and place)
lap        c3        c5        c7        c6        c8        c1  c2  c4
  1  1.328 P1  1.328 P2  1.326 P3  1.821 P4  1.821 P5  7.064 P6   -   -
  2  1.328 P1  1.328 P2  1.330 P3  1.330 P4  1.330 P5  1.879 P6   -   -
  3  1.328 P1  1.328 P2  1.326 P3  1.328 P4  1.325 P5  1.890 P6   -   -
  4  1.328 P1  1.328 P2  1.370 P3  1.443 P4  1.504 P5  1.877 P6   -   -
  5  1.798 P1  1.848 P2  1.874 P3  1.862 P4  1.862 P5  1.864 P6   -   -
  6  1.876 P1  1.920 P2  1.890 P3  1.906 P4  1.910 P5  1.877 P6   -   -
  7  1.910 P1  1.879 P2  1.902 P3  1.883 P4  1.874 P5  1.912 P6   -   -
  8  1.876 P1  1.868 P2  1.870 P3  1.876 P4  1.884 P5  1.869 P6   -   -
  9  1.865 P1  1.867 P2  1.858 P3  1.841 P4  1.868 P5  1.908 P6   -   -
 10  1.854 P1  1.881 P2  1.899 P3  1.910 P4  1.884 P5  1.859 P6   -   -
 11  1.927 P1  1.896 P2  1.890 P3  1.888 P4  1.886 P5  1.910 P6   -   -
 12  1.877 P1  1.872 P2  1.863 P3  1.866 P4  1.883 P5  1.913 P6   -   -
 13  1.867 P1  1.882 P2  1.892 P3  1.905 P4  1.874 P5  1.922 P6   -   -
 14  1.909 P1  1.886 P2  1.890 P3  1.884 P4  1.903 P5  1.901 P6   -   -
 15  1.889 P1  1.920 P2  1.929 P3  1.931 P4  1.943 P5  1.867 P6   -   -
 16  1.944 P1  1.915 P2  1.907 P3  1.891 P4  1.885 P5         -   -   -
 17  1.885 P1  1.907 P2  1.907 P3  1.914 P4  1.900 P5         -   -   -
 18  1.908 P1  1.896 P2  1.887 P3  1.879 P4  1.875 P5         -   -   -
 19  1.871 P1         -         -         -         -         -   -   -

Trouble spots (worst first)
line  piece               lane   slid  swiped  uncounted
2     curve left 150 180  right     4       .          .
4     curve left 150 180  right     4       .          .
3     switch left         right     .       2          .
2     curve left 150 180  left      1       .          .
4     curve left 150 180  left      1       .          .
-     start line          right     .       .          2

LEGEND slid swiped uncounted
