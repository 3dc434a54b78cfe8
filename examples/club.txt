# A club circuit of 200 pieces, with a car for every address. slow/time_club.sh times races on it.

straight 350
straight 350
straight 350
switch left
straight 350
straight 350 dead=left
straight 350
straight 350
straight 350
straight 350
straight 350
straight 350
straight 350
straight 350
curve left 600 45
curve left 600 45
curve left 600 45
curve left 600 45
straight 350
straight 350
straight 350
straight 350
straight 350
straight 350
straight 350
straight 350
straight 350
curve right 525 45
curve right 525 45
straight 350
switch right
straight 350
straight 350
checkpoint
curve right 450 45 noise=10
curve right 450 45
curve right 450 45
curve right 450 45
straight 350
straight 350
straight 350
straight 350
straight 350
straight 350
straight 350
straight 350
straight 350
straight 350
straight 350
curve left 450 45
curve left 450 45 dead=right
curve left 450 45
straight 350
straight 350
straight 350
straight 350
straight 350
straight 350
straight 350
curve left 600 45
curve left 600 45
curve left 600 45
straight 350
switch left
straight 350
straight 350
straight 350
straight 350
straight 350
straight 350
straight 350
straight 350
straight 350
straight 350
straight 350
straight 350
checkpoint
straight 350
curve right 525 45
curve right 525 45
curve right 525 45
switch right
straight 350
straight 350
straight 350
straight 350
straight 350
straight 350
straight 350
straight 350
straight 350
straight 350
straight 350
straight 350
straight 350
straight 350
straight 350
curve left 290 45
curve left 290 45
curve left 290 45
straight 350
straight 350
straight 350
straight 350
straight 350
straight 350
straight 350
straight 350
straight 350
switch left
straight 350
straight 350
straight 350
straight 350
curve left 600 45
curve left 600 45
curve left 600 45
curve left 600 45
straight 350
straight 350
straight 350
straight 350
straight 350
straight 350
straight 350
straight 350
straight 350
checkpoint
curve right 525 45
curve right 525 45
straight 350
straight 350
straight 350
straight 350
curve right 450 45
curve right 450 45
curve right 450 45
curve right 450 45
straight 350
straight 350
switch right
straight 350
straight 350 noise=10
straight 350
straight 350
straight 350
straight 350
straight 350
straight 350
curve left 450 45
curve left 450 45
curve left 450 45
straight 350
straight 350
switch left
straight 350
straight 350
straight 350
straight 350
curve left 600 45
curve left 600 45
curve left 600 45
straight 350
straight 350
straight 350
straight 350
straight 350
straight 350
straight 350
straight 350 noise=2
straight 350
straight 350
straight 350
checkpoint
straight 350
straight 350
straight 350
straight 350
curve right 525 45
curve right 525 45
curve right 525 45
straight 350
straight 350
straight 350
straight 350
straight 350
straight 350
straight 350
switch right
straight 350
straight 350
straight 350 noise=5
straight 350
straight 350
straight 350
straight 350
straight 350
curve left 290 45
curve left 290 45
curve left 290 45

driver d1 nerve=89 wobble=10 headway=38 lanes=keep
car c1 d1 speed=6.1 accel=8 brake=13 grip=22
driver d2 nerve=93 wobble=19 headway=83 lanes=pass
car c2 d2 speed=5.8 accel=7 brake=12 grip=20
driver d3 nerve=85 wobble=18 headway=39 lanes=keep
car c3 d3 speed=4.7 accel=6 brake=10 grip=19
driver d4 nerve=85 wobble=11 headway=108 lanes=pass
car c4 d4 speed=6.3 accel=9 brake=11 grip=24
driver d5 nerve=86 wobble=8 headway=57 lanes=left
car c5 d5 speed=6.5 accel=10 brake=14 grip=21
driver d6 nerve=89 wobble=8 headway=38 lanes=right
car c6 d6 speed=5.1 accel=9 brake=10 grip=19
driver d7 nerve=91 wobble=23 headway=123 lanes=right
car c7 d7 speed=6.5 accel=10 brake=12 grip=17
driver d8 nerve=90 wobble=13 headway=144 lanes=pass
car c8 d8 speed=4.7 accel=6 brake=12 grip=18
driver d9 nerve=90 wobble=9 headway=60 lanes=weave
car c9 d9 speed=6.2 accel=6 brake=11 grip=19
driver d10 nerve=90 wobble=13 headway=91 lanes=keep
car c10 d10 speed=4.5 accel=6 brake=14 grip=16
driver d11 nerve=91 wobble=17 headway=41 lanes=pass
car c11 d11 speed=4.5 accel=10 brake=13 grip=17
driver d12 nerve=98 wobble=21 headway=134 lanes=left
car c12 d12 speed=6 accel=9 brake=14 grip=25
driver d13 nerve=92 wobble=25 headway=105 lanes=pass
car c13 d13 speed=4 accel=7 brake=12 grip=23
driver d14 nerve=84 wobble=3 headway=96 lanes=right
car c14 d14 speed=6.3 accel=7 brake=11 grip=23
driver d15 nerve=83 wobble=24 headway=93 lanes=pass
car c15 d15 speed=4 accel=9 brake=11 grip=21
driver d16 nerve=91 wobble=9 headway=74 lanes=pass
car c16 d16 speed=4 accel=10 brake=11 grip=16
driver d17 nerve=88 wobble=15 headway=92 lanes=left
car c17 d17 speed=4.2 accel=9 brake=11 grip=17
driver d18 nerve=92 wobble=16 headway=86 lanes=pass
car c18 d18 speed=5.5 accel=10 brake=11 grip=21
driver d19 nerve=86 wobble=12 headway=120 lanes=keep
car c19 d19 speed=4.2 accel=10 brake=12 grip=16
driver d20 nerve=96 wobble=11 headway=138 lanes=keep
car c20 d20 speed=4.3 accel=6 brake=10 grip=18
driver d21 nerve=83 wobble=22 headway=107 lanes=pass
car c21 d21 speed=6.3 accel=10 brake=12 grip=24
driver d22 nerve=91 wobble=2 headway=42 lanes=pass
car c22 d22 speed=4.9 accel=6 brake=12 grip=17
driver d23 nerve=82 wobble=9 headway=69 lanes=pass
car c23 d23 speed=5.9 accel=9 brake=11 grip=25
driver d24 nerve=97 wobble=21 headway=68 lanes=right
car c24 d24 speed=5 accel=7 brake=13 grip=20
driver d25 nerve=82 wobble=24 headway=135 lanes=left
car c25 d25 speed=4.6 accel=10 brake=14 grip=16
driver d26 nerve=82 wobble=5 headway=133 lanes=pass
car c26 d26 speed=4.8 accel=7 brake=13 grip=21
driver d27 nerve=86 wobble=19 headway=89 lanes=pass
car c27 d27 speed=5.6 accel=6 brake=14 grip=24
driver d28 nerve=96 wobble=22 headway=88 lanes=pass
car c28 d28 speed=5.2 accel=9 brake=14 grip=17
driver d29 nerve=82 wobble=3 headway=111 lanes=right
car c29 d29 speed=6.4 accel=6 brake=11 grip=25
driver d30 nerve=88 wobble=20 headway=32 lanes=pass
car c30 d30 speed=6.2 accel=8 brake=12 grip=20
driver d31 nerve=85 wobble=25 headway=124 lanes=weave
car c31 d31 speed=5.4 accel=9 brake=11 grip=19
driver d32 nerve=84 wobble=2 headway=120 lanes=pass
car c32 d32 speed=6 accel=6 brake=14 grip=23
driver d33 nerve=98 wobble=7 headway=30 lanes=left
car c33 d33 speed=5.5 accel=7 brake=14 grip=21
driver d34 nerve=95 wobble=23 headway=135 lanes=pass
car c34 d34 speed=5.9 accel=6 brake=14 grip=21
driver d35 nerve=93 wobble=7 headway=61 lanes=left
car c35 d35 speed=5 accel=6 brake=12 grip=25
driver d36 nerve=98 wobble=9 headway=33 lanes=pass
car c36 d36 speed=4.1 accel=8 brake=11 grip=21
driver d37 nerve=86 wobble=13 headway=31 lanes=weave
car c37 d37 speed=6.1 accel=6 brake=13 grip=20
driver d38 nerve=95 wobble=8 headway=43 lanes=pass
car c38 d38 speed=4.7 accel=6 brake=14 grip=19
driver d39 nerve=94 wobble=13 headway=132 lanes=right
car c39 d39 speed=6 accel=10 brake=14 grip=20
driver d40 nerve=85 wobble=20 headway=149 lanes=keep
car c40 d40 speed=4 accel=9 brake=11 grip=22
driver d41 nerve=91 wobble=22 headway=125 lanes=right
car c41 d41 speed=4.3 accel=7 brake=10 grip=25
driver d42 nerve=88 wobble=21 headway=92 lanes=weave
car c42 d42 speed=5.4 accel=8 brake=14 grip=21
driver d43 nerve=96 wobble=21 headway=141 lanes=right
car c43 d43 speed=5.8 accel=8 brake=11 grip=24
driver d44 nerve=87 wobble=24 headway=49 lanes=right
car c44 d44 speed=4 accel=8 brake=12 grip=16
driver d45 nerve=84 wobble=8 headway=105 lanes=pass
car c45 d45 speed=4.5 accel=9 brake=12 grip=20
driver d46 nerve=83 wobble=14 headway=56 lanes=pass
car c46 d46 speed=5.7 accel=9 brake=13 grip=22
driver d47 nerve=85 wobble=17 headway=124 lanes=weave
car c47 d47 speed=4.4 accel=7 brake=14 grip=16
driver d48 nerve=86 wobble=25 headway=110 lanes=left
car c48 d48 speed=6.2 accel=9 brake=13 grip=25
driver d49 nerve=82 wobble=21 headway=139 lanes=weave
car c49 d49 speed=6.4 accel=8 brake=10 grip=20
driver d50 nerve=87 wobble=15 headway=55 lanes=left
car c50 d50 speed=4 accel=9 brake=11 grip=16
driver d51 nerve=83 wobble=8 headway=38 lanes=pass
car c51 d51 speed=6.2 accel=10 brake=14 grip=19
driver d52 nerve=90 wobble=2 headway=44 lanes=left
car c52 d52 speed=5.2 accel=9 brake=11 grip=22
driver d53 nerve=82 wobble=9 headway=42 lanes=left
car c53 d53 speed=4.7 accel=8 brake=14 grip=20
driver d54 nerve=85 wobble=24 headway=89 lanes=keep
car c54 d54 speed=5 accel=9 brake=10 grip=19
driver d55 nerve=96 wobble=12 headway=51 lanes=pass
car c55 d55 speed=6.3 accel=7 brake=11 grip=20
driver d56 nerve=93 wobble=14 headway=131 lanes=right
car c56 d56 speed=4.9 accel=9 brake=14 grip=18
driver d57 nerve=90 wobble=20 headway=133 lanes=pass
car c57 d57 speed=4.3 accel=10 brake=14 grip=22
driver d58 nerve=97 wobble=19 headway=131 lanes=right
car c58 d58 speed=6 accel=9 brake=13 grip=22
driver d59 nerve=93 wobble=24 headway=132 lanes=left
car c59 d59 speed=5.7 accel=9 brake=14 grip=21
driver d60 nerve=89 wobble=6 headway=145 lanes=pass
car c60 d60 speed=5 accel=10 brake=11 grip=18
driver d61 nerve=85 wobble=9 headway=21 lanes=right
car c61 d61 speed=6.2 accel=8 brake=10 grip=25
driver d62 nerve=92 wobble=25 headway=76 lanes=pass
car c62 d62 speed=5.1 accel=8 brake=14 grip=25
driver d63 nerve=87 wobble=8 headway=60 lanes=pass
car c63 d63 speed=6.5 accel=9 brake=10 grip=17
driver d64 nerve=89 wobble=3 headway=77 lanes=pass
car c64 d64 speed=4.4 accel=6 brake=14 grip=23
