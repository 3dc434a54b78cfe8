switch right
straight 350
curve left 150 180
straight 350
switch left
curve left 150 180
driver d wobble=0 lanes=weave nerve=64
car c1 d speed=2
car c2 d speed=2
car c3 d speed=2
car c4 d speed=2
car c5 d speed=2
car c6 d speed=2
car c7 d speed=2
car c8 d speed=2
car c9 d speed=2
car c10 d speed=2
car c11 d speed=2
car c12 d speed=2
car c13 d speed=2
car c14 d speed=2
car c15 d speed=2
car c16 d speed=2
