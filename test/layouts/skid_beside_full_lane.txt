straight 350
curve left 150 180
switch left
curve left 150 180
driver d wobble=0 lanes=weave nerve=120 headway=50
car c1 d speed=3
car c2 d speed=3
car c3 d speed=1
car c4 d speed=2
car c5 d speed=1
car c6 d speed=1
car c7 d speed=3
car c8 d speed=2
