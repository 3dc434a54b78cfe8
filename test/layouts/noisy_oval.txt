straight 2650
switch right
curve left 400 180 noise=20
checkpoint
straight 1000
switch left noise=5
straight 1650
curve left 400 180
driver ann nerve=95 wobble=20
driver bo lanes=weave
driver cy nerve=80 lanes=keep
car red ann speed=5.5
car blue bo
car green cy speed=3
