straight 600
straight 600 dead=right
switch left
straight 1450
curve left 400 180
straight 1000
switch right
straight 1650
curve left 400 180
driver ann wobble=0 lanes=pass
driver cy wobble=0 lanes=keep
car green cy speed=1
car white cy speed=2.5
car red ann speed=6
