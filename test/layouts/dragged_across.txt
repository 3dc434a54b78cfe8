straight 1000
switch right
straight 1650
curve left 400 180
straight 1000
switch left
straight 1650
curve left 400 180
driver eli wobble=0 lanes=weave
driver cy wobble=0 headway=0 lanes=keep
car gold eli speed=4
car green cy speed=3
car white cy speed=5
