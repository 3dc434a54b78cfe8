straight 2650
switch left
curve left 400 180
straight 500
switch right
straight 2150
curve left 400 180
driver eli nerve=98 wobble=0 lanes=weave
car gold eli
