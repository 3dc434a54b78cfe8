straight 700
switch right spring=100
straight 700
curve left 400 180
straight 1750
curve left 400 170
driver ann wobble=0 lanes=right
car red ann speed=1
