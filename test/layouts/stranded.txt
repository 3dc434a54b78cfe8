curve left 500 180
straight 2000
curve left 500 180
straight 1900 noise=100
straight 100
driver d wobble=0
car a d speed=2
car b d speed=2
car c d speed=2
