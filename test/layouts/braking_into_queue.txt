straight 1400
curve left 300 180
straight 1400 dead=left
curve left 300 180
driver d wobble=0
car c1 d speed=2 accel=100 brake=100
car c2 d speed=2 accel=100 brake=100
car c3 d speed=2 accel=100 brake=100
car c4 d speed=2 accel=100 brake=100
car c5 d speed=2 accel=100 brake=100
car c6 d speed=2 accel=100 brake=100
car c7 d speed=2 accel=100 brake=100
car c8 d speed=2 accel=100 brake=100
