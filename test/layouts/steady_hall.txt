# The hall circuit, with steady drivers

straight 1400
switch right
straight 1400
straight 250 dead=left
straight 800
curve left 300 90
straight 1400
curve left 300 180
checkpoint
straight 500
curve right 600 90
switch left
straight 1400
checkpoint
straight 2000
curve left 300 180
straight 450

driver ann nerve=94 wobble=0
driver bo nerve=96 wobble=0 headway=20
driver cy nerve=85 wobble=0 lanes=keep
driver di nerve=90 wobble=0 lanes=left
driver eli nerve=92 wobble=0 headway=10 lanes=weave

car red ann speed=5.5 grip=21
car blue bo speed=6 accel=9
car green cy
car white di speed=4.5 grip=23
car gold eli brake=10
