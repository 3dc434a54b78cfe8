# An L-shaped circuit for a club hall. The start line is just before the first piece.

straight 1400
switch right
straight 1400
straight 250 dead=left      # a bad joint where two tables meet
straight 800
curve left 300 90
straight 1400
curve left 300 180          # the hairpin
checkpoint
straight 500
curve right 600 90 noise=15 # by the door, where the rails get dusty
switch left
straight 1400
checkpoint
straight 2000
curve left 300 180
straight 450

driver ann nerve=94 wobble=8
driver bo nerve=96 wobble=16 headway=20
driver cy nerve=85 wobble=5 lanes=keep
driver di nerve=90 wobble=12 lanes=left
driver eli nerve=92 wobble=15 headway=10 lanes=weave

car red ann speed=5.5 grip=21
car blue bo speed=6 accel=9
car green cy
car white di speed=4.5 grip=23
car gold eli brake=10
