straight 700
switch right spring=400
straight 1050
curve left 400 180
straight 700
switch left dead=right spring=400
straight 1050
curve left 400 180

driver ann nerve=90 wobble=0 headway=0 lanes=right
driver bo nerve=95 wobble=0 headway=20 lanes=weave
driver cy nerve=80 wobble=0 headway=50 lanes=weave
car red ann speed=3
car blue bo speed=3
car green cy speed=5
