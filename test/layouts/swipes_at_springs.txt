straight 350
switch right spring=150
straight 1400
curve left 400 180
straight 700
switch left spring=150
straight 1050
curve left 400 180

driver ann nerve=80 wobble=0 headway=50 lanes=weave
driver bo nerve=90 wobble=0 headway=50 lanes=weave
driver cy nerve=95 wobble=0 headway=0 lanes=pass
car red ann speed=4
car blue bo speed=5
car green cy speed=2
