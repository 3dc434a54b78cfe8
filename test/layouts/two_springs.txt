straight 1050
switch right spring=300
straight 700
curve left 400 180
straight 700
switch left spring=300
straight 1050
curve left 400 180

driver ann nerve=95 wobble=0 headway=0 lanes=weave
driver bo nerve=90 wobble=0 headway=0 lanes=left
driver cy nerve=85 wobble=0 headway=0 lanes=left
car red ann speed=3
car blue bo speed=5
car green cy speed=2.5
