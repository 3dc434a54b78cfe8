straight 2000
switch right            # leads from the left lane to the right
straight 400 dead=left  # the left lane has no power here
straight 250
curve left 400 180      # the radius in mm, and the angle in degrees
checkpoint
straight 2650
switch left
curve left 400 180

driver ann nerve=95
driver bo lanes=keep
car red ann speed=5.5   # the car's name, and a driver from above
car blue bo speed=3
