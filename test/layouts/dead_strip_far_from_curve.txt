straight 500
straight 200 dead=left
straight 2300
curve left 400 180
straight 3000
curve left 400 180
driver bo nerve=110 wobble=0
car blue bo
