straight 100
straight 1200 dead=both
straight 1200
curve left 400 180
straight 3000
curve left 400 180
straight 500
driver ann wobble=0
car red ann
car blue ann
