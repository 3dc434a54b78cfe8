straight 2500
straight 200 noise=100
straight 200 dead=left
straight 100
curve left 400 180
straight 3000
curve left 400 180
driver ann wobble=0
car red ann
