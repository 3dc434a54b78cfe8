straight 3000
curve left 400 180
straight 3000
curve left 400 180
driver ann wobble=0
car red ann
