curve left 400 150
straight 3000
curve left 400 180
checkpoint
straight 3000
curve left 400 30
driver a wobble=0
driver b wobble=0 nerve=104
car x a
car y b
