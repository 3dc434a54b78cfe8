curve left 1000 360 dead=both
driver a wobble=0
car x a
