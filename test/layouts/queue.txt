straight 1050
curve left 200 90
curve left 200 90 dead=left
straight 1050
curve left 200 180
driver d wobble=0 lanes=keep nerve=80
driver e wobble=0 lanes=keep nerve=102
car c1 e
car c2 d
car c3 d
car c4 d
car c5 d
car c6 d
car c7 d
car c8 d
car c9 d
