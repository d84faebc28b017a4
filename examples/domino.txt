# A domino on a level ledge, with a wall at the right end.
ledge 200
start 140
stop right

shape Domino
  outline 0,0 20,0 20,100 0,100
  tilt 15 -20  # It's let go twice.
