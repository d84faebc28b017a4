# Outlines given point by point, and wheels that aren't what they seem.
title Odd shapes on a steep ledge
slope 14
ledge 620
start 120
drag 1.5
slow 2

shape Doorstop
  outline 0,0 80,0 80,10 20,44 0,40
  tilt -60 175

shape Octagon
  wheel 70 8
  tilt 20

shape Wheel that climbs
  wheel 70
  mass 30
  weight 200 at 0,28
  tilt -50
  trace 0,28 0,-35

shape Drilled wheel
  wheel 70
  hole 36 at 0,14
  hole 12 at -18,-14
  tilt 30
  trace 0,14
