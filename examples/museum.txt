# Lengths are in millimeters, masses in grams and angles in degrees.
title An egg, a wheel and a weighted toy
slope 4
ledge 600
start 140
stop right
drag 0.8

shape Egg
  egg 60 80
  tilt 10 185
  trace 0,40

shape Wheel
  wheel 70
  trace 0,-35 0,18

shape Weighted toy
  toy 60 96
  mass 40
  weight 120 at 0,-20
  tilt 110
