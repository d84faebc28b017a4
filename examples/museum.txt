# Lengths are in millimeters, masses in grams and angles in degrees.
title An egg, a wheel and a weighted toy
slope 3
ledge 640
start 140
drag 0.8

shape Egg
  egg 60 84
  tilt 10 100
  trace 0,42

shape Wheel
  wheel 76
  trace 0,-38 0,20

shape Weighted toy
  toy 60 96
  mass 40
  weight 120 at 0,-20
  tilt 110

shape Doorstop
  outline 0,0 80,0 80,10 20,44 0,40
  tilt -100
