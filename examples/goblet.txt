# A small label for a coarser press, seen from higher up and lit from the right.
label width 80 height 75 dpi 1200
press line 0.12 gap 0.12 spacing 0.6
view above 28 base 17
light around 60 above 35 softness 0.15
table width 84 depth 70 tone 0.1

goblet x 12 y 12 size 48
pear   x -14 y 2 size 36 tilt -8 tone 0.2
lemon  x 16 y -18 size 24 tilt -80 turn -30 stripes along
ball   x -8 y -22 size 9 tone 0.6 gloss 1 tilt 40
ball   x -19 y -18 size 9 tone 0.6 gloss 1 tilt -30 turn -50
