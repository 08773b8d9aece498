# A bottle, a bowl of fruit and a few strays, lit from the left.
label width 120 height 110 dpi 1200
press line 0.1 gap 0.1
view above 20 base 22
light around -55 above 40
table width 124 depth 110

bottle x -30 y 18 size 78
bowl   x 14 y 12 size 19 stripes along
apple  x 4 y 9 lift 9 size 20 tilt -22 turn -40
pear   x 16 y 23 lift 9 size 32 tilt 10
ball   x 25 y 6 lift 9 size 19 tilt 40 turn 30
apple  x -14 y -26 size 21 tilt 20 turn 60
lemon  x 24 y -30 size 27 tilt 84 turn 25
