# Reviews

## 2027-01-08, after the panel

### Bug

**A solid that only grazes a stalk cuts it in two.**

    label width 30 height 30 dpi 600
    press line 0.3 gap 0.3
    view base 5
    pear size 14
    ball size 3 x 1.75 y -6 lift 15.7

The pear's stalk should print in one piece with the pear. By rule 9 of NOTES.md, it never comes apart "unless
something in front hides the join". Here the join is in plain view, and the ball hides about three pixels of the
stalk's side. The program leaves out 1 mm of the stalk, so its tip floats above the pear, as a loose piece of 19 by 17
pixels whose box starts at column 345, row 227. With `dot 0.5 repair yes`, the tip still floats, and it prints
`All were repaired.` With the ball at `x 1.8`, the stalk is whole. A goblet's stem parts too, with half of its width
in view: change the last two lines to `goblet size 15` and `ball size 4 x 2 y -6 lift 4.7`.

### For the owner to decide

1. **A mark can hang by a neck that's far thinner than the press's line.** With the label and view above,
   `press line 0.3 gap 0.3 dot 1 repair yes` and just `goblet size 19 tilt 20`, a blob 0.6 mm across hangs by a neck of
   0.08 mm, at column 291, rows 251 and 252. It isn't a speck, since it's joined, and the program prints
   `All were repaired.` Should rule 4 cover necks? Of 275 such scenes, 4 had a piece that hung by under 3 pixels.
2. **A panel can take a contour that lies outside it** (the first question in NOTES.md). With
   `label width 60 height 100`, `press line 0.1 gap 0.1`, `bottle` and `panel left 18.1 top 50 width 20 height 12`,
   4 pixels of the bottle's left contour are outside the panel, and they're dropped without a warning. At `left 18.12`,
   the contour stays. A panel over part of a stalk's width likewise leaves its tip floating.
3. **A small clog is printed as none.** `label width 20 height 20`, `press line 0.1 gap 0.1` and `ball size 2` print
   `Likely clogs cover 0.00 square mm.`, as a clean engraving does, though the proof has 9 red pixels.
4. **A coarse press at a high dpi takes minutes.** examples/still-life.txt at `dpi 2400`, with
   `press line 1 gap 1 dot 2 repair yes`, took 193 s. As it stands, it took 9 s on the same machine.

### Tried, with no bug found

- 700 random scenes, each without a panel, with one, and repaired, against a separate checker of the panel's pixels,
  thin marks, clogs, specks, the proof's red and ink, and the printed words. One had a clog left, and said so.
- 5,000 repairs of one or two solids, some with a panel, for broken outlines, and for parted stalks and stems.
- 150 scenes without a panel gave the same pixels and words as the commit before the ticket, and their SVGs had the
  same shapes as their PPMs.
- 3,000 scenes with settings at the ends of their ranges gave no panic. Badly written panels were refused.
- Files: links, two names for one file, a folder, a device, a pipe, a scene cut short or replaced during a run, two
  runs at once, and a save that runs out of room.
- The largest label (slow/largest.sh), 300 balls, and odd lights and views, the last by eye.

## 2027-01-08, a second look, at the drawing itself

### Bug

**Fruit in a bowl breaks the line of the rim that's in front of it.**

    label width 50 height 36
    press line 0.2 gap 0.2
    view base 8 above 33
    bowl size 14
    ball size 14 lift 2.8

The ball rests on the bowl's floor, well behind the near rim, so the rim's line should run unbroken below it.
NOTES.md says that the gap around a solid "never cuts a surface that passes in front". Without the ball, the line is
whole, at about rows 1261 to 1275. With it, 3.4 mm of the line is missing, from column 1096 to 1256, but for two
loose dots. The proof marks nothing there. With `dot 0.5 repair yes`, the dots go, the break stays, and it prints
`All were repaired.` At `above 31` or `above 29`, the rim hides some of the ball, and there's a shorter break where
the ball's left side goes behind it. The line is whole at `above 34`, or with a line and a gap of 0.1, 0.15 or 0.3.

### For the owner to decide

1. **A `dot` that's typed in microns erases the picture.** `press line 0.1 gap 0.1 dot 150 repair yes`, `table` and
   `apple` save a blank engraving, print `All were repaired.` and exit with 0. A line or a gap that doesn't fit on
   the label is refused. Should such a dot be?
2. **A solid that stands on a dish can lose its outline, if the dish is listed first.** This is NOTES.md's rule about
   8 pixels of depth. With `label width 40 height 30 dpi 600`, `press line 0.17 gap 0.17`, `view above 30 base 10`,
   `bowl size 2 stretch 6` and then `goblet size 18 lift 0.4`, the outline of the goblet's foot is open at both sides,
   and its front half is drawn on the dish. With the goblet listed first, it's whole.
3. **A slim bottle's top can float.** Its neck isn't widened as a stem is. With `label width 30 height 25`,
   `press line 0.3 gap 0.3 dot 0.5 repair yes`, `view base 4` and `bottle size 20 stretch 0.15`, 2.8 mm of the neck is
   missing (rows 176 to 308), and it prints `All were repaired.` Should rule 9 cover a bottle's neck?
4. **A level light puts the whole table in shadow.** With `press line 0.1 gap 0.1`, `table` and `light above 0`, the
   empty table is 76% ink. At `above 0.1`, it's 16%.
5. **A solid that's listed twice darkens its own shadows,** though only the first is drawn. With
   `label width 50 height 45 dpi 600`, `press line 0.1 gap 0.1`, `view base 12` and `table`, a second `bowl size 14`
   adds 4% more ink.

### Tried, with no bug found

- About 45 scenes by eye: stacked and upturned bowls, dishes, vessels on their sides, solids in a goblet or inside
  each other, stretches from 0.1 to 10, and the folds and creases of white solids.
- The share of ink at 16 tones on each of 12 presses. It never fell as the tone rose, passed 88%, or clogged.
- 150 random scenes, each repaired and mirrored. None of their 124 long clogs was mostly filled, no fault was left,
  and a mirrored scene's shading matched to within 9%, in squares of 2 mm.
- The first example with dots of 1, 3 and 10 mm took 12 to 14 s. A repair on one core saved the same files as on four.
- Odd text (number forms, tabs, a lone CR, Latin-1, control characters, two subjects on a line), odd file names, and
  a scene that's read from /dev/stdin while it's also named as a picture.
