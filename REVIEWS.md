# Reviews

## 2027-01-08, after the panel

### Bug

**A solid that only grazes a stalk cuts it in two.**

    label width 30 height 30 dpi 600
    press line 0.3 gap 0.3
    view base 5
    pear size 14
    ball size 3 x 1.75 y -6 lift 15.7

The pear's stalk should print in one piece with the pear. By rule 9 of NOTES.md, it never comes apart "unless
something in front hides the join". Here the join is in plain view, and the ball hides about three pixels of the
stalk's side. The program leaves out 1 mm of the stalk, so its tip floats above the pear, as a loose piece of 19 by 17
pixels whose box starts at column 345, row 227. With `dot 0.5 repair yes`, the tip still floats, and it prints
`All were repaired.` With the ball at `x 1.8`, the stalk is whole. A goblet's stem parts too, with half of its width
in view: change the last two lines to `goblet size 15` and `ball size 4 x 2 y -6 lift 4.7`.

### For the owner to decide

1. **A mark can hang by a neck that's far thinner than the press's line.** With the label and view above,
   `press line 0.3 gap 0.3 dot 1 repair yes` and just `goblet size 19 tilt 20`, a blob 0.6 mm across hangs by a neck of
   0.08 mm, at column 291, rows 251 and 252. It isn't a speck, since it's joined, and the program prints
   `All were repaired.` Should rule 4 cover necks? Of 275 such scenes, 4 had a piece that hung by under 3 pixels.
2. **A panel can take a contour that lies outside it** (the first question in NOTES.md). With
   `label width 60 height 100`, `press line 0.1 gap 0.1`, `bottle` and `panel left 18.1 top 50 width 20 height 12`,
   4 pixels of the bottle's left contour are outside the panel, and they're dropped without a warning. At `left 18.12`,
   the contour stays. A panel over part of a stalk's width likewise leaves its tip floating.
3. **A small clog is printed as none.** `label width 20 height 20`, `press line 0.1 gap 0.1` and `ball size 2` print
   `Likely clogs cover 0.00 square mm.`, as a clean engraving does, though the proof has 9 red pixels.
4. **A coarse press at a high dpi takes minutes.** examples/still-life.txt at `dpi 2400`, with
   `press line 1 gap 1 dot 2 repair yes`, took 193 s. As it stands, it took 9 s on the same machine.

### Tried, with no bug found

- 700 random scenes, each without a panel, with one, and repaired, against a separate checker of the panel's pixels,
  thin marks, clogs, specks, the proof's red and ink, and the printed words. One had a clog left, and said so.
- 5,000 repairs of one or two solids, some with a panel, for broken outlines, and for parted stalks and stems.
- 150 scenes without a panel gave the same pixels and words as the commit before the ticket, and their SVGs had the
  same shapes as their PPMs.
- 3,000 scenes with settings at the ends of their ranges gave no panic. Badly written panels were refused.
- Files: links, two names for one file, a folder, a device, a pipe, a scene cut short or replaced during a run, two
  runs at once, and a save that runs out of room.
- The largest label (slow/largest.sh), 300 balls, and odd lights and views, the last by eye.
