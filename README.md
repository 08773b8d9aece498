# Still Life in Engraved Lines

Draws fruit, bottles and bowls as black lines that wrap around their forms and swell in shadow, for
printing in one ink. You arrange the solids, set a light, and state the thinnest line and gap that
your press can hold. It saves the engraving, and a proof that marks likely clogs.

    stet build
    tmp/main examples/still-life.txt tmp/label.svg tmp/proof.svg
    tmp/main examples/goblet.txt tmp/goblet.ppm tmp/goblet-proof.ppm

Each file's name chooses SVG or PPM. An SVG has its printed size, and the same shapes as the PPM.
The proof shows the engraving in gray, and each likely clog in red on a patch where the paper is
yellow and the ink is amber. A pinch up to two gaps long that's open at both ends isn't a clog,
however narrow it is. It can also mark loose specks, and repair both (see below).

The command prints the clogs' area. If the press's gap rounds up to just one pixel, none can be
found, so it saves both pictures and prints the least dpi that would do. It exits with 1 for a
mistake in the scene, 2 for a wrong argument or a scene that can't be read, and 3 if a picture can't
be saved.

The first example has 29 million pixels, and takes about 6 seconds on four cores and 430 MB. Both
grow with the number of pixels. A label of more than 500,000,000 is refused as a mistake in the scene,
and one of that many takes about 100 seconds and 7 GB. A coarser press is slower too: with a line and
a gap of 1 mm, it takes two to three times as long.

## Scenes

Each line is a subject and then its settings, in any order, and `#` starts a comment. Only the press
has to be stated. Lengths are in mm on the printed label, and angles are in degrees.

    press line 0.1 gap 0.1
    table
    bottle x -20 y 20 size 70
    apple x 10 tilt 20

| Subject | Setting | Meaning | Default |
|-|-|-|-|
| `press` | `line`, `gap` | the thinnest that the press can hold | |
| | `spacing` | between rings on a solid's surface that faces you. Near the least that's allowed, every other one is dropped | 2.2 times a drawn line and gap |
| | `dot` | the smallest loose mark that the plate holds | none |
| | `repair` | `yes` removes specks and repairs clogs | `no` |
| `label` | `width`, `height`, `dpi` | the picture's size | 100, 100, 1200 |
| `view` | `above` | how steeply you look down, from 1 to 90 | 20 |
| | `base` | from the label's bottom edge up to the table's middle | a fifth of the height |
| `light` | `around` | 0 is behind you, -90 on the left and 90 on the right | -55 |
| | `above` | from 0 to 90 | 40 |
| | `softness` | of the shadows' edges, from 0 to 1 | 0.3 |
| `table` | `width`, `depth` | an oval of lines that takes shadows. With no `table`, the ground is bare | the label's width, the table's width |
| | `tone` | from 0 for white to 1 for black | 0.15 |
| `panel` | `left`, `top` | from the label's left and top edges to a rectangle of bare paper | |
| | `width`, `height` | its size | |
| `apple`, `pear`, `lemon`, `ball`, `bottle`, `bowl`, `goblet` | `x`, `y` | right of the table's middle, and back from it | 0 |
| | `lift` | from the table to its lowest point, as for fruit in a bowl | 0 |
| | `size` | its height when upright, without a stem | by shape |
| | `stretch` | multiplies its width | 1 |
| | `tilt`, `turn` | leans its top to the right, and then swings that toward you | 0 |
| | `tone`, `gloss` | its own darkness, and its highlight, from 0 to 1 | by shape |
| | `stripes` | `around` its axis, or `along` it. A stalk's always run along it | `around` |

A stalk or a goblet's stem that's too thin for the press is widened to one drawn line, which is the
press's line in whole pixels and one more, so that it prints in one piece with its solid. A stalk
that's shorter than the press's line, or a whole solid that's thinner than it, may be left out.

## A panel for lettering

    panel left 20 top 70 width 60 height 12

A scene can have one panel, which needs all four settings. It's bare paper that hides whatever is
behind it, and takes every pixel that it covers, even partly. It may hang over the label's edge, or
miss the label. It has no border, no shadow and no mark in the proof.

Lines run right up to it. Where its edge leaves a sliver or a corner that's thinner than the press's
line, that's trimmed off, even from a contour, a stalk or a stem. The proof, what's printed and any
repair all go by the engraving with its panel, so a stub that it leaves can be a speck.

## Specks and repair

    press line 0.12 gap 0.12 dot 0.5 repair yes

A speck is a separate piece of ink whose width and height are both less than `dot`. In the proof,
it's amber on a patch like a clog's. With a `dot`, a second line is printed, which counts them.

With `repair yes`, the engraving is saved with its specks removed and its clogs repaired. A clog
that's more than ten gaps long is opened, by taking ink from beside it, wherever there's room between
the contours. Others are filled or opened, usually whichever changes less. The rare one that can't
be repaired stays, and the exit code is still 0. The proof shows added ink in amber and removed ink
in blue, under the usual marks for whatever is left.

The area and the count describe the engraving before repair. The last line is the first of these that
applies:

- `Nothing was repaired.` if the gap is one pixel
- `Nothing needed repair.`
- `All were repaired.`
- `Some are left. See the proof.`

Repairing an example takes up to half as long again, and two fifths more memory. The largest label
then needs 10 GB.

## What's proved, and what's tested

Proved, for any run that finishes:

- **Pure ink or paper.** Each pixel in a PPM engraving's rows is pure black or pure white. The SVG,
  and putting the rows in a file, are only tested.
- **Crosshatching.** A surface's main lines come first. A second set is cut only if the first has
  swollen until its gaps are as thin as they may be, and is still too light. Until then, if there's
  room for a line, the first set follows the tone to within half a thinnest line. The widths that are
  chosen never make a line or a gap too thin. The thinnest line and gap are your press's, in whole
  pixels, and one pixel more. Finding a pixel's tone and its place among the stripes, which way the
  main lines run, and drawing lines at the chosen widths, are only tested.
- **What's in front.** Each pixel belongs to the nearest solid that its line of sight meets, to within
  0.00001 mm, or else to the table. Before any repair, an inked pixel is on a line of that
  surface, or within two lines' width, across and down, of that solid's own edge, fold or crease. No
  ink lies side by side with another solid's, or the table's. Placing the solids, where a line of
  sight meets one, finding folds and creases, and that contours are drawn in full and aren't cut by a
  solid behind them, are only tested. Tests of whole pictures have fruit in a bowl, a goblet's stem, a
  stalk, and solids that touch, coincide or pass through each other.
- **No thin marks.** Every inked pixel is under a round brush as wide as the press's line that lies
  wholly on ink. The brush is made of pixels, so on a slant it can be a fraction of one narrower.
- **Clogs.** A pixel is found to clog exactly if it's paper with no room for a circle as wide as the
  press's gap, and is more than a gap's walk over paper from any that has room, or from the label's
  edge. The proof is red exactly there, and gray or amber exactly where the engraving has ink. More
  than two gaps from any clog or speck, across or down, it has only gray, bare paper and a repair's
  changes. That the patches are drawn, the colors' values, and the area or advice that's printed, are
  only tested.
- **A clean verdict.** If the verdict is that all were repaired, or that nothing needed it, the saved
  engraving has no likely clog and no speck. Printing the verdict, counting specks, and that nothing
  else is taken for one, are only tested.
- **What a repair changed.** In the proof, each added pixel is amber, and each removed one is blue,
  unless it's red or yellow within two gaps of a fault that's left. Without `repair yes`, or with a gap
  of one pixel, nothing is changed.
- **A bare panel.** The engraving is drawn with no ink in the panel's pixels, and each repair is checked
  for that before it's saved. Which pixels the panel takes, that the rest is drawn as it would be
  without it, and that a scene with no panel is unchanged, are only tested.
- **Your files.** A run that succeeds saves two pictures: the scene's engraving, and then the proof
  of that engraving for the scene's gap. Nothing else is written. Before each save, the system has
  said that the file isn't the scene's, and before the second, that it isn't the engraving that was
  just saved. That this catches links, and writing each picture in its format, are only tested.
  Saving a file whole or not at all is left to Stet's library.
- **A label's size.** No scene is accepted whose label has more than 500,000,000 pixels. That one of
  just that many is accepted, and the message, are only tested.

Each repaired engraving is checked before it's saved, and the run stops if that fails. The check is
proved to pass only if there's no thin mark, no added ink is in the panel or touches another solid's
or the table's, even at a corner, and every change is on a speck that was found, or within two drawn
lines and two drawn gaps of a clog. That a repair makes no new clog or speck, breaks no contour, stalk
or stem, opens long clogs, and succeeds at all, are only tested.

Turning mm into whole pixels, which several of those rely on, is only tested. So are the rest of
reading scenes, lighting and shadows, that stalks and stems print in one piece, and spacing, adding
and dropping stripes. The proofs about a finished engraving only limit where its ink may be, so that
its lines are there at all is tested too. Array bounds and arithmetic that aren't proved are checked
as it runs.
