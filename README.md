# Still Life in Engraved Lines

Draws fruit, bottles and bowls as black lines that wrap around their forms and swell in shadow, for
printing in one ink. You arrange the solids, set a light, and state the thinnest line and gap that
your press can hold. It saves the engraving, and a proof that marks likely clogs.

    stet build
    tmp/main examples/still-life.txt tmp/label.svg tmp/proof.svg
    tmp/main examples/goblet.txt tmp/goblet.ppm tmp/goblet-proof.ppm

Each file's name chooses SVG or PPM. An SVG has its printed size, and the same shapes as the PPM.
The proof shows the engraving in gray, and each likely clog in red on a patch where the paper is
yellow and the ink is amber. A pinch up to two gaps long that's open at both ends isn't a clog,
however narrow it is. It can also mark loose specks, and repair both (see below).

The command prints the clogs' area. That's `0.00` only if there are none, and a smaller one than it
can show is `less than 0.01`. If the press's gap rounds up to just one pixel, none can be found, so
it saves both pictures and prints the least dpi that would do. It exits with 1 for a mistake in the
scene, 2 for a wrong argument or a scene that can't be read, and 3 if a picture can't be saved.

The first example has 29 million pixels, and takes about 6 seconds on four cores and 430 MB. Both
grow with the number of pixels. A label of more than 500,000,000 is refused as a mistake in the scene,
and one of that many takes about 100 seconds and 7 GB. A coarser press is slower too: with a line and
a gap of 1 mm, it takes two to three times as long. A close-up of a stalk, stem or neck that another
solid partly hides can take over twice the memory.

## Scenes

Each line is a subject and then its settings, in any order, and `#` starts a comment. Only the press
has to be stated. Lengths are in mm on the printed label, and angles are in degrees.

    press line 0.1 gap 0.1
    table
    bottle x -20 y 20 size 70
    apple x 10 tilt 20

| Subject | Setting | Meaning | Default |
|-|-|-|-|
| `press` | `line`, `gap` | the thinnest that the press can hold, up to 10 | |
| | `spacing` | between rings on a solid's surface that faces you. Near the least that's allowed, every other one is dropped | 2.2 times a drawn line and gap |
| | `dot` | the smallest loose mark that the plate holds, up to 10 | none |
| | `repair` | `yes` removes specks and repairs clogs | `no` |
| `label` | `width`, `height`, `dpi` | the picture's size | 100, 100, 1200 |
| `view` | `above` | how steeply you look down, from 1 to 90 | 20 |
| | `base` | from the label's bottom edge up to the table's middle | a fifth of the height |
| `light` | `around` | 0 is behind you, -90 on the left and 90 on the right | -55 |
| | `above` | from 0 to 90 | 40 |
| | `softness` | of the shadows' edges, from 0 to 1 | 0.3 |
| `table` | `width`, `depth` | an oval of lines that takes shadows. With no `table`, the ground is bare | the label's width, the table's width |
| | `tone` | from 0 for white to 1 for black | 0.15 |
| `panel` | `left`, `top` | from the label's left and top edges to a rectangle of bare paper | |
| | `width`, `height` | its size | |
| `apple`, `pear`, `lemon`, `ball`, `bottle`, `bowl`, `goblet` | `x`, `y` | right of the table's middle, and back from it | 0 |
| | `lift` | from the table to its lowest point, as for fruit in a bowl | 0 |
| | `size` | its height when upright, without a stalk | by shape |
| | `stretch` | multiplies its width | 1 |
| | `tilt`, `turn` | leans its top to the right, and then swings that toward you | 0 |
| | `tone`, `gloss` | its own darkness, and its highlight, from 0 to 1 | by shape |
| | `stripes` | `around` its axis, or `along` it. A stalk's always run along it | `around` |

A narrow part, which is a stalk, a goblet's stem or a bottle's neck, that's too thin for the press is
widened to one drawn line, which is the press's line in whole pixels and one more, so that it prints in one piece with
its solid. A stalk that's shorter than the press's line, or a whole solid that's thinner than it, may
be left out.

The lines behind a solid stop a gap short of it, with two exceptions. There the paper between the
two solids narrows instead, and can then be a clog like any other.

- A rim's line stays whole wherever the rim is in front. It's only left out where all that shows of
  the bowl or goblet is thinner than the press's line.
- A stalk, stem or neck that's grazed on one side only stays whole wherever one drawn line and one
  more pixel of its width are in view. The ink that's added runs along its solid's own outline, where
  that's in view. Where less shows, it counts as hidden, and may be parted. One that's been widened
  has no pixel to spare, so a solid that touches it may part it.

Where other solids hide the outline on both sides, at the same height or at different ones, the
solid's own lines are enough. They stop a gap short, and it may be parted there. That includes one
solid that hides a stalk, stem or neck right across.

## A panel for lettering

    panel left 20 top 70 width 60 height 12

A scene can have one panel, which needs all four settings. It's bare paper that hides whatever is
behind it, and takes every pixel that it covers, even partly. It may hang over the label's edge, or
miss the label. It has no border, no shadow and no mark in the proof.

Lines run right up to it. Where its edge leaves a sliver or a corner that's thinner than the press's
line, that's trimmed off, even where it parts a contour, a stalk, a stem or a neck. The proof, what's
printed and any repair all go by the engraving with its panel, so a stub that it leaves can be a speck.

## Specks and repair

    press line 0.12 gap 0.12 dot 0.5 repair yes

A speck is a separate piece of ink whose width and height are both less than `dot`. In the proof,
it's amber on a patch like a clog's. With a `dot`, a second line is printed, which counts them.

With `repair yes`, the engraving is saved with its specks removed and its clogs repaired. A clog
that's more than ten gaps long is opened, by taking ink from beside it, wherever there's room between
the contours. Others are filled or opened, usually whichever changes less. The rare one that can't
be repaired stays, and the exit code is still 0. The proof shows added ink in amber and removed ink
in blue, under the usual marks for whatever is left.

The area and the count describe the engraving before repair. The last line is the first of these that
applies:

- `Nothing was repaired.` if the gap is one pixel
- `Nothing needed repair.`
- `All were repaired.`
- `Some are left. See the proof.`

Repairing an example takes up to half as long again, and two fifths more memory. The largest label
then needs 10 GB.

## What's proved, and what's tested

These are proved for any run that finishes. A drawn line or gap is your press's, rounded up to whole
pixels, and one pixel more. Distances from an edge, a clog or a speck are taken across and down.

- **Pure ink or paper.** Each pixel in a PPM engraving's rows is pure black or pure white.
- **Crosshatching.** A second set of lines is cut only where the first has swollen until its gaps
  are down to one drawn gap, and is still too light. Until then, wherever there's room for a line,
  the first set follows the tone to within half a drawn line. No line or gap is given a width less
  than a drawn one. Finding a pixel's tone and its place among the stripes, which way the lines run,
  and drawing them at those widths, are only tested.
- **What's in front.** Each pixel belongs to the nearest solid that's seen there, or else to the
  table. Before any repair, it's inked only by that surface's own lines, or within two drawn lines of
  that solid's own edge, fold or crease. One solid's ink never lies side by side with another's, or
  the table's. For ink that keeps a line whole, that last rule is checked on every pixel, and the run
  stops if the check fails. Placing the solids, working out where each is seen, finding folds and
  creases, that contours are drawn in full, and that a narrow part's added ink follows the outline and not a
  crease, are only tested.
- **No thin marks.** All of the ink could be painted with a round brush as wide as the press's line.
  The brush is made of pixels, so on a slant it can be a fraction of one narrower. This doesn't cover
  the neck where two marks just touch, which can be much thinner than the line.
- **Clogs.** A clog is paper with no room for a circle as wide as the press's gap. Paper is let off if
  it's within one gap, over paper, of a place that has room, or of the label's edge. The proof is red
  exactly on the saved engraving's clogs, and gray or amber exactly on its ink. More than two gaps
  from any clog or speck, it has only gray, bare paper and a repair's changes. That the yellow patches
  are drawn is only tested.
- **A clean result.** `All were repaired.` or `Nothing needed repair.` is chosen only if the saved
  engraving has no likely clog and no speck. Counting specks, and that nothing else is taken for one,
  are only tested.
- **What a repair changed.** In the proof, each added pixel is amber. Each removed one is blue, unless
  the mark for a clog or a speck that's left covers it. Without `repair yes`, or with a gap of one
  pixel, nothing is changed.
- **A bare panel.** Before any repair, the engraving has no ink in the panel's pixels. Which pixels
  those are, that the rest is drawn as it would be without the panel, and that a scene with no panel
  is unchanged, are only tested.
- **Your files.** A run that succeeds saves the scene's engraving, and then the proof of that
  engraving, and nothing else. Before each save, the system has said that the file isn't your scene,
  and before the second, that it isn't the engraving. That this catches links is only tested.
  Saving a file whole or not at all is left to Stet's library.
- **A label's size.** No label of more than 500,000,000 pixels is accepted. That one of just that many
  is accepted is only tested.
- **No microns.** No `line`, `gap` or `dot` of more than 10 mm is accepted. That one of just 10 is
  accepted, and the message's words, are only tested.

Every repair is checked before it's saved, and the run stops if the check fails. The check is proved
to pass only if:

- there's no thin mark, in the sense above
- no added ink is in the panel, or touches another solid's ink or the table's, even at a corner
- every change is on a speck that was found, or within two drawn lines and two drawn gaps of a clog

That a repair succeeds at all, opens long clogs, makes no new clog or speck, and breaks no contour,
rim, stalk, stem or neck, is only tested.

Several of those rules rely on steps that are only tested: reading the scene, turning mm into whole
pixels, writing the SVG and PPM files, the proof's exact colors, and printing the words and numbers.
The proofs limit where ink may be, so that the lines are there at all is only tested too. So are
lighting and shadows, spacing, adding and dropping stripes, and that rims, stalks, stems and necks
print whole. Array bounds and arithmetic that aren't proved are checked as it runs.
