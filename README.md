# Still Life in Engraved Lines

This program draws fruit, bottles and bowls as black lines that wrap around their forms and swell in
shadow, for a label that's printed in one ink. You arrange the solids, set a light, and state the
thinnest line and gap that your press can hold. It saves the engraving, and a proof that marks where
the paper is likely to clog with ink.

## A first engraving

A scene is a short text file. This one, examples/apple.txt, puts an apple on a table, on a label
that's 40 mm square.

    label width 40 height 40 dpi 600
    press line 0.1 gap 0.1
    table
    apple size 20

From the project's top folder, build the program. Then give it the scene, a name for the engraving
and a name for the proof.

    stet build
    tmp/main examples/apple.txt tmp/apple.svg tmp/proof.svg

The program saves both pictures, and prints this:

    Likely clogs cover 0.64 square mm.

Open tmp/apple.svg to see the engraving, and tmp/proof.svg to see where those clogs are. Each file's
name chooses its format, which is SVG or PPM. An SVG has its printed size, and the same shapes as the
PPM. For larger scenes, try examples/still-life.txt and examples/goblet.txt.

## Reading the proof

The proof shows the engraving in gray, and each likely clog in red. Each clog lies on a patch that
reaches two gaps around it, where the paper is yellow and the ink is amber.

A clog is paper with no room for a circle as wide as the press's gap. Paper is let off if it's within
one gap, over paper, of a place that has room, or of the label's edge. So a pinch up to two gaps long
that's open at both ends isn't a clog, however narrow it is.

The area that's printed is `0.00` only if there are no clogs, and one that's too small to show is
`less than 0.01`. If the press's gap rounds up to just one pixel, no clog can be found, so the program
saves both pictures and prints the least dpi that would do.

## Scenes

Each line is a subject and then its settings, in any order, and `#` starts a comment. Only the press
has to be stated. Lengths are in mm on the printed label, and angles are in degrees.

| Subject | Setting | Meaning | Default |
|-|-|-|-|
| `press` | `line`, `gap` | the thinnest that the press can hold, up to 10 | |
| | `spacing` | between rings on a solid's surface that faces you. Near the least that's allowed, every other one is dropped | 2.2 times a drawn line and gap |
| | `dot` | the smallest loose mark that the plate holds, up to 10 | none |
| | `repair` | `yes` removes specks and repairs clogs | `no` |
| `label` | `width`, `height`, `dpi` | the picture's size | 100, 100, 1200 |
| `view` | `above` | how steeply you look down, from 1 to 90 | 20 |
| | `base` | from the label's bottom edge up to the table's middle | a fifth of the height |
| `light` | `around` | 0 is behind you, -90 on the left and 90 on the right | -55 |
| | `above` | from 0 to 90 | 40 |
| | `softness` | of the shadows' edges, from 0 to 1 | 0.3 |
| `table` | `width`, `depth` | an oval of lines that takes shadows. With no `table`, the ground is bare | the label's width, the table's width |
| | `tone` | from 0 for white to 1 for black | 0.15 |
| `panel` | `left`, `top` | from the label's left and top edges to a rectangle of bare paper | |
| | `width`, `height` | its size | |
| `apple`, `pear`, `lemon`, `ball`, `bottle`, `bowl`, `goblet` | `x`, `y` | right of the table's middle, and back from it | 0 |
| | `lift` | from the table to its lowest point, as for fruit in a bowl | 0 |
| | `size` | its height when upright, without a stalk | by shape |
| | `stretch` | multiplies its width | 1 |
| | `tilt`, `turn` | leans its top to the right, and then swings that toward you | 0 |
| | `tone`, `gloss` | its own darkness, and its highlight, from 0 to 1 | by shape |
| | `stripes` | `around` its axis, or `along` it. A stalk's always run along it | `around` |

The press's line and gap are each rounded up to whole pixels, and drawn one pixel wider still, so a
low dpi gives coarser lines. This page calls those widths a *drawn line* and a *drawn gap*.

## Outlines and narrow parts

A solid's *outline* is its border as you see it. The line that's drawn along it, or along a fold or a
crease, is a *contour*. A *narrow part* is a fruit's stalk, a goblet's stem or a bottle's neck.

A narrow part that's too thin for the press is widened to one drawn line, so that it prints in one
piece with its solid. A stalk that's shorter than the press's line, or a whole solid that's thinner
than it, may be left out.

The lines behind a solid stop a gap short of it. In two cases a line is *mended*, which means that
ink is added to keep it whole. There the paper between the two solids narrows, and can then be a clog
like any other.

- A rim's line stays whole wherever the rim is in front. It's only left out where all that shows of
  the bowl or goblet is thinner than the press's line.
- A narrow part that's grazed on one side only stays whole wherever one drawn line and one more pixel
  of its width are in view. The ink that's added runs along its solid's own outline, where that's in
  view. Where less shows, it counts as hidden, and may be parted. One that's been widened has no
  pixel to spare, so a solid that touches it may part it.

Where other solids hide the outline on both sides, at the same height or at different ones, the
solid's own lines are enough. They stop a gap short, and it may be parted there. That includes one
solid that hides a narrow part right across.

## A panel for lettering

    panel left 20 top 70 width 60 height 12

A scene can have one panel, which needs all four settings. It's bare paper that hides whatever is
behind it, and takes every pixel that it covers, even partly. It may hang over the label's edge, or
miss the label. It has no border, no shadow and no mark in the proof.

Lines run right up to it. Where its edge leaves a sliver or a corner that's thinner than the press's
line, that's trimmed off, even where it parts a contour or a narrow part. The proof, what's printed
and any repair all go by the engraving with its panel, so a stub that it leaves can be a speck.

## Specks and repair

    press line 0.12 gap 0.12 dot 0.5 repair yes

A speck is a separate piece of ink whose width and height are both less than `dot`. In the proof,
it's amber on a patch like a clog's. With a `dot`, a second line is printed, which counts them.

With `repair yes`, the engraving is saved with its specks removed and its clogs repaired. A clog
that's more than ten gaps long is opened, by taking ink from beside it, wherever there's room between
the contours. Others are filled or opened, usually whichever changes less. The rare one that can't
be repaired stays, and the exit code is still 0. The proof shows added ink in amber and removed ink
in blue, under the usual marks for whatever is left.

The area and the count describe the engraving before repair. The last line is the first of these that
applies:

- `Nothing was repaired.` if the gap is one pixel
- `Nothing needed repair.`
- `All were repaired.`
- `Some are left. See the proof.`

## Exit codes and limits

The program exits with 1 for a mistake in the scene, with 2 for a wrong argument or a scene that can't
be read, and with 3 if a picture can't be saved. A label of more than 500,000,000 pixels is refused as
a mistake in the scene.

Time and memory both grow with the number of pixels. examples/still-life.txt has 29 million, and takes
about 6 seconds on four cores and 430 MB. The largest label takes about 100 seconds and 7 GB. A
coarser press is slower too: with a line and a gap of 1 mm, it takes two to three times as long. A
close-up of a narrow part that another solid partly hides can take over twice the memory.

Repairing one of the larger examples takes up to half as long again, and two fifths more memory. The
largest label then needs 10 GB.

## What's proved

These are proved for any run that finishes. Distances from an edge, a clog or a speck are taken across
and down.

- **Pure ink or paper.** Each pixel in a PPM engraving's rows is pure black or pure white.
- **Crosshatching.** A second set of lines is cut only where the first has swollen until its gaps
  are down to one drawn gap, and is still too light. Until then, wherever there's room for a line,
  the first set follows the tone to within half a drawn line. No line or gap is given a width less
  than a drawn one.
- **What's in front.** Each pixel belongs to the nearest solid that's seen there, or else to the
  table. Before any repair, it's inked only by that surface's own lines, or within two drawn lines of
  that solid's own edge, fold or crease. Before any mend or repair, one solid's ink never lies side by
  side with another's, or the table's.
- **No thin marks.** Before any repair, all of the ink could be painted with a round brush as wide as
  the press's line. The brush is made of pixels, so on a slant it can be a fraction of one narrower.
  This doesn't cover the place where two marks just touch, which can be much thinner than the line.
- **Clogs.** The proof is red exactly on the saved engraving's clogs, and gray or amber exactly on its
  ink. More than two gaps from any clog or speck, it has only gray, bare paper and a repair's changes.
- **A clean result.** `All were repaired.` or `Nothing needed repair.` is chosen only if the saved
  engraving has no likely clog and no speck.
- **What a repair changed.** In the proof, each added pixel is amber. Each removed one is blue, unless
  the mark for a clog or a speck that's left covers it. Without `repair yes`, or with a gap of one
  pixel, nothing is changed.
- **A bare panel.** Before any repair, the engraving has no ink in the panel's pixels.
- **Your files.** A run that succeeds saves the scene's engraving, and then the proof of that
  engraving, and nothing else. Before each save, the system has said that the file isn't your scene,
  and before the second, that it isn't the engraving.
- **Limits.** No label of more than 500,000,000 pixels is accepted, and nor is a `line`, `gap` or `dot`
  of more than 10 mm.

## What's checked on every run

The program checks these rules as it works, and stops without saving if one is broken. Each check is
proved to pass only if its rule holds.

- No ink that a mend adds lies side by side with another solid's, or the table's.
- A repaired engraving has no thin mark, in the sense above.
- No ink that a repair adds is in the panel, or touches another solid's ink or the table's, even at a
  corner.
- Every change that a repair makes is on a speck that was found, or within two drawn lines and two
  drawn gaps of a clog.

Array bounds and arithmetic that aren't proved are also checked as it runs.

## What's only tested

Everything else is only tested, including some steps that the proved rules rely on. The proofs limit
where ink may be, so even that the lines are there at all is only tested.

- **The scene.** Tests cover reading it, turning mm into whole pixels and the words of each message.
  They show that a label of just 500,000,000 pixels is accepted, and so is a size of just 10 mm.
- **Shading.** Tests cover placing the solids, working out where each is seen, and lighting and
  shadows. They cover finding a pixel's tone and its place among the stripes, which way the lines run,
  spacing, adding and dropping stripes, and drawing the lines at the widths that were chosen.
- **Whole lines.** Tests cover finding folds and creases. They check that contours are drawn in full,
  that rims and narrow parts print whole, and that a narrow part's mend follows the outline and not a
  crease.
- **Specks and repair.** Tests cover counting specks, and that nothing else is taken for one. They
  check that a repair succeeds at all, opens long clogs, makes no new clog or speck, and breaks no
  contour, rim or narrow part.
- **The panel.** Tests check which pixels it takes, and that the rest is drawn as it would be without
  it.
- **The output.** Tests cover writing the SVG and PPM files, the proof's exact colors and its yellow
  patches, and printing the words and numbers. They check that a link to your scene or your engraving
  is caught. Saving a file whole or not at all is left to Stet's library.

## Working on the code

Start at src/artwork.stet, which engraves a scene, finds its faults and repairs them. Every length that
comes from the press is in src/sizes.stet, and src/mending/mending.stet explains how lines are kept
whole. NOTES.md has the rules that must always hold.

A module's tests are beside it. Tests of the whole command are in src/command_tests, and tests of whole
pictures are in src/picture_tests. To check a change, run `stet prove --thorough` and then
`stet test --thorough --scripts`.
