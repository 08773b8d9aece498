# Still Life in Engraved Lines

Draws fruit, bottles and bowls as black lines that wrap around their forms and swell in shadow, for
printing in one ink. You arrange the solids, set a light, and state the thinnest line and gap that
your press can hold. It saves the engraving, and a proof that marks likely clogs.

    stet build
    tmp/main examples/still-life.txt tmp/label.svg tmp/proof.svg
    tmp/main examples/goblet.txt tmp/goblet.ppm tmp/goblet-proof.ppm

Each file's name chooses SVG or PPM. An SVG has its printed size, and the same shapes as the PPM.
The proof shows the engraving in gray, and each likely clog in red on a yellow patch. The command
prints their area. It exits with 1 for a mistake in the scene, 2 for a wrong argument or a scene
that can't be read, and 3 if a picture can't be saved.

The first example has 29 million pixels, and takes about 5 seconds on four cores and 430 MB. Both
grow with the number of pixels: at 3600 dpi it takes 54 seconds and 3.8 GB.

## Scenes

Each line is a subject and then its settings, in any order, and `#` starts a comment. Only the press
has to be stated. Lengths are in mm on the printed label, and angles are in degrees.

    press line 0.1 gap 0.1
    table
    bottle x -20 y 20 size 70
    apple x 10 tilt 20

| Subject | Setting | Meaning | Default |
|-|-|-|-|
| `press` | `line`, `gap` | the thinnest that the press can hold | |
| | `spacing` | between stripes on a surface that faces you | 2.2 times a drawn line and gap |
| `label` | `width`, `height`, `dpi` | the picture's size | 100, 100, 1200 |
| `view` | `above` | how steeply you look down, from 1 to 90 | 20 |
| | `base` | from the label's bottom edge up to the table's middle | a fifth of the height |
| `light` | `around` | 0 is behind you, -90 on the left and 90 on the right | -55 |
| | `above` | from 0 to 90 | 40 |
| | `softness` | of the shadows' edges, from 0 to 1 | 0.3 |
| `table` | `width`, `depth` | an oval of lines that takes shadows. With no `table`, the ground is bare | the label's width, the table's width |
| | `tone` | from 0 for white to 1 for black | 0.15 |
| `apple`, `pear`, `lemon`, `ball`, `bottle`, `bowl`, `goblet` | `x`, `y` | right of the table's middle, and back from it | 0 |
| | `lift` | from the table to its lowest point, as for fruit in a bowl | 0 |
| | `size` | its height when upright, without a stem | by shape |
| | `stretch` | multiplies its width | 1 |
| | `tilt`, `turn` | leans its top to the right, and then swings that toward you | 0 |
| | `tone`, `gloss` | its own darkness, and its highlight, from 0 to 1 | by shape |
| | `stripes` | `around` its axis, or `along` it | `around` |

## What's proved, and what's tested

Proved, for any run that finishes:

- **Pure ink or paper.** Each pixel in a PPM engraving's rows is pure black or pure white. The SVG,
  and putting the rows in a file, are only tested.
- **Crosshatching.** Given a pixel's tone and its place among the stripes, a second set of lines is
  cut only if the first has swollen until its gaps are as thin as they may be, and is still too light.
  Until then, if there's room for a line, the first set follows the tone to within half a thinnest
  line. The widths that are chosen never make a line or a gap too thin. Finding the tone and the
  place, and drawing lines at those widths, are only tested.
- **What's in front.** Each pixel belongs to the nearest solid that its line of sight meets, and a
  solid's contour inks only its own pixels. Where a line of sight meets a solid is only tested,
  as is the whole rule, that putting a solid behind another adds none of its lines to that one.
- **No thin marks.** Every inked pixel is under a brush as wide as the press's line that lies wholly
  on ink. The brush's roundness, and turning mm into pixels, are only tested.
- **Clogs.** Only paper is found to clog, and the proof is red exactly where a clog was found. That
  the right places are found is only tested.

Reading scenes, lighting, adding and dropping stripes, and never writing over the scene or the
engraving are only tested. Array bounds and arithmetic that aren't proved are checked as it runs.
