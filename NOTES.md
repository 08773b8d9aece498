# Notes

README.md says what a drawn line, a narrow part and a mend are.

## Rules that must always hold

1. Every pixel of my engraving is pure ink or pure paper.
2. Crosshatching appears only where a single set of lines can't get dark enough without closing its gaps.
3. One object's lines never run across another that stands in front of it. Before any repair, a solid is inked only by its own lines, or within two drawn lines of its own edge, fold or crease. After one, no object's ink runs across or touches another's, though ink that already touched only at a corner may stay so.
4. No mark is thinner than the thinnest line that my press can hold, with or without a repair.
5. Lines are spaced to leave a gap that my press can hold, and where paper is still pinched, the proof marks it.
6. A run never writes over my scene, and the proof never replaces the engraving.
7. I'm never falsely told that my engraving is clean. I'm given no area of clogs at a dpi where none could be found, and `0.00` only when there's no likely clog. When I'm told that all were repaired, or nothing needed it, my saved engraving has no likely clog and no speck.
8. The proof shows every inked pixel of my engraving, as gray or amber, and no other pixel has those colors. It shows every pixel that a repair changed, unless a mark for what's left covers it.
9. A narrow part that's in view never comes apart, or away from its solid, with or without a repair, unless something in front hides the join, or the label's edge or the panel crops it. A repair may remove one as a speck, but doesn't shorten one that's grazed, even if a clog then has to stay.
   - It's in view where it's grazed on one side only, and one drawn line and one more pixel of its width show. Where other solids hide the outline on both sides, at the same height or at different ones, it may be parted, on an apple too.
   - Where the gap around another solid would part it, or take its tip, it's mended by a line of just the press's width. The two inks may meet at a corner if there's no other way.
   - That line runs only along its solid's own outline, where that's in view. It never cuts across the shading, or goes on around another solid. The sides of a stalk or stem count as outline even against its own solid, but a stalk that's seen wholly against its own fruit isn't joined to the fruit's outline.
   - Where a side of the outline goes behind another solid, or touches one that's in front, nothing is added along that side until it comes a line and a gap clear of all that's in front. So a stalk that's hidden right across stops a gap short, and grazes on opposite sides are each mended only if it comes that clear between them.
   - Where a graze leaves a sliver that's too thin to print, the line goes on until it's a gap short of that sliver. If that would draw none of the narrow part, nothing is added.
10. Fruit behind a bowl's rim never breaks the rim's line, with or without a repair, except that the line may be left out where all that shows of the bowl is thinner than my press's line. A rim is in front wherever it's nearer than the fruit's outline. The line of any rim or fold that's in front is mended toward its near side, and the paper there may narrow to one pixel.
11. Apart from specks, a repair changes nothing more than two drawn lines and two drawn gaps from a clog, across or down. It leaves no new clog or speck, and breaks no contour or narrow part, except by removing a speck. It may thin a contour down to my press's line.
12. My saved engraving never has ink in the panel.

## Other rules

- "A single set of lines" is the set at the spacing that it has at that spot. No stripe is dropped to put off crosshatching.
- A speck is measured in whole pixels, and pixels that touch at a corner are joined. A whole tiny solid, or a cropped piece, can be one.
- A clog's length is taken as half of its perimeter, so a curled one counts in full, and a slanted one for more.
- Opening thins the lines beside a clog if it can. If not, it may remove a stretch of a line that isn't a contour, and any speck that this leaves.
- A solid's ink is never added outside that solid, so a notch in its outline can be opened, but not filled.
- A speck stays if removing it would leave a clog that can't be opened, unless a fill then joins it to other ink.
- A panel that's narrower than the press's gap can clog, like any other paper. The proof marks that in red, and a repair may open it. A fault's yellow patch may reach into any panel.
- A picture is rounded up to whole pixels, so a panel that starts at the label's right or bottom edge can still take the last column or row.
- In deep shade a stalk is crosshatched, like any other surface.
- Ink spread isn't modeled in finding clogs.
- A tone too light for half of the thinnest line is bare paper. Shading stops at 88% ink, so no shadow is a blot.
- The gap at which lines stop short of a solid never cuts a surface that passes in front.
- An apple, a pear, a goblet or a bottle is widened to one drawn line wherever it's thinner, even away from its narrow part, unless all of it is too small or too thin to print. It casts its shadow, and rests on the table, as widened.
- Anything else that's thinner than the press's line isn't drawn, but the lines behind it still stop short. A thin rim isn't widened, so it can leave a loose crumb.
- Every solid casts a shadow. Wherever one hides the whole light, that's as dark as a ball's, however thin its wall. Its edges are soft.
- A bottle's or a goblet's highlight is a streak along its axis, however it leans.
- The table's lines are 0.8 of `spacing` apart. Stripes within a quarter of the least spacing start to be dropped, so asking for the very least gives about twice that.
- Where two solids are within 8 pixels of each other in depth, the one that's listed first gets the contour, unless the other is in front with a thin stalk, stem or neck, its join, or the line of a rim. Where they coincide, only that one is drawn.
- There's no perspective: moving a solid back raises it on the label, and doesn't shrink it.
- Solids may pass through each other, and the label's edge crops them, without a warning.
- A `spacing` with no room for a line and a gap is refused, and so are a line and a gap that don't fit on the label, which is said even if one of them is also more than 10 mm.
- A scene is UTF-8, and its lines end in LF or CR LF. A CR alone doesn't end a line or a comment.
- Lengths are at least 0.01 mm, and at most 10,000 unless README.md gives less. The dpi runs from 10 to 10,000, and stretch from 0.1 to 10.
- An SVG engraving is one black path on a white rectangle. A viewer may smooth its edges on a screen.
- If the proof can't be saved, the new engraving stays.
