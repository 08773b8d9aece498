# Notes

## Rules that must always hold

1. Every pixel of my engraving is pure ink or pure paper.
2. Crosshatching appears only where a single set of lines can't get dark enough without closing its gaps.
3. One object's lines never run across another that stands in front of it.
4. No mark is thinner than the thinnest line that my press can hold.
5. Lines are spaced to leave a gap that my press can hold, and where paper is still pinched, the proof marks it.
6. A run never writes over my scene, and the proof never replaces the engraving.
7. I'm never given an area of clogs at a dpi where none could be found, and I'm told `0.00` only when there's no likely clog.
8. The proof shows every inked pixel of my engraving, as gray or amber, and no other pixel has those colors.
9. A stalk, stem or neck that's in view never comes apart, or away from its solid, with or without a repair, unless something in front hides the join, or the label's edge or the panel crops it. It's in view where it's grazed on one side only, and one drawn line and one more pixel of its width show. Where other solids hide the outline on both sides, at the same height or at different ones, it may be parted, on an apple too. A repair may remove one as a speck.
10. When I'm told that all were repaired, or nothing needed it, my saved engraving has no likely clog and no speck.
11. A repaired engraving has no mark thinner than my press's line, and no object's ink runs across or touches another's. Ink that already touched only at a corner before the repair may stay so.
12. Repair changes nothing away from the clogs and specks, and the proof shows every pixel that it changed, unless a mark for what's left covers it.
13. A repair leaves no new clog or speck, and breaks no contour, stalk, stem or neck, except by removing a speck. It may thin a contour down to my press's line.
14. My saved engraving never has ink in the panel.
15. Having panels changes nothing in the pictures or the report of a scene without one.
16. Fruit behind a bowl's rim never breaks the rim's line, with or without a repair, except that the line may be left out where all that shows of the bowl is thinner than my press's line.
17. Before any repair, a solid is inked only by its own lines, or within two drawn lines of its own edge, fold or crease.
18. Ink that's added to keep a stalk, stem or neck whole runs only along that solid's own outline, where that's in view. It never cuts across the shading, or goes on around another solid.

## Other rules

- The press's line and gap are rounded up to whole pixels, and drawn one pixel wider still, so a low dpi gives coarser lines.
- "A single set of lines" is the set at the spacing that it has at that spot. No stripe is dropped to put off crosshatching.
- A speck is a separate piece of ink whose width and height are both less than `dot`, in whole pixels. Pixels that touch at a corner are joined. A whole tiny solid, or a cropped piece, can be one.
- Clogs and specks are only repaired with `repair yes`, and never if the gap is one pixel. What can't be repaired stays.
- A clog that's more than ten gaps long is opened wherever the rules allow. Others may be filled or opened.
- A clog's length is taken as half of its outline, so a curled one counts in full, and a slanted one for more.
- Opening thins the lines beside a clog if it can. If not, it may remove a stretch of a line that isn't a contour, and any speck that this leaves.
- A repair doesn't shorten a stalk, stem or neck that another solid grazes, even if a clog then has to stay.
- A solid's ink is never added outside that solid, so a notch in its outline can be opened, but not filled.
- A speck stays if removing it would leave a clog that can't be opened, unless a fill then joins it to other ink.
- Apart from specks, a repair changes nothing more than two drawn lines and two drawn gaps from a clog, across or down.
- A panel that's narrower than the press's gap can clog, like any other paper. A repair may open that clog, but never fills the panel. The proof marks it in red, and a fault's yellow patch may reach into any panel.
- A picture is rounded up to whole pixels, so a panel that starts at the label's right or bottom edge can still take the last column or row.
- An apple's or a pear's stalk has its lines along it, whatever `stripes` says. In deep shade it's crosshatched, like any other surface.
- A pinch up to two gaps long that's open at both ends isn't a clog, however narrow it is.
- A likely clog is paper with no room for a circle as wide as the gap, unless it's within one gap of paper that has room. Ink spread isn't modeled.
- A tone too light for half of the thinnest line is bare paper. Shading stops at 88% ink, so no shadow is a blot.
- Each solid has a contour, and the lines behind it stop a gap short. That gap never cuts a surface that passes in front.
- Where that gap would break the line of a rim or a fold that's in front, the line is drawn in again toward its near side. The paper may narrow to one pixel. A rim is in front wherever it's nearer than the fruit's outline.
- Where that gap would part a stalk, stem or neck, or take its tip, it's kept whole by a line of just the press's width, along the outline. The two inks may meet at a corner if there's no other way.
- Where a side of the outline goes behind another solid, or touches one that's in front, nothing is added along that side until it comes a line and a gap clear of all that's in front. So a stalk that's hidden right across stops a gap short, and grazes on opposite sides are each kept whole only if it comes that clear between them.
- Where a graze leaves a sliver that's too thin to print, the line goes on until it's a gap short of that sliver. If that would draw none of the stalk, stem or neck, nothing is added.
- The sides of a stalk or stem count as outline even where they're seen against its own solid. A stalk that's seen wholly against its own fruit isn't joined to the fruit's outline.
- An apple, a pear, a goblet or a bottle is widened to one drawn line wherever it's thinner, even away from its stalk, stem or neck, unless all of it is too small or too thin to print. It casts its shadow, and rests on the table, as widened.
- Anything else that's thinner than the press's line isn't drawn, but the lines behind it still stop short. A thin rim isn't widened, so it can leave a loose crumb.
- Every solid casts a shadow. Wherever one hides the whole light, that's as dark as a ball's, however thin its wall. Its edges are soft.
- A bottle's or a goblet's highlight is a streak along its axis, however it leans.
- The table's lines are 0.8 of `spacing` apart. Stripes within a quarter of the least spacing start to be dropped, so asking for the very least gives about twice that.
- Where two solids are within 8 pixels of each other in depth, the one that's listed first gets the contour, unless the other is in front with a thin stalk, stem or neck, its join, or the line of a rim. Where they coincide, only that one is drawn.
- In the proof, a clog's yellow patch reaches two gaps around it.
- There's no perspective: moving a solid back raises it on the label, and doesn't shrink it.
- Solids may pass through each other, and the label's edge crops them, without a warning.
- A `spacing` with no room for a line and a gap is refused, and so are a line and a gap that don't fit on the label, which is said even if one of them is also more than 10 mm.
- A scene is UTF-8, and its lines end in LF or CR LF. A CR alone doesn't end a line or a comment.
- Lengths run from 0.01 to 10,000 mm, or to 10 for a `line`, `gap` or `dot`, dpi from 10 to 10,000, and stretch from 0.1 to 10.
- An SVG engraving is one black path on a white rectangle. A viewer may smooth its edges on a screen.
- Each picture is saved whole or not at all, the engraving first. If the proof can't be saved, the new engraving stays.
