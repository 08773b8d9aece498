# Notes

## Open questions

None so far.

## Rules that must always hold

1. Every pixel of my engraving is pure ink or pure paper.
2. Crosshatching appears only where a single set of lines can't get dark enough without closing its gaps.
3. One object's lines never run across another that stands in front of it.
4. No mark is thinner than the thinnest line that my press can hold.
5. Neighboring lines leave a gap that my press can hold, and where paper is still pinched, the proof marks it.
6. A run never writes over my scene, and the proof never replaces the engraving.
