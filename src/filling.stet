// Proposes to fill a clog with ink.
import ./bitmap { Pixel }
import ./brush { Brush }
import ./dabs
import ./plate { Plate }

// Returns the paper to ink. It's painted with the press's line, so that no part of it is thin.
pub fn propose(plate: Plate, clog: [Pixel]) -> List<Pixel> {
  painted = dabs.cover(Brush.round(plate.rules.sizes.line), clog, (x, y) => {
    if plate.ink.has(x, y) { return 0 }
    if not plate.rules.may_ink(plate.ink, x, y) { return none }
    if plate.clogs.has(x, y) { 0 } else { 1 }
  })

  painted.filter(((x, y)) => not plate.ink.has(x, y))
}
