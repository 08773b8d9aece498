// Retouches an engraving, so that it's ready for the plate.
import ./bitmap { Bitmap, Pixel }
import ./faults { Faults }
import ./filling
import ./layout { Layout }
import ./pieces
import ./plate { Plate }
import ./rules { Rules }
import ./scene { Sizes }
import ./specks

pub fn repaired(drawn: Bitmap, found: Faults, take layout: Layout, sizes: Sizes) -> Bitmap {
  rules = Rules(found, layout, sizes)
  var plate = Plate(drawn.difference(specks.draw(found.specks, drawn)), rules)
  for clog in pieces.split(plate.clogs) { _ = fill(edit plate, clog.pixels()) }
  plate.ink
}

const most_tries = 4

fn fill(edit plate: Plate, clog: [Pixel]) -> Bool {
  var targets = clog.filter(((x, y)) => plate.clogs.has(x, y))
  for _ in 0..most_tries {
    refusal = plate.retouch(Set.of(filling.propose(plate, targets))) else return true
    :would_clog(pinched) = refusal else break
    targets.extend(pinched)
  }

  false
}
