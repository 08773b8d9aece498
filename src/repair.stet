// Retouches an engraving, so that it's ready for the plate.
import ./bitmap { Bitmap }
import ./faults { Faults }
import ./specks

pub fn repaired(drawn: Bitmap, found: Faults) -> Bitmap {
  drawn.difference(specks.draw(found.specks, drawn))
}
