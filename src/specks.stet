// Finds the loose marks that are too small to stay on the plate.
import ./bitmap { Bitmap }
import ./pieces { Piece }

// Returns the separate pieces of ink whose width and height are both less than `dot` pixels.
pub fn find(ink: Bitmap, dot: Size) -> List<Piece> {
  if dot <= 1 { return [] }

  pieces.split(ink).filter(piece => piece.bounds.width() < dot and piece.bounds.height() < dot)
}

// Returns a picture of just the specks, which is as large as the engraving.
pub fn draw(specks: [Piece], ink: Bitmap) -> Bitmap {
  var drawn = Bitmap.blank(ink.width, ink.height())
  for speck in specks {
    for (x, y) in speck.pixels() { drawn.set(x, y, true) }
  }

  drawn
}
