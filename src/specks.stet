// Finds the loose marks that are too small to stay on the plate.
import ./bitmap { Bitmap }
import ./pieces { Piece }

// This is some of the ink, which touches none of the rest, and is less than a dot wide and high.
pub spec fn is_loose(mark: Bitmap, ink: Bitmap, dot: Int) -> Bool {
  (any x: Int, y: Int { mark.is_set(x, y) and ink.is_set(x, y) })
    and pieces.is_separate(mark, ink)
    and every x: Int, y: Int, column: Int, row: Int {
      if mark.is_set(x, y) and mark.is_set(column, row) {
        column - x + 1 < dot and row - y + 1 < dot
      }
    }
}

// Returns the separate pieces of ink whose width and height are both less than `dot` pixels.
pub fn find(ink: Bitmap, dot: Size) -> List<Piece> {
  claim every mark: Bitmap {
    if is_loose(mark, ink, dot) { not result.is_empty() }
  }

  if dot <= 1 { return [] }

  pieces.split(ink).filter(piece => piece.bounds.width() < dot and piece.bounds.height() < dot)
}

// Returns a picture of just the specks, which is as large as the engraving.
pub fn draw(specks: [Piece], ink: Bitmap) -> Bitmap {
  var drawn = Bitmap.blank(ink.width, ink.height())
  for speck in specks {
    for (x, y) in speck.pixels() { drawn.set(x, y, true) }
  }

  drawn
}
