// Finds the paper that's likely to fill with ink on the press.
import ./bitmap { Bitmap }
import ./brush { Brush }

// Returns the paper that has no room for a circle `gap` pixels wide. The corners of open paper
// have none either, but they only get rounded, so paper within `gap` steps of an opening is let
// off.
pub fn find(ink: Bitmap, gap: Size) -> Bitmap {
  claim result.width == ink.width and result.rows.size == ink.rows.size
  claim every y in 0..ink.rows.size, x in 0..ink.width {
    not (result.rows[y][x] and ink.rows[y][x])
  }

  // The paper goes on beyond the picture's edge.
  (width, height) = (ink.width, ink.height())
  open = Brush.round(gap).paint_within(
    Bitmap.filled_by(width + 2 * gap, height + 2 * gap, (x, y) => not ink.has(x - gap, y - gap))
  )

  var pinched =
    Bitmap.filled_by(width, height, (x, y) => not ink.has(x, y) and not open.has(x + gap, y + gap))
  for _ in 0..gap {
    pinched = Bitmap.filled_by(
      width,
      height,
      (x, y) => pinched.has(x, y) and not is_beside_opening(ink, pinched, x, y),
    )
  }

  pinched
}

fn is_beside_opening(ink: Bitmap, pinched: Bitmap, x: Int, y: Int) -> Bool {
  [(x - 1, y), (x + 1, y), (x, y - 1), (x, y + 1)].any(((column, row)) => {
    not ink.has(column, row) and not pinched.has(column, row)
  })
}
