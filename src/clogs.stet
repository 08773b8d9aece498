// Finds the paper that's likely to fill with ink on the press.
import ./bitmap { Bitmap, neighbors }
import ./brush { Brush }

// The circle can be put somewhere that covers this pixel and no ink.
spec fn has_room(ink: Bitmap, circle: Brush, x: Int, y: Int) -> Bool {
  any top in y - circle.size()..y + 1, left in x - circle.size()..x + 1 {
    circle.covers(x - left, y - top) and circle.avoids(ink, left, top)
  }
}

// At most this many steps over paper lead from this pixel to one with room, or off the picture.
spec fn opens_within(ink: Bitmap, circle: Brush, steps: Int, x: Int, y: Int) -> Bool {
  decreases steps

  if not (0 <= y < ink.rows.size and 0 <= x < ink.width) { return true }
  if ink.is_set(x, y) { return false }
  if steps <= 0 { return has_room(ink, circle, x, y) }
  opens_within(ink, circle, steps - 1, x, y)
    or opens_within(ink, circle, steps - 1, x - 1, y)
    or opens_within(ink, circle, steps - 1, x + 1, y)
    or opens_within(ink, circle, steps - 1, x, y - 1)
    or opens_within(ink, circle, steps - 1, x, y + 1)
}

// `marked` is exactly the paper that doesn't open within this many steps.
spec fn marks_pinched(marked: Bitmap, ink: Bitmap, circle: Brush, steps: Int) -> Bool {
  marked.width == ink.width
    and marked.rows.size == ink.rows.size
    and every y in 0..ink.rows.size, x in 0..ink.width {
      marked.rows[y][x] == (not ink.rows[y][x] and not opens_within(ink, circle, steps, x, y))
    }
}

// Returns the paper that has no room for a circle `gap` pixels wide. The corners of open paper
// have none either, but they only get rounded, so paper within `gap` steps of an opening is let
// off.
pub fn find(ink: Bitmap, gap: Size) -> Bitmap {
  claim marks_pinched(result, ink, Brush.round(gap), gap)
  claim result.width == ink.width and result.rows.size == ink.rows.size
  claim every y in 0..ink.rows.size, x in 0..ink.width {
    not (result.rows[y][x] and ink.rows[y][x])
  }

  circle = Brush.round(gap)
  var pinched = without_room(ink, circle)
  for steps in 0..gap {
    invariant marks_pinched(pinched, ink, circle, steps)

    pinched = Bitmap.filled_by(
      ink.width,
      ink.height(),
      (x, y) => pinched.has(x, y) and not is_beside_opening(ink, pinched, x, y),
    )
  }

  pinched
}

fn without_room(ink: Bitmap, circle: Brush) -> Bitmap {
  claim marks_pinched(result, ink, circle, 0)

  // The paper goes on beyond the picture's edge.
  (width, height, margin) = (ink.width, ink.height(), circle.size())
  paper = Bitmap.filled_by(
    width + 2 * margin,
    height + 2 * margin,
    (x, y) => not ink.has(x - margin, y - margin),
  )
  open = circle.paint_within(paper)
  prove every y in 0..height, x in 0..width {
    circle.can_paint(paper, x + margin, y + margin) == has_room(ink, circle, x, y)
  } by {
    painting_finds_room(ink, paper, circle, x, y)
  }

  Bitmap.filled_by(
    width,
    height,
    (x, y) => not ink.has(x, y) and not open.has(x + margin, y + margin),
  )
}

proof fn painting_finds_room(ink: Bitmap, paper: Bitmap, circle: Brush, x: Int, y: Int) {
  require 0 <= x < ink.width, 0 <= y < ink.rows.size
  require paper.is_negative_of(ink, circle.size())
  claim circle.can_paint(paper, x + circle.size(), y + circle.size()) == has_room(ink, circle, x, y)
}

fn is_beside_opening(ink: Bitmap, pinched: Bitmap, x: Int, y: Int) -> Bool {
  neighbors(x, y).any(((column, row)) => not ink.has(column, row) and not pinched.has(column, row))
}
