// Helpers for tests that ask what ink encloses or joins, and then tests of those helpers.
import ../bitmap { Bitmap, Pixel, neighbors }
import ../pieces

// Clears the pixels that are joined side by side to this one.
fn remove_region(edit shape: Bitmap, start: Pixel) {
  var waiting: List<Pixel> = [start]
  while waiting.pop() is some((x, y)) {
    if not shape.has(x, y) { continue }
    shape.set(x, y, false)
    waiting.extend(neighbors(x, y))
  }
}

// Returns the ink and all that it encloses.
pub fn filled_in(ink: Bitmap) -> Bitmap {
  // A border of paper lets the outside go all the way around.
  var enclosed = Bitmap.filled_over(ink.window().grown(1), (x, y) => not ink.has(x, y))
  remove_region(edit enclosed, (0, 0))
  Bitmap.filled_by(ink.width, ink.height(), (x, y) => ink.has(x, y) or enclosed.has(x + 1, y + 1))
}

// Counts the separate pieces of ink that have a chosen pixel. Shading that a contour encloses
// belongs to that contour, and pieces that only touch at a corner are separate.
pub fn count_pieces_at(ink: Bitmap, is_chosen: fn(Int, Int) -> Bool) -> Int {
  var left = filled_in(ink), count = 0
  for (x, y) in left.pixels() {
    if left.has(x, y) and is_chosen(x, y) {
      remove_region(edit left, (x, y))
      count += 1
    }
  }

  count
}

pub fn count_pieces(ink: Bitmap) -> Int { count_pieces_at(ink, (_, _) => true) }

// Returns whether a single piece of the ink comes within `reach` of all of these places.
pub fn is_joined(ink: Bitmap, places: [Pixel], reach: Int) -> Bool {
  pieces.split(ink).any(piece => {
    pixels = piece.pixels()
    places.all(((x, y)) => pixels.any(((column, row)) => {
      (column - x).abs() <= reach and (row - y).abs() <= reach
    }))
  })
}

// A square ring that runs along the picture's edge at two sides, with a dot in its middle.
fn dotted_ring() -> Bitmap {
  Bitmap.filled_by(8, 8, (x, y) => max((x - 2).abs(), (y - 2).abs()) is 0 | 2)
}

test "a closed ring is filled in, and one with a break isn't" {
  var ring = dotted_ring()
  expect filled_in(ring) == Bitmap.filled_by(8, 8, (x, y) => x < 5 and y < 5)
  expect count_pieces(ring) == 1

  ring.set(each(0, 4), 2, false)
  expect filled_in(ring) == ring and count_pieces(ring) == 2
}

test "ink that touches at a corner is joined, but is counted as two pieces" {
  var ink = dotted_ring()
  ink.set(5, 5, true)
  expect is_joined(ink, [(0, 0), (5, 5)], 0)
  expect count_pieces(ink) == 2 and count_pieces_at(ink, (x, _) => x == 5) == 1
}

test "places are only joined by a single piece that comes within reach of them all" {
  expect not is_joined(dotted_ring(), [(0, 0), (2, 2)], 1)
  expect is_joined(dotted_ring(), [(0, 0), (2, 2)], 2)
}
