import random
import ./bitmap { Pixel }

// A slow model: a pixel is in a speck if its whole piece is less than `dot` wide and high.
fn is_in_speck(ink: Bitmap, dot: Int, start_x: Int, start_y: Int) -> Bool {
  var piece = Set<Pixel>(), waiting: List<Pixel> = [(start_x, start_y)]
  while waiting.pop() is some((x, y)) {
    if not ink.has(x, y) or piece.has((x, y)) { continue }
    piece.add((x, y))
    for at in 0..9 { waiting.push((x - 1 + at % 3, y - 1 + at / 3)) }
  }

  ink.has(start_x, start_y)
    and piece.all(a => piece.all(b => b.0 - a.0 + 1 < dot and b.1 - a.1 + 1 < dot))
}

test "the specks in any picture are those that a slow model finds" (seed: u32) {
  var rng = random.new(Int(seed))
  (percent, dot) = (rng.below(70), rng.below(14))
  noise = List.filled_by(120, _ => rng.below(100) < percent)
  ink = Bitmap.filled_by(12, 10, (x, y) => noise[12 * y + x])
  expect draw(find(ink, dot), ink)
    == Bitmap.filled_by(12, 10, (x, y) => is_in_speck(ink, dot, x, y))
}

test "a speck's width and height are both less than the dot" {
  (width, height) = (each(1..=5), each(1..=5))
  ink = Bitmap.filled_by(6, 6, (x, y) => x < width and y < height)
  expect find(ink, 4).size == if width < 4 and height < 4 { 1 } else { 0 }
}

test "pixels that touch at a corner are one piece" {
  vee = Bitmap.filled_by(5, 3, (x, y) => x == y or x == 4 - y)
  expect find(vee, 5).size == 0 and find(vee, 6).size == 1
}
