import ./pieces

test "a line can be shaved from either side, but not cut through or pierced" {
  line = Bitmap.filled_by(12, 7, (_, y) => 1 <= y <= 5)
  (first, last, is_shave) = each((1, 4, true), (2, 5, true), (1, 5, false), (2, 4, false))
  cut = Bitmap.filled_by(12, 7, (x, y) => 4 <= x < 8 and first <= y <= last)
  expect can_shave(line, cut.pixels()) == is_shave
}

test "a pixel can be shaved just if it's beside paper, and leaves the ink around it in one piece" {
  for bits in 0..512 {
    ink = Bitmap.filled_by(3, 3, (x, y) => (x, y) == (1, 1) or ((bits >> (3 * y + x)) & 1) == 1)
    rest = Bitmap.filled_by(3, 3, (x, y) => (x, y) != (1, 1) and ink.has(x, y))
    is_beside_paper = bitmap.neighbors(1, 1).any(((x, y)) => not ink.has(x, y))
    expect can_shave(copy ink, [(1, 1)]) == (is_beside_paper and pieces.split(rest).size == 1)
  }
}
