// A block of ink with a closed slot in it, of this width and 20 pixels long.
fn block_with_slot(width: Int) -> Bitmap {
  Bitmap.filled_by(40, 40, (x, y) => not (10 <= x < 10 + width and 10 <= y < 30))
}

test "a gap is marked if it's thinner than the press can hold, and otherwise isn't" {
  (gap, width) = (each(1..=8), each(1..=9))
  expect find(block_with_slot(width), gap).count() == if width < gap { 20 * width } else { 0 }
}

test "a wedge is marked at its tip" {
  marked = find(Bitmap.filled_by(200, 40, (x, y) => not (10 <= y <= 10 + x / 10 and x > 0)), 6)
  expect marked.has(2, 10) and marked.has(35, 12)
  expect Bitmap.filled_by(150, 40, (x, y) => marked.has(x + 50, y)).count() == 0
}

test "a thin gap isn't let off by open paper beyond a thin line" {
  ink = Bitmap.filled_by(40, 60, (x, _) => x == 19 or x == 21)
  expect find(ink, 6).has(20, 30)
}

test "paper at the picture's edge is open" {
  expect find(Bitmap.filled_by(20, 20, (x, y) => x > 0 and y < 19), 5).count() == 0
}

test "a pinch that's open at both ends is only a clog if it's more than two gaps long" {
  (gap, length) = (each(2..=6), each(1..=20))
  ink = Bitmap.filled_by(41, 60, (x, y) => x != 20 and 20 <= y < 20 + length)
  marked = find(ink, gap).count()
  if length <= 2 * gap { expect marked == 0 }
  if length > 2 * gap + 2 { expect marked > 0 }
}
