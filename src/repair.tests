const sizes = Sizes { line: 4, gap: 4, dot: 8 }

// The picture is 100 by 60 pixels, and all on one body that has no contour.
fn picture(is_ink: pure fn(Int, Int) -> Bool) -> Bitmap { Bitmap.filled_by(100, 60, is_ink) }

fn one_body() -> Layout {
  Layout { owners: List.filled(60, List.filled(100, i32(0))), contours: Bitmap.blank(100, 60) }
}

fn after_repair(drawn: Bitmap, layout: Layout) -> Bitmap {
  repaired(drawn, faults.find(drawn, sizes), layout, sizes)
}

test "a pinhole or a short crack is filled" {
  length = each(1, 5, 30)
  drawn = picture((x, y) => not (y == 30 and 20 <= x < 20 + length))
  expect after_repair(drawn, one_body()) == picture((_, _) => true)
}

test "a clog between two bodies' contours stays as it is" {
  drawn = picture((x, y) => 20 <= x < 50 and y is 26..=29 | 31..=34)
  owners = List.filled_by(60, y => List.filled(100, i32(y / 30)))
  expect not faults.find(drawn, sizes).tally().is_clean()
  expect after_repair(drawn, Layout { owners, contours: picture((_, y) => y is 29 | 31) }) == drawn
}
