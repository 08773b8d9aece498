import ./bitmap { Window }
import ./faults { Faults }
import ./sizes { Sizes }

test "the audit passes a fair repair, and no other" {
  // A second body starts at row 10, and a repair may reach column 14.
  drawn = Bitmap.filled_by(30, 12, (_, y) => y is 2..=5 | 10..=11)
  rules = Rules(
    Faults { clogs: Bitmap.filled_by(30, 12, (x, y) => x == 2 and y == 7), specks: [] },
    layout.Layout {
      owners: List.filled_by(12, y => List.filled(30, i32(y / 10))),
      contours: Bitmap.blank(30, 12),
    },
    Sizes { line: 2, gap: 2, dot: 0 },
  )
  (right, top, bottom, is_fair) = each(
    (15, 6, 9, true),
    (15, 4, 6, true),
    (16, 6, 9, false),   // inks too far away
    (16, 4, 6, false),   // clears too far away
    (15, 6, 10, false),  // joins the bodies
    (15, 3, 6, false),   // leaves a thin line
  )
  flips = Bitmap.filled_by(30, 12, (x, y) => Window { left: 0, top, right, bottom }.has(x, y))
  expect passes(drawn, drawn.difference(flips), rules) == is_fair
}

test "the audit passes no ink that's added in the panel" {
  (top, is_fair) = each((7, true), (6, false))
  rules = Rules(
    Faults { clogs: Bitmap.filled_by(9, 9, (_, y) => y == 6), specks: [] },
    layout.Layout {
      owners: List.filled(9, List.filled(9, i32(0))),
      contours: Bitmap.blank(9, 9),
      panel: Window.of_pixel(4, top),
    },
    Sizes { line: 2, gap: 2, dot: 0 },
  )
  (drawn, ink) = (Bitmap.filled_by(9, 9, (_, y) => y < 6), Bitmap.filled_by(9, 9, (_, y) => y < 7))
  expect passes(drawn, ink, rules) == is_fair
}
