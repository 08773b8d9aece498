import ./brush { Brush }

const press = Sizes { line: 4, gap: 4, dot: 8 }

// The picture is 100 by 60 pixels, and all on one body that has no contour.
fn picture(is_ink: pure fn(Int, Int) -> Bool) -> Bitmap { Bitmap.filled_by(100, 60, is_ink) }

// Like any engraving, this is trimmed to have no thin marks.
fn engraving(is_ink: pure fn(Int, Int) -> Bool) -> Bitmap {
  Brush.round(press.line).paint_within(picture(is_ink))
}

fn one_body() -> Layout {
  Layout { owners: List.filled(60, List.filled(100, i32(0))), contours: Bitmap.blank(100, 60) }
}

fn after_repair(drawn: Bitmap, layout: Layout) -> Bitmap {
  repaired(drawn, faults.find(drawn, press), layout, press)
}

test "a pinhole or a short crack is filled" {
  length = each(1, 5, 30)
  drawn = engraving((x, y) => not (y == 30 and 20 <= x < 20 + length))
  expect after_repair(drawn, one_body()) == engraving((_, _) => true)
}

test "a clog between two bodies' thin contours stays as it is" {
  drawn = engraving((x, y) => 20 <= x < 50 and y is 26..=29 | 31..=34)
  owners = List.filled_by(60, y => List.filled(100, i32(y / 30)))
  expect not faults.find(drawn, press).is_clean()
  expect after_repair(drawn, Layout { owners, contours: picture((_, y) => y is 29 | 31) }) == drawn
}

fn column_of(ink: Bitmap, x: Int) -> Text {
  ink.rows[20..40].map(row => if row[x] { "#" } else { "." }).join("")
}

test "a crack that's more than ten gaps long is opened, at any slant" {
  rise = each(0..=8)
  crack = picture((x, y) => 20 <= x < 61 and y == 10 + (x - 20) * rise / 8)
  ink = after_repair(engraving((x, y) => not crack.has(x, y)), one_body())
  expect crack.pixels().all(((x, y)) => not ink.has(x, y))
  expect faults.find(ink, press).is_clean()
}

test "a crack that curls is as long as its whole course" {
  crack = picture((x, y) => (F64(x - 50).hypot(F64(y - 30)) - 8.0).abs() < 0.5)
  ink = after_repair(engraving((x, y) => not crack.has(x, y)), one_body())
  expect crack.pixels().all(((x, y)) => not ink.has(x, y))
}

test "a long clog takes its ink from the line that can spare it" {
  drawn = engraving((_, y) => y is 22..=25 | 27..=36)
  expect column_of(after_repair(drawn, one_body()), each(10, 50, 90)) == "..####....#######..."
}

test "if neither can, the line that isn't a contour goes, and leaves no speck" {
  drawn = engraving((_, y) => y is 22..=25 | 27..=30)
  (contour, column) = each((22, "..####.............."), (30, ".......####........."))
  ink = after_repair(drawn, Layout { ..one_body(), contours: picture((_, y) => y == contour) })
  expect column_of(ink, 50) == column and faults.find(ink, press).is_clean()
}

test "a long clog between two thin contours of one body is filled" {
  drawn = engraving((_, y) => y is 22..=25 | 27..=30)
  ink = after_repair(drawn, Layout { ..one_body(), contours: picture((_, y) => y is 22 | 30) })
  expect column_of(ink, 50) == "..#########........." and faults.find(ink, press).is_clean()
}

test "a clog between two bodies is opened by shaving their contours, if they're thick enough" {
  drawn = engraving((_, y) => y is 25..=29 | 31..=36)
  owners = List.filled_by(60, y => List.filled(100, i32(y / 30)))
  ink = after_repair(drawn, Layout { owners, contours: picture((_, y) => y is 29 | 31) })
  expect column_of(ink, 50) == ".....####....####..." and faults.find(ink, press).is_clean()
}

test "removing a speck from a tight spot leaves no new clog" {
  fine = Sizes { line: 1, gap: 5, dot: 2 }
  drawn = picture((x, y) => max((x - 50).abs(), (y - 30).abs()) != 1)
  ink = repaired(drawn, faults.find(drawn, fine), one_body(), fine)
  expect not ink.has(50, 30) and faults.find(ink, fine).is_clean()

  // Here it's inside another body's thin contour, so nothing can be done.
  ringed = picture((x, y) => max((x - 50).abs(), (y - 30).abs()) is 0 | 2)
  ring = picture((x, y) => max((x - 50).abs(), (y - 30).abs()) == 2)
  layout = Layout {
    owners: ring.rows.map(row => row.map(pixel => i32(if pixel { 1 } else { 0 }))),
    contours: ring,
  }

  expect repaired(ringed, faults.find(ringed, fine), layout, fine) == ringed
}

test "a clog in the panel is opened, though it would otherwise be filled" {
  panel = Window { left: 20, top: 30, right: 20 + each(1, 5, 30), bottom: 31 }
  ink = after_repair(engraving((x, y) => not panel.has(x, y)), Layout { ..one_body(), panel })
  expect ink.crop(panel).is_blank() and faults.find(ink, press).is_clean()
}

test "a clog in the panel stays if it can't be opened" {
  drawn = engraving((_, y) => y is 22..=25 | 27..=30)
  (contours, panel) =
    (picture((_, y) => y is 22 | 30), Window { left: 0, top: 26, right: 100, bottom: 27 })
  expect after_repair(drawn, Layout { ..one_body(), contours, panel }) == drawn
}
