fn drawing(shape: Bitmap) -> Text {
  shape.rows.map(row => row.map(pixel => if pixel { "#" } else { "." }).join("")).join(" ")
}

fn parse_drawing(text: Str) -> Bitmap {
  rows = text.words().list()
  Bitmap.filled_by(rows[0].size, rows.size, (x, y) => rows[y][x] == '#')
}

test "a brush is round" {
  expect Brush.round(1).insets == [0]
  expect Brush.round(4).insets == [1, 0, 0, 1]
  expect Brush.round(8).insets == [2, 1, 0, 0, 0, 0, 1, 2]
}

test "hairs, specks and slivers at the border go, and the rest stays" {
  shape = parse_drawing("###...# ######. ###.... .....## #....##")
  expect drawing(Brush.round(2).paint_within(shape)) == "###.... ###.... ###.... .....## .....##"
}

test "a line that's one pixel wider than the brush stays whole at any slant" {
  (diameter, angle) = (each(1..=9), (7.5 * F64(each(0..24))).to_radians())
  distance = List.filled_by(60, y => {
    List.filled_by(60, x => ((F64(x) - 30.2) * angle.cos() + (F64(y) - 29.9) * angle.sin()).abs())
  })

  line = Bitmap.filled_by(60, 60, (x, y) => 2.0 * distance[y][x] < F64(diameter + 1))
  kept = Brush.round(diameter).paint_within(line)
  for y in 12..48 {
    for x in 12..48 {
      if distance[y][x] <= 0.5 { expect kept.has(x, y) }
    }
  }
}

test "painting around a pixel makes a disc" {
  dot = parse_drawing("...... ...... ..#... ...... ......")
  expect drawing(Brush.round(5).paint_around(dot)) == ".###.. #####. #####. #####. .###.."
}
