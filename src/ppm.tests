import codec

test "ink is black and paper is white, row by row from the top" {
  var file = List<u8>()
  write(
    Picture.engraving(Bitmap.filled_by(2, 3, (x, y) => x == 1 and y == 0)),
    bytes => file.extend(bytes),
  )
  expect file == concat(["P6\n2 3\n255\n", [255, 255, 255, 0, 0, 0], List.filled(12, u8(255))])
}

fn blank() -> Bitmap { Bitmap.blank(9, 1) }

test "a proof has gray ink, and each clog in red on a yellow patch with amber ink" {
  ink = Bitmap.filled_by(9, 1, (x, _) => x is 0 | 3 | 5 | 7)
  clogs = Bitmap.filled_by(9, 1, (x, _) => x == 4)
  pixels = row_bytes(Picture.proof(ink, clogs, blank(), blank(), 1), 0)
    .chunks(3)
    .map(pixel => codec.hex(pixel))
  expect pixels.join(" ") == "828282 ffffff ffe046 966400 dc0000 966400 ffe046 828282 ffffff"
}

test "a speck is amber, on a patch like a clog's" {
  ink = Bitmap.filled_by(9, 1, (x, _) => x is 0 | 4 | 6 | 7)
  speck = Bitmap.filled_by(9, 1, (x, _) => x == 4)
  picture = Picture.proof(ink, blank(), speck, blank(), 1)
  pixels = row_bytes(picture, 0).chunks(3).map(pixel => codec.hex(pixel))
  expect pixels.join(" ") == "828282 ffffff ffe046 ffe046 966400 ffe046 966400 828282 ffffff"
}

test "added ink is amber and removed ink is blue, under the marks for what's left" {
  ink = Bitmap.filled_by(9, 1, (x, _) => x is 0 | 1 | 7)
  changed = Bitmap.filled_by(9, 1, (x, _) => x is not 0 | 2)
  picture = Picture.proof(ink, Bitmap.filled_by(9, 1, (x, _) => x == 6), blank(), changed, 1)
  pixels = row_bytes(picture, 0).chunks(3).map(pixel => codec.hex(pixel))
  expect pixels.join(" ") == "828282 966400 ffffff 006ee6 ffe046 ffe046 dc0000 966400 ffe046"
}
