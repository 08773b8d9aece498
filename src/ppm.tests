test "ink is black and paper is white, row by row from the top" {
  var file = List<u8>()
  write(
    Picture.engraving(Bitmap.filled_by(2, 3, (x, y) => x == 1 and y == 0)),
    bytes => file.extend(bytes),
  )
  expect file == concat(["P6\n2 3\n255\n", [255, 255, 255, 0, 0, 0], List.filled(12, u8(255))])
}
