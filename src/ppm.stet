// Writes a picture as a binary PPM file, which is a header and then each row.
import ./bitmap { Bitmap }
import ./picture { Picture }

pub fn write<E>(picture: Picture, add: fn([u8]) fails E) {
  add("P6\n{picture.width} {picture.height}\n255\n")
  for y in 0..picture.height { add(row_bytes(picture, y)) }
}

fn row_bytes(picture: Picture, y: Int) -> List<u8> {
  claim result.size == 3 * picture.width
  claim every x in 0..picture.width { holds_pixel(result, picture, x, y) }

  var bytes = List.filled(3 * picture.width, u8(0))
  for x in 0..picture.width {
    color = picture.color_at(x, y)
    bytes[3 * x] = color.red
    bytes[3 * x + 1] = color.green
    bytes[3 * x + 2] = color.blue
  }

  bytes
}

spec fn holds_pixel(bytes: [u8], picture: Picture, x: Size, y: Int) -> Bool {
  require 3 * x + 2 < bytes.size

  color = picture.color_at(x, y)
  bytes[3 * x] == color.red and bytes[3 * x + 1] == color.green and bytes[3 * x + 2] == color.blue
}

// Whatever the ink's shape, each pixel of an engraving is written as pure black or pure white.
pub proof fn engraving_is_pure(ink: Bitmap, x: Size, y: Int) {
  require x < ink.width
  claim every channel in 0..3 {
    row_bytes(Picture.engraving(ink), y)[3 * x + channel] == if ink.has(x, y) { 0 } else { 255 }
  }
}
