// Writes a picture as an SVG file at its printed size. Each layer is one path that follows the
// pixels' edges exactly, so it holds the same shapes as the PPM.
import ./bitmap { Bitmap }
import ./picture { Color, Picture }

// `pixel_size` is in mm.
pub fn write<E>(picture: Picture, pixel_size: F64, add: fn([u8]) fails E) {
  (width, height) = (picture.width, picture.height)
  add("<svg xmlns='http://www.w3.org/2000/svg' viewBox='0 0 {width} {height}'")
  add(" width='{(F64(width) * pixel_size).to_fixed(4)}mm'")
  add(" height='{(F64(height) * pixel_size).to_fixed(4)}mm'>\n")
  add("<rect width='{width}' height='{height}' fill='{hex(:paper)}'/>\n")
  for layer in picture.layers {
    add("<path fill='{hex(layer.color)}' d='{path_data(layer.shape)}'/>\n")
  }

  add("</svg>\n")
}

fn hex(color: Color) -> Text { "#{color.red.hex(2)}{color.green.hex(2)}{color.blue.hex(2)}" }

// Each border keeps the shape on its right, so a hole runs the other way around and stays open.
fn path_data(shape: Bitmap) -> Text {
  var path = "", is_top_done = List.filled(shape.height(), List.filled(shape.width, false))
  for y in 0..shape.height() {
    for x in 0..shape.width {
      if shape.has(x, y) and not shape.has(x, y - 1) and not is_top_done[y][x] {
        follow_border(shape, x, y, edit is_top_done, edit path)
      }
    }
  }

  path
}

// Walks from corner to corner of the pixels, starting along the top of the one that's given.
fn follow_border(
  shape: Bitmap,
  start_x: Int,
  start_y: Int,
  edit is_top_done: List<List<Bool>>,
  edit path: Text,
) {
  path.add("M{start_x} {start_y}")
  var x = start_x, y = start_y, right = 1, down = 0, length = 0
  loop {
    if right == 1 { is_top_done[y][x] = true }
    x += right
    y += down
    length += right + down

    // These are the two pixels ahead of the corner.
    is_on_right = shape.has(x + (right - down - 1) / 2, y + (down + right - 1) / 2)
    is_on_left = shape.has(x + (right + down - 1) / 2, y + (down - right - 1) / 2)
    if is_on_right and not is_on_left { continue }

    (next_right, next_down) = if is_on_right { (down, -right) } else { (-down, right) }
    if x == start_x and y == start_y and next_right == 1 { break }
    path.add("{if down == 0 { "h" } else { "v" }}{length}")
    right = next_right
    down = next_down
    length = 0
  }

  path.add("z\n")
}
