// Fills a path by SVG's rule: a pixel is painted if the path winds around it.
fn fill(path: Str, width: Size, height: Size) -> List<List<Bool>> {
  var windings = List.filled(height, List.filled(width, 0))
  for border in path.lines() {
    words = border.replace("M", "").replace("h", " h ").replace("v", " v ").replace("z", "")
    steps = words.words().list()
    var x = number(steps[0]), y = number(steps[1])
    for at in 2..steps.size by 2 {
      if steps[at] == "h" {
        x += number(steps[at + 1])
      } else {
        wind(edit windings, x, y, y + number(steps[at + 1]))
        y += number(steps[at + 1])
      }
    }

    expect x == number(steps[0])
    wind(edit windings, x, y, number(steps[1]))
  }

  windings.map(row => row.map(winding => winding != 0))
}

fn number(word: Str) -> Int { word.to_int() else panic("a path has whole numbers") }

fn wind(edit windings: List<List<Int>>, x: Int, start: Int, end: Int) {
  for y in min(start, end)..max(start, end) {
    for edit winding in windings[y][x..] { winding += (end - start).sign() }
  }
}

test "filling the path gives back exactly the same pixels" (bits: u64) {
  scrambled = each(bits, bits *% 0x9e37_79b9_7f4a_7c15)
  shape = Bitmap.filled_by(8, 8, (x, y) => ((scrambled >> (8 * y + x)) & 1) == 1)
  expect fill(path_data(shape), 8, 8) == shape.rows
}

test "an engraving is one black path at its printed size" {
  var file = List<u8>()
  ring = Bitmap.filled_by(4, 3, (x, y) => x > 0 and (x, y) != (2, 1))
  write(Picture.engraving(ring), 0.5, bytes => file.extend(bytes))
  expect file.utf8_lossy() == """
    <svg xmlns='http://www.w3.org/2000/svg' viewBox='0 0 4 3' width='2.0000mm' height='1.5000mm'>
    <rect width='4' height='3' fill='#ffffff'/>
    <path fill='#000000' d='M1 0h3v3h-3z
    M2 2h1v-1h-1z
    '/>
    </svg>

    """
}

test "painting a proof's paths in order gives each pixel its color" (bits: u64) {
  ink = Bitmap.filled_by(9, 7, (x, y) => ((bits >> (9 * y + x)) & 1) == 1)
  changed = Bitmap.filled_by(9, 7, (x, y) => x == y)
  (clog, speck) = (Bitmap.filled_by(9, 7, (x, y) => x == 2 and y == 1), Bitmap.blank(9, 7))
  picture = Picture.proof(ink, clog, speck, changed, 1)
  var file = List<u8>()
  write(picture, 0.5, bytes => file.extend(bytes))

  var canvas = List.filled(7, List.filled(9, hex(:paper)))
  text = file.utf8_lossy()
  for element in text.split_text("<path ").list()[1..] {
    ["fill=", color, " d=", path, ..] = element.split('\'').list() else panic("it's a path")
    for y, row in fill(path, 9, 7) {
      for x, is_painted in row {
        if is_painted { canvas[y][x] = color }
      }
    }
  }

  expect canvas == List.filled_by(7, y => List.filled_by(9, x => hex(picture.color_at(x, y))))
}
