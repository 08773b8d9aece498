// Tests of whole pictures in which a stalk or a goblet's stem is about as thin as the press's line.
import ./bitmap { Bitmap }
import ./clogs
import ./engraver { engrave }
import ./scene_file

// Takes the pixels that are joined side by side to this one out of `rows`.
fn remove_region(edit rows: List<List<Bool>>, start_x: Int, start_y: Int) {
  var waiting: List<(Int, Int)> = [(start_x, start_y)]
  while waiting.pop() is some((x, y)) {
    if rows.get(y)?.get(x) != true { continue }
    rows[y][x] = false
    waiting.extend([(x - 1, y), (x + 1, y), (x, y - 1), (x, y + 1)])
  }
}

// Counts the separate pieces of ink. Shading that a contour encloses belongs to that contour.
fn count_pieces(ink: Bitmap) -> Int {
  (width, height) = (ink.width + 2, ink.height() + 2)
  var enclosed = List.filled_by(height, y => List.filled_by(width, x => not ink.has(x - 1, y - 1)))
  remove_region(edit enclosed, 0, 0)

  var left =
    List.filled_by(height, y => List.filled_by(width, x => enclosed[y][x] or ink.has(x - 1, y - 1)))
  var count = 0
  for y in 0..height {
    while left[y].find(true) is some(x) {
      remove_region(edit left, x, y)
      count += 1
    }
  }

  count
}

// At 600 dpi, this line is 8 pixels, and is drawn as 9.
const coarse_press = "press line 0.3 gap 0.3\n"

test "a small pear and a slender goblet each print in one piece" {
  solid = each("pear size 8", "goblet size 20 stretch 0.15")
  scene = scene_file.parse("label width 8 height 23 dpi 600\nview base 2\n{coarse_press}{solid}")
  expect count_pieces(engrave(scene)) == 1
}

test "a thin stem or stalk is one unbroken line, at most two drawn lines wide" {
  lines = each(
    "label width 6 height 4 dpi 600\nview base -3\ngoblet size 20 stretch 0.15",
    "label width 6 height 0.8 dpi 600\nview base -11.6\npear size 12 stretch 0.6",
  )
  ink = engrave(scene_file.parse(coarse_press + lines))
  expect count_pieces(ink) == 1 and clogs.find(ink, 8).count() == 0
  for row in ink.rows {
    expect row.split_where(is_ink => not is_ink).filter(run => run.size > 0) is [run]
      and run.size <= 18
  }
}
