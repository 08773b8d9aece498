// Proposes to open a clog, by taking ink from beside it.
import ./bitmap { Bitmap, Pixel, Window, neighbors }
import ./brush { Brush }
import ./dabs
import ./distances { diagonal_step, distances_from }
import ./plate { Plate }
import ./sizes { Sizes }

// What stays where it is, with a whole line's width. The gentlest comes first.
pub table Spare  | far_sides: Bool | contours: Bool {
  everything     | true            | true
  only_contours  | false           | true   // so other lines may go
  only_far_sides | true            | false  // so a contour may be shaved from its outside
}

// Returns the ink to remove. Where there's no room to open the clog, that part of it is left.
pub fn propose(plate: Plate, clog: [Pixel], spare: Spare) -> List<Pixel> {
  Sizes { line, gap, .. } = plate.rules.sizes
  area = Window.around(clog)?.grown(gap + line) else return []
  window = area.grown(line)
  (ink, brush) = (plate.ink.crop(window), Brush.round(line))
  targets = window.all_to_crop(clog)
  distances = distances_from(targets, window)

  // A line that's spared keeps the side that's farthest from the clog.
  anchors = ink.pixels().filter(((x, y)) => {
    (column, row) = window.from_crop(x, y)
    area.has(column, row)
      and distances[y][x] <= diagonal_step * (gap + line)
      and ((spare.contours and plate.contours.has(column, row))
        or (spare.far_sides and faces_away(ink, distances, x, y)))
  })

  var spared = Bitmap.blank(ink.width, ink.height())
  spared.set_all(
    dabs.cover(brush, anchors, (x, y) => if ink.has(x, y) { -distances[y][x] } else { none }),
    true,
  )

  cut = dabs.cover(Brush.round(gap), targets, (x, y) => {
    if spared.has(x, y) { none } else if ink.has(x, y) { 1 } else { 0 }
  })

  cut_and_trim(ink, cut, window, line)
}

// Returns an inked pixel, and whatever would be too thin without it.
pub fn nick(plate: Plate, x: Int, y: Int) -> List<Pixel> {
  line = plate.rules.sizes.line
  area = Window.of_pixel(x, y).grown(line)
  window = area.grown(line)
  cut_and_trim(plate.ink.crop(window), [window.to_crop(x, y)], window, line)
}

// Whatever a cut leaves too thin goes with it. The crop's border only seems thin, so that's left
// out.
fn cut_and_trim(ink: Bitmap, cut: [Pixel], window: Window, line: Size) -> List<Pixel> {
  var rest = copy ink
  rest.set_all(cut, false)
  ink.difference(Brush.round(line).paint_within(rest))
    .pixels_from(window)
    .filter(((x, y)) => window.grown(-line).has(x, y))
}

fn faces_away(ink: Bitmap, distances: [List<Int>], x: Int, y: Int) -> Bool {
  neighbors(x, y).any(((column, row)) => {
    not ink.has(column, row) and distances[row][column] > distances[y][x]
  })
}
