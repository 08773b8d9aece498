// Splits a shape into its separate pieces. Pixels that touch at a corner are joined.
import ./bitmap { Bitmap, Pixel, Window }

// A stretch of one row. It stops just before `end`.
data Run { y: Int, start: Int, end: Int }

pub type Piece { runs: List<Run>, pub readonly bounds: Window }

pub fn Piece.pixels(self) -> List<Pixel> {
  @runs.flat_map(run => List.filled_by(run.end - run.start, right => (run.start + right, run.y)))
}

pub fn split(shape: Bitmap) -> List<Piece> {
  var left = copy shape, found = List<Piece>()
  for y in 0..shape.height() {
    var x = 0
    while left.rows[y][x..].find(true) is some(skipped) {
      x += skipped
      found.push(take_piece(edit left, x, y))
    }
  }

  found
}

// Clears the piece that has this pixel, and returns it.
fn take_piece(edit shape: Bitmap, x: Int, y: Int) -> Piece {
  var runs: List<Run> = [take_run(edit shape, x, y)], bounds = Window.of_pixel(x, y), done = 0
  while done < runs.size {
    run = runs[done]
    bounds = bounds.including(run.start, run.y).including(run.end - 1, run.y)
    for row in [run.y - 1, run.y + 1] {
      for column in run.start - 1..run.end + 1 {
        if shape.has(column, row) { runs.push(take_run(edit shape, column, row)) }
      }
    }

    done += 1
  }

  Piece { runs, bounds }
}

fn take_run(edit shape: Bitmap, x: Int, y: Int) -> Run {
  var start = x, end = x + 1
  while shape.has(start - 1, y) { start -= 1 }
  while shape.has(end, y) { end += 1 }
  for column in start..end { shape.set(column, y, false) }
  Run { y, start, end }
}
