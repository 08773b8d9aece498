// Splits a shape into its separate pieces. Pixels that touch at a corner are joined.
import ./bitmap { Bitmap, Pixel, Window }

// A stretch of one row. It stops just before `end`.
data Run { y: Int, start: Int, end: Int }

pub type Piece { runs: List<Run>, pub readonly bounds: Window }

pub fn Piece.pixels(self) -> List<Pixel> {
  @runs.flat_map(run => List.filled_by(run.end - run.start, right => (run.start + right, run.y)))
}

// No pixel of the shape is in `part` while one that touches it isn't.
pub spec fn is_separate(part: Bitmap, shape: Bitmap) -> Bool {
  every x: Int, y: Int, column: Int, row: Int {
    if shape.is_set(x, y)
        and shape.is_set(column, row)
        and (column - x).abs() <= 1
        and (row - y).abs() <= 1 {
      part.is_set(x, y) == part.is_set(column, row)
    }
  }
}

// The part has a pixel on each of the window's four sides.
pub spec fn spans(part: Bitmap, window: Window) -> Bool {
  (any y: Int { part.is_set(window.left, y) })
    and (any y: Int { part.is_set(window.right - 1, y) })
    and (any x: Int { part.is_set(x, window.top) })
    and (any x: Int { part.is_set(x, window.bottom - 1) })
}

// Each separate part that has lost a pixel has a piece listed, whose bounds are within its own.
spec fn accounts_for(found: [Piece], shape: Bitmap, left: Bitmap) -> Bool {
  (every x: Int, y: Int {
    if left.is_set(x, y) { shape.is_set(x, y) }
  })
    and every part: Bitmap, x: Int, y: Int {
      if is_separate(part, shape)
          and part.is_set(x, y)
          and shape.is_set(x, y)
          and not left.is_set(x, y) {
        any piece in found { spans(part, piece.bounds) }
      }
    }
}

pub fn split(shape: Bitmap) -> List<Piece> {
  claim every part: Bitmap, x: Int, y: Int {
    if is_separate(part, shape) and part.is_set(x, y) and shape.is_set(x, y) {
      any piece in result { spans(part, piece.bounds) }
    }
  }

  var left = copy shape, found = List<Piece>()
  for y in 0..shape.height() {
    invariant accounts_for(found, shape, left)

    var x = 0
    while left.rows[y][x..].find(true) is some(skipped) {
      invariant accounts_for(found, shape, left)
      invariant every column: Int, row: Int { row >= y or not left.is_set(column, row) }
      invariant every column in 0..x { not left.is_set(column, y) }

      x += skipped
      found.push(take_piece(edit left, x, y))
    }
  }

  found
}

// Nothing has been added, and all that has gone was joined to the pixel at (x, y).
spec fn loses_only_joined(before: Bitmap, after: Bitmap, x: Int, y: Int) -> Bool {
  every column: Int, row: Int {
    after.is_set(column, row) == before.is_set(column, row) or are_joined(before, x, y, column, row)
  }
}

spec fn are_joined(shape: Bitmap, x: Int, y: Int, column: Int, row: Int) -> Bool {
  shape.is_set(column, row) and every part: Bitmap {
    if is_separate(part, shape) { part.is_set(x, y) == part.is_set(column, row) }
  }
}

// Clears the piece that has this pixel, and returns it.
fn take_piece(edit shape: Bitmap, x: Int, y: Int) -> Piece {
  proved require shape.is_set(x, y)
  claim loses_only_joined(old shape, shape, x, y)
  claim every part: Bitmap {
    if is_separate(part, old shape) and part.is_set(x, y) { spans(part, result.bounds) }
  }

  var runs: List<Run> = [take_run(edit shape, x, y)], bounds = Window.of_pixel(x, y), done = 0
  while done < runs.size {
    invariant loses_only_joined(old shape, shape, x, y)
    invariant every taken in runs { taken.is_joined_to(old shape, x, y) }
    invariant every part: Bitmap {
      if is_separate(part, old shape) and part.is_set(x, y) { spans(part, bounds) }
    }

    run = runs[done]
    bounds = bounds.including(run.start, run.y).including(run.end - 1, run.y)
    for row in [run.y - 1, run.y + 1] {
      for column in run.start - 1..run.end + 1 {
        invariant loses_only_joined(old shape, shape, x, y)
        invariant every taken in runs { taken.is_joined_to(old shape, x, y) }

        if not shape.has(column, row) { continue }

        // This pixel touches the nearest one in the run.
        spec nearest = max(run.start, min(column, run.end - 1))
        prove are_joined(old shape, x, y, nearest, run.y)
        prove are_joined(old shape, x, y, column, row)
        prove every part: Bitmap {
          if is_separate(part, old shape) { is_separate(part, shape) }
        }

        runs.push(take_run(edit shape, column, row))
      }
    }

    done += 1
  }

  Piece { runs, bounds }
}

spec fn Run.is_joined_to(self, shape: Bitmap, x: Int, y: Int) -> Bool {
  @start < @end and every column in @start..@end { are_joined(shape, x, y, column, @y) }
}

fn take_run(edit shape: Bitmap, x: Int, y: Int) -> Run {
  proved require shape.is_set(x, y)
  claim loses_only_joined(old shape, shape, x, y) and result.is_joined_to(old shape, x, y)

  var start = x, end = x + 1
  while shape.has(start - 1, y) { start -= 1 }

  while shape.has(end, y) {
    invariant every column in start..end { are_joined(shape, x, y, column, y) }

    end += 1
  }

  for column in start..end { shape.set(column, y, false) }
  Run { y, start, end }
}
