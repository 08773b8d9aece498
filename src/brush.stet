// Finds the parts of a shape that are at least a given width, by painting it with a round brush
// that may never stray outside it.
import parallel
import ./bitmap { Bitmap }

// A brush fills a square, apart from an inset at both ends of each row. Its position is that of the
// square's top left corner.
pub type Brush { pub readonly insets: List<Size> }
  claim every inset in @insets { 2 * inset < @insets.size }

// Returns the pixels of a square whose middles are in its circle.
pub fn Brush.round(diameter: Size) -> Brush {
  claim result.size() == diameter
  claim every down in 0..diameter, right in 0..diameter {
    result.covers(right, down) == is_in_circle(diameter, right, down)
  }

  Brush { insets: List.filled_by(diameter, down => round_inset(diameter, down)) }
}

// Distances from the circle's middle are doubled, to keep them whole.
spec fn is_in_circle(diameter: Int, right: Int, down: Int) -> Bool {
  (run, rise) = (2 * right + 1 - diameter, 2 * down + 1 - diameter)
  run * run + rise * rise <= diameter * diameter
}

fn round_inset(diameter: Size, down: Size) -> Size {
  require down < diameter
  claim 2 * result < diameter
  claim every right in 0..diameter {
    (result <= right < diameter - result) == is_in_circle(diameter, right, down)
  }

  rise = 2 * down + 1 - diameter
  chord = (diameter * diameter - rise * rise).isqrt()
  (diameter - chord) / 2
}

pub fn Brush.size(self) -> Size { @insets.size }

pub spec fn Brush.covers(self, right: Int, down: Int) -> Bool {
  0 <= down < @insets.size and @insets[down] <= right < @insets.size - @insets[down]
}

// With the brush at (x, y), all of it is on the shape.
pub spec fn Brush.fits(self, shape: Bitmap, x: Int, y: Int) -> Bool {
  every down in 0..@insets.size {
    every at in x + @insets[down]..x + @insets.size - @insets[down] { shape.is_set(at, y + down) }
  }
}

// With the brush at (x, y), none of it is on the shape.
pub spec fn Brush.avoids(self, shape: Bitmap, x: Int, y: Int) -> Bool {
  every down in 0..@insets.size {
    every at in x + @insets[down]..x + @insets.size - @insets[down] {
      not shape.is_set(at, y + down)
    }
  }
}

// Returns, for each pixel of a row, where the next one with this value is, or the row's size.
fn next_with(row: [Bool], value: Bool) -> List<u32> {
  claim result.size == row.size
  claim every x in 0..row.size { is_next(row, value, x, result[x]) }

  var found = List.filled(row.size, u32(0)), next = row.size
  for x in reverse 0..row.size {
    invariant found.size == row.size and is_next(row, value, x, next)

    if row[x] == value { next = x }
    found[x] = u32(next)
  }

  found
}

spec fn is_next(row: [Bool], value: Bool, x: Int, next: Int) -> Bool {
  0 <= x <= next <= row.size
    and (next == row.size or row[next] == value)
    and every at in x..next { row[at] != value }
}

// Answers in one step whether a stretch of a row has a pixel with a certain value.
type Finder { shape: read Bitmap, value: Bool, next: List<List<u32>> }
  claim @next.size == @shape.rows.size
  claim every y in 0..@next.size {
    @next[y].size == @shape.width
      and every x in 0..@shape.width { is_next(@shape.rows[y], @value, x, @next[y][x]) }
  }

fn Finder.new(shape: Bitmap, value: Bool) -> Finder {
  Finder { shape, value, next: parallel.map(shape.rows, row => next_with(row, value)) }
}

fn Finder.finds(self, start: Int, end: Int, y: Int) -> Bool {
  require start < end
  claim result == any x in start..end { @shape.is_set(x, y) == @value }

  (first, last) = (max(start, 0), min(end, @shape.width))
  if not (0 <= y < @next.size and first < last) { return not @value }
  if not @value and (start < first or last < end) { return true }
  @next[y][first] < last
}

// Returns the positions at which the whole brush is on the shape.
pub fn Brush.positions_in(self, shape: Bitmap) -> Bitmap {
  claim result.width == shape.width and result.rows.size == shape.rows.size
  claim every y in 0..shape.rows.size, x in 0..shape.width {
    result.rows[y][x] == @fits(shape, x, y)
  }

  holes = Finder(shape, false)
  Bitmap.filled_by(shape.width, shape.height(), (x, y) => @misses(holes, x, y))
}

fn Brush.misses(self, holes: Finder, x: Int, y: Int) -> Bool {
  claim if not holes.value { result == @fits(holes.shape, x, y) }

  for down, inset in @insets {
    if holes.finds(x + inset, x + @size() - inset, y + down) { return false }
  }

  true
}

fn Brush.reaches(self, positions: Finder, x: Int, y: Int) -> Bool {
  claim if positions.value {
    result == any left: Int, top: Int {
      positions.shape.is_set(left, top) and @covers(x - left, y - top)
    }
  }

  for down, inset in @insets {
    if positions.finds(x + 1 - @size() + inset, x + 1 - inset, y - down) { return true }
  }

  false
}

// Returns what's painted by centering the brush on each pixel of the shape.
pub fn Brush.paint_around(self, shape: Bitmap) -> Bitmap {
  claim every x: Int, y: Int {
    if result.is_set(x, y) { shape.is_near(x, y, @size() / 2) }
  }

  (finder, middle) = (Finder(shape, true), @size() / 2)
  Bitmap.filled_by(shape.width, shape.height(), (x, y) => @reaches(finder, x + middle, y + middle))
}

// Returns what's painted by putting the brush at each of these positions.
pub fn Brush.paint_at(self, positions: Bitmap) -> Bitmap {
  claim every x: Int, y: Int {
    if result.is_set(x, y) {
      any left: Int, top: Int { positions.is_set(left, top) and @covers(x - left, y - top) }
    }
  }

  finder = Finder(positions, true)
  Bitmap.filled_by(positions.width, positions.height(), (x, y) => @reaches(finder, x, y))
}

// Returns the pixels that are at most `reach` from the shape, both across and down. It's as quick
// for a long reach as for a short one.
pub fn spread(shape: Bitmap, reach: Size) -> Bitmap {
  claim every x: Int, y: Int {
    if result.is_set(x, y) { shape.is_near(x, y, reach) }
  }

  spread_and_transpose(spread_and_transpose(shape, reach), reach)
}

fn spread_and_transpose(shape: Bitmap, reach: Size) -> Bitmap {
  claim every x: Int, y: Int {
    if result.is_set(y, x) {
      any column in x - reach..x + reach + 1 { shape.is_set(column, y) }
    }
  }

  finder = Finder(shape, true)
  Bitmap.filled_by(shape.height(), shape.width, (y, x) => finder.finds(x - reach, x + reach + 1, y))
}

// The brush can be put somewhere that covers this pixel, with all of it on the shape.
pub spec fn Brush.can_paint(self, shape: Bitmap, x: Int, y: Int) -> Bool {
  any top in 0..shape.rows.size, left in 0..shape.width {
    @fits(shape, left, top) and @covers(x - left, y - top)
  }
}

// Returns all of the shape that the brush can paint without straying outside it.
pub fn Brush.paint_within(self, shape: Bitmap) -> Bitmap {
  claim result.width == shape.width and result.rows.size == shape.rows.size
  claim every y in 0..shape.rows.size, x in 0..shape.width {
    result.rows[y][x] == @can_paint(shape, x, y)
  }

  // Nothing is added, and no part of what's left is thinner than the brush.
  claim every y in 0..shape.rows.size, x in 0..shape.width {
    if result.rows[y][x] { shape.rows[y][x] and @can_paint(result, x, y) }
  }

  positions = @positions_in(shape)
  finder = Finder(positions, true)
  painted = Bitmap.filled_by(
    shape.width,
    shape.height(),
    (x, y) => shape.has(x, y) and @reaches(finder, x, y),
  )

  // Wherever the brush fits, it paints all that it covers.
  prove every top in 0..shape.rows.size, left in 0..shape.width {
    if @fits(shape, left, top) { @fits(painted, left, top) }
  }

  painted
}
