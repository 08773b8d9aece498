import parallel

// A rectangle of pixels that are each set or clear.
pub type Bitmap { pub readonly width: Size, pub readonly rows: List<List<Bool>> }
  claim every row in @rows { row.size == @width }

// Asks about each pixel, on all cores.
pub inline fn Bitmap.filled_by(
  width: Size,
  height: Size,
  decide: pure fn(Int, Int) -> Bool,
) -> Bitmap {
  Bitmap { width, rows: parallel.filled_by(height, y => List.filled_by(width, x => decide(x, y))) }
}

// Returns a crop of a window. `decide` is asked about each pixel by its place in the whole picture.
pub inline fn Bitmap.filled_over(window: Window, decide: pure fn(Int, Int) -> Bool) -> Bitmap {
  Bitmap.filled_by(window.width(), window.height(), (right, down) => {
    (x, y) = window.from_crop(right, down)
    decide(x, y)
  })
}

pub fn Bitmap.blank(width: Size, height: Size) -> Bitmap {
  Bitmap.filled_by(width, height, (_, _) => false)
}

pub fn Bitmap.set(edit self, x: Int, y: Int, value: Bool) {
  claim @width == old @width and @rows.size == (old @rows).size
  claim every column: Int, row: Int {
    @is_set(column, row)
      == if column == x and row == y { value } else { (old self).is_set(column, row) }
  }

  @rows[y][x] = value
}

pub fn Bitmap.set_all(edit self, pixels: [Pixel], value: Bool) {
  claim every x: Int, y: Int {
    @is_set(x, y) == (old self).is_set(x, y) or pixels.has((x, y))
  }

  for (x, y) in pixels { @set(x, y, value) }
}

pub fn Bitmap.height(self) -> Size { @rows.size }

pub fn Bitmap.window(self) -> Window {
  Window { left: 0, top: 0, right: @width, bottom: @height() }
}

// Every pixel outside the rectangle is clear.
pub fn Bitmap.has(self, x: Int, y: Int) -> Bool {
  0 <= y < @rows.size and 0 <= x < @width and @rows[y][x]
}

// The same for claims, whose numbers have no limit.
pub spec fn Bitmap.is_set(self, x: Int, y: Int) -> Bool {
  0 <= y < @rows.size and 0 <= x < @width and @rows[y][x]
}

// Some set pixel is at most `reach` away, both across and down.
pub spec fn Bitmap.is_near(self, x: Int, y: Int, reach: Int) -> Bool {
  any column: Int, row: Int {
    @is_set(column, row) and (column - x).abs() <= reach and (row - y).abs() <= reach
  }
}

// No pixel of the window is set.
pub spec fn Bitmap.is_blank_in(self, window: Window) -> Bool {
  every y in window.top..window.bottom, x in window.left..window.right { not @is_set(x, y) }
}

// This is set wherever `other` is clear, and in a margin all around it.
pub spec fn Bitmap.is_negative_of(self, other: Bitmap, margin: Int) -> Bool {
  @width == other.width + 2 * margin
    and @rows.size == other.rows.size + 2 * margin
    and every y in 0..@rows.size, x in 0..@width {
      @rows[y][x] != other.is_set(x - margin, y - margin)
    }
}

// Returns the pixels at which the two differ.
pub fn Bitmap.difference(self, other: Bitmap) -> Bitmap {
  Bitmap.filled_by(@width, @height(), (x, y) => @has(x, y) != other.has(x, y))
}

pub fn Bitmap.crop(self, window: Window) -> Bitmap {
  Bitmap.filled_over(window, (x, y) => @has(x, y))
}

// Returns the pixels that are set.
pub fn Bitmap.pixels(self) -> List<Pixel> { @pixels_from(@window()) }

// Returns where the set pixels of a crop are, in the picture that it came from.
pub fn Bitmap.pixels_from(self, window: Window) -> List<Pixel> {
  claim every (x, y) in result { @is_set(x - window.left, y - window.top) }

  var pixels = List<Pixel>()
  for y, row in @rows {
    for x, is_set in row {
      if is_set { pixels.push(window.from_crop(x, y)) }
    }
  }

  pixels
}

pub fn Bitmap.is_blank(self) -> Bool {
  claim if result {
    every x: Int, y: Int { not @is_set(x, y) }
  }

  @rows.all(row => not row.has(true))
}

pub fn Bitmap.count(self) -> Int { @rows.sum(row => row.count(pixel => pixel)) }

// A pixel's column and row.
pub type Pixel = (Int, Int)

// The two are at most `reach` apart, both across and down.
pub spec fn is_near(a: Pixel, b: Pixel, reach: Int) -> Bool {
  (a.0 - b.0).abs() <= reach and (a.1 - b.1).abs() <= reach
}

// Each of the pixels is at most `reach` from one of the others.
pub spec fn are_near(pixels: [Pixel], others: [Pixel], reach: Int) -> Bool {
  every pixel in pixels {
    any other in others { is_near(other, pixel, reach) }
  }
}

pub fn neighbors(x: Int, y: Int) -> [Pixel; 4] { [(x - 1, y), (x + 1, y), (x, y - 1), (x, y + 1)] }

// A rectangle that stops just before `right` and `bottom`.
pub data Window { left: Int, top: Int, right: Int, bottom: Int }

pub fn Window.empty() -> Window { Window { left: 0, top: 0, right: 0, bottom: 0 } }

pub fn Window.of_pixel(x: Int, y: Int) -> Window {
  Window { left: x, top: y, right: x + 1, bottom: y + 1 }
}

pub fn Window.including(self, x: Int, y: Int) -> Window {
  Window {
    left: min(@left, x),
    top: min(@top, y),
    right: max(@right, x + 1),
    bottom: max(@bottom, y + 1),
  }
}

// Returns the least window that has all of the pixels, if there are any.
pub fn Window.around(pixels: [Pixel]) -> Window? {
  first = try pixels.first()
  var window = Window.of_pixel(first.0, first.1)
  for (x, y) in pixels { window = window.including(x, y) }
  window
}

pub fn Window.grown(self, margin: Int) -> Window {
  Window {
    left: @left - margin,
    top: @top - margin,
    right: @right + margin,
    bottom: @bottom + margin,
  }
}

pub fn Window.within(self, other: Window) -> Window {
  Window {
    left: max(@left, other.left),
    top: max(@top, other.top),
    right: min(@right, other.right),
    bottom: min(@bottom, other.bottom),
  }
}

pub fn Window.has(self, x: Int, y: Int) -> Bool { @left <= x < @right and @top <= y < @bottom }

// Returns the first pixel outside the window in each direction, from one that's inside it.
pub fn Window.exits(self, x: Int, y: Int) -> [Pixel; 4] {
  [(@left - 1, y), (@right, y), (x, @top - 1), (x, @bottom)]
}

pub fn Window.width(self) -> Size { @right - @left }
pub fn Window.height(self) -> Size { @bottom - @top }

pub fn Window.pixels(self) -> List<Pixel> {
  List.filled_by(@width() * @height(), at => (@left + at % @width(), @top + at / @width()))
}

// Returns where a pixel is in a crop of this window.
pub fn Window.to_crop(self, x: Int, y: Int) -> Pixel { (x - @left, y - @top) }

// Returns where a pixel of such a crop is in the whole picture.
pub fn Window.from_crop(self, x: Int, y: Int) -> Pixel { (@left + x, @top + y) }

pub fn Window.all_to_crop(self, pixels: [Pixel]) -> List<Pixel> {
  pixels.map(((x, y)) => @to_crop(x, y))
}

pub fn Window.all_from_crop(self, pixels: [Pixel]) -> List<Pixel> {
  pixels.map(((x, y)) => @from_crop(x, y))
}
