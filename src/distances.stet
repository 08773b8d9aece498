// Measures how far each pixel of a picture is from certain others.
import ./bitmap { Pixel, Window }

// These are nearly in the ratio of a pixel's side to its diagonal.
pub const side_step = 5
pub const diagonal_step = 7

// Returns about how far each pixel of a crop is from the nearest target.
pub fn distances_from(targets: [Pixel], window: Window) -> List<List<Int>> {
  (width, height) = (window.width(), window.height())
  var distances = List.filled(height, List.filled(width, side_step * (width + height)))
  for (x, y) in targets { distances[y][x] = 0 }

  // One pass carries distances down the picture, and the other does so with it turned around.
  for _ in 0..2 {
    for y in 0..height {
      for x in 0..width {
        for (column, row, step) in [
          (x - 1, y, side_step),
          (x, y - 1, side_step),
          (x - 1, y - 1, diagonal_step),
          (x + 1, y - 1, diagonal_step),
        ] {
          if row >= 0 and 0 <= column < width {
            distances[y][x] = min(distances[y][x], distances[row][column] + step)
          }
        }
      }
    }

    distances.reverse()
    for edit row in distances { row.reverse() }
  }

  distances
}
