// A repair may shave a contour from either side, but never cut it. So a thread runs through each
// one, and moves inward when the ink that it's on is shaved away.
import ./bitmap { Bitmap, Pixel }

// These go around a pixel in order, with a side at each even place.
const ring = [(1, 0), (1, 1), (0, 1), (-1, 1), (-1, 0), (-1, -1), (0, -1), (1, -1)]

// Returns whether this ink can be removed a pixel at a time, without ever parting the ink around it
// or joining the paper on two sides of it.
pub fn can_shave(take ink: Bitmap, take pixels: List<Pixel>) -> Bool {
  while not pixels.is_empty() {
    var waiting = List<Pixel>()
    for (x, y) in pixels {
      if is_on_one_side(ink, x, y) { ink.set(x, y, false) } else { waiting.push((x, y)) }
    }

    if waiting.size == pixels.size { return false }
    pixels = waiting.reversed()
  }

  true
}

// Exactly one stretch of paper lies against this pixel, and it doesn't go all the way around.
fn is_on_one_side(ink: Bitmap, x: Int, y: Int) -> Bool {
  around = ring.map(((right, down)) => ink.has(x + right, y + down))
  [0, 2, 4, 6].count(side => not around[side] and (around[side + 1] or around[(side + 2) % 8])) == 1
}

// Moves the thread onto the ink that borders what has been shaved.
pub fn reroute(edit thread: Bitmap, ink: Bitmap, shaved: [Pixel]) {
  for (x, y) in shaved {
    for (right, down) in ring {
      if ink.has(x + right, y + down) { thread.set(x + right, y + down, true) }
    }
  }
}
