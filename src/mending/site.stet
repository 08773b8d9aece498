// A site is one body's share of a window, in which a line is to be mended.
import ../bitmap { Bitmap, Pixel, Window, neighbors }
import ../contours { Edge, Spot }
import ../distances { distances_from, side_step }
import ../sizes { Sizes }
import ./mending { Mend }

// Its pixels are counted from the window's corner.
internal type Site {
  internal readonly window: Window,
  internal readonly sizes: Sizes,
  internal readonly ink: Bitmap,
  internal readonly other_ink: Bitmap,
  internal readonly free: Bitmap,  // the ink, and wherever more may go
  clearances: List<List<Int>>,     // from the nearest cutter, at `side_step` to a pixel
}

internal fn Site.new(
  spots: [List<Spot>],
  owner: i32,
  window: Window,
  cutters: [Edge],
  sizes: Sizes,
) -> Site {
  own = crop(spots, window, spot => spot.owner == owner)
  ink = crop(spots, window, spot => spot.is_ink and spot.owner == owner)
  other_ink = crop(spots, window, spot => spot.is_ink and spot.owner != owner)
  within = cutters.filter(cutter => window.has(cutter.x, cutter.y))
  clearances = distances_from(within.map(cutter => window.to_crop(cutter.x, cutter.y)), window)

  // What's beside the window's outermost pixels isn't known.
  inner = ink.window().grown(-1)
  free = Bitmap.filled_by(ink.width, ink.height(), (x, y) => {
    ink.has(x, y)
      or (own.has(x, y)
        and inner.has(x, y)
        and clearances[y][x] <= side_step * sizes.mending_reach()
        and not neighbors(x, y).any(((column, row)) => other_ink.has(column, row)))
  })

  Site { window, sizes, ink, other_ink, free, clearances }
}

fn crop(spots: [List<Spot>], window: Window, is_chosen: pure fn(Spot) -> Bool) -> Bitmap {
  Bitmap.filled_over(window, (x, y) => spots.get(y)?.get(x) is some(spot) and is_chosen(spot))
}

// New ink costs 1 where there's room, and more as a cutter crowds it.
internal fn Site.price(self, x: Int, y: Int) -> Int {
  1 + max(side_step * @sizes.crowding_reach() - @clearances[y][x], 0)
}

// Returns whether a margin may have thinned the line at an edge too much to print.
internal fn Site.is_crowded(self, edge: Edge) -> Bool {
  (x, y) = @window.to_crop(edge.x, edge.y)
  @clearances[y][x] < side_step * @sizes.crowding_reach()
}

// Returns a mend of these pixels, in the whole picture.
internal fn Site.mend(self, ink: [Pixel], thread: [Pixel], ends: [Pixel] = []) -> Mend {
  claim every (x, y) in result.ink { ink.has((x - @window.left, y - @window.top)) }

  Mend {
    ink: @window.all_from_crop(ink),
    thread: @window.all_from_crop(thread),
    ends: @window.all_from_crop(ends),
  }
}
