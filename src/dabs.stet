// Chooses where to put a round brush, so that it covers certain pixels and little else.
import parallel
import ./bitmap { Bitmap, Pixel, Window }
import ./brush { Brush }

// Returns what's painted by giving each target the cheapest dab that covers it. A pixel with no
// price mustn't be covered, and a target is skipped if that leaves it no dab.
pub fn cover(brush: Brush, targets: [Pixel], price: fn(Int, Int) -> Int?) -> List<Pixel> {
  claim bitmap.are_near(result, targets, brush.size() - 1)

  window = Window.around(targets)?.grown(brush.size() - 1) else return []
  costs = costs_in(window, brush, price)
  choices = parallel.map(targets, ((x, y)) => cheapest(brush, costs, window.to_crop(x, y)))
  var positions = Bitmap.blank(window.width(), window.height())
  for choice in choices {
    invariant every left: Int, top: Int {
      if positions.is_set(left, top) {
        any (x, y) in targets { brush.covers(x - window.left - left, y - window.top - top) }
      }
    }

    if choice is some((left, top)) { positions.set(left, top, true) }
  }

  brush.paint_at(positions).pixels_from(window)
}

// The sum of some pixels' prices, and how many of them have none.
data Cost { total: Int = 0, barred: Int = 0 }

// Returns a dab's cost at each position where it's wholly within the window.
fn costs_in(window: Window, brush: Brush, price: fn(Int, Int) -> Int?) -> List<List<Cost>> {
  running = List.filled_by(window.height(), y => {
    var row: List<Cost> = [Cost {}], cost = Cost {}
    for x in window.left..window.right {
      if price(x, window.top + y) is some(amount) { cost.total += amount } else { cost.barred += 1 }
      row.push(cost)
    }

    row
  })

  (columns, rows) = (window.width() - brush.size() + 1, window.height() - brush.size() + 1)
  parallel.filled_by(
    rows,
    top => List.filled_by(columns, left => cost_at(running, brush, left, top)),
  )
}

fn cost_at(running: [List<Cost>], brush: Brush, left: Int, top: Int) -> Cost {
  var cost = Cost {}
  for down, inset in brush.insets {
    row = running[top + down]
    (start, end) = (row[left + inset], row[left + brush.size() - inset])
    cost.total += end.total - start.total
    cost.barred += end.barred - start.barred
  }

  cost
}

fn cheapest(brush: Brush, costs: [List<Cost>], target: Pixel) -> Pixel? {
  claim if result is some((left, top)) { brush.covers(target.0 - left, target.1 - top) }

  ((x, y), size) = (target, brush.size())
  var best: Pixel? = none, least = Int.max_value()
  for down, inset in brush.insets {
    for right in inset..size - inset {
      cost = costs[y - down][x - right]
      if cost.barred > 0 { continue }

      // A slight pull toward the target keeps a row of dabs from bunching up into beads.
      (run, rise) = (2 * right + 1 - size, 2 * down + 1 - size)
      score = 16 * cost.total + run * run + rise * rise
      if score < least {
        least = score
        best = (x - right, y - down)
      }
    }
  }

  best
}
