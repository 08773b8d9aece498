// Draws a contour around each body, and stops the lines behind it a little short, as an engraver
// does to lift a form off its background.
import parallel
import ./body { Body }
import ./hatching { Limits, span_per_pixel }

// What's seen at one pixel. It's kept small, since a label has millions.
pub data Spot {
  owner: i32,  // a body's index, or `background`
  piece: u16,
  depth: F32,  // in pixels
  shade: u8,   // 255 is black
  is_ink: Bool,
}

pub const background = -1

// A pixel at which a body ends, or folds over itself.
data Edge { x: Int, y: Int, owner: i32, behind: i32, shade: u8 }

// Neighbors whose depths differ by less than this many pixels are touching.
const touching: F32 = 8.0

// Returns whether `spot` carries the contour between itself and its neighbor.
fn is_edge(spot: Spot, neighbor: Spot, bodies: [Body]) -> Bool {
  if spot.owner == background { return false }
  if neighbor.owner == background { return true }

  is_apart = (spot.depth - neighbor.depth).abs() >= touching
  if spot.owner != neighbor.owner {
    return if is_apart { spot.depth < neighbor.depth } else { spot.owner < neighbor.owner }
  }

  // Depth also leaps where a smooth surface is seen edge on, but there the pieces are neighbors.
  if spot.piece <= neighbor.piece { return false }
  body = bodies[Int(spot.owner)]
  (is_apart and spot.piece - neighbor.piece > 3)
    or body.piece(spot.piece).part != body.piece(neighbor.piece).part
}

fn edges_in_row(spots: [List<Spot>], y: Int, bodies: [Body]) -> List<Edge> {
  var edges = List<Edge>()
  for x, spot in spots[y] {
    for (right, down) in [(-1, 0), (1, 0), (0, -1), (0, 1)] {
      neighbor = spots.get(y + down)?.get(x + right) else continue
      if is_edge(spot, neighbor, bodies) {
        edges.push(Edge { x, y, owner: spot.owner, behind: neighbor.owner, shade: spot.shade })
      }
    }
  }

  edges
}

// Inks or clears a round patch, but only where `owner` is what's seen.
fn dab(edit spots: List<List<Spot>>, edge: Edge, radius: F64, owner: i32, is_ink: Bool) {
  claim leaves_others(old spots, spots, owner)

  reach = radius.ceil().to_int() else panic("a dab is a few lines wide")
  for y in max(edge.y - reach, 0)..min(edge.y + reach + 1, spots.size) {
    invariant leaves_others(old spots, spots, owner)

    for x in max(edge.x - reach, 0)..min(edge.x + reach + 1, spots[y].size) {
      (right, down) = (F64(x - edge.x), F64(y - edge.y))
      if spots[y][x].owner == owner and right * right + down * down < radius * radius {
        spots[y][x].is_ink = is_ink
      }
    }
  }
}

spec fn leaves_others(before: [List<Spot>], after: [List<Spot>], owner: i32) -> Bool {
  after.size == before.size and every y in 0..before.size {
    after[y].size == before[y].size and every x in 0..before[y].size {
      after[y][x].owner == before[y][x].owner
        and (before[y][x].owner == owner or after[y][x].is_ink == before[y][x].is_ink)
    }
  }
}

// A contour swells in shadow. It lies wholly inside its body, so a body's edge gets half of a dab
// and a fold gets all of one.
fn draw_contour(edit spots: List<List<Spot>>, edge: Edge, line: F64) {
  claim leaves_others(old spots, spots, edge.owner)

  width = line * (1.1 + 0.8 * F64(edge.shade) / 255.0)
  dab(
    edit spots,
    edge,
    if edge.behind == edge.owner { width / 2.0 } else { width },
    edge.owner,
    true,
  )
}

pub fn draw(edit spots: List<List<Spot>>, bodies: [Body], limits: Limits) {
  edges = parallel.filled_by(spots.size, y => edges_in_row(spots, y, bodies)).join([])
  (line, gap) = (F64(limits.line) / F64(span_per_pixel), F64(limits.gap) / F64(span_per_pixel))
  for edge in edges { draw_contour(edit spots, edge, line) }
  for edge in edges {
    if edge.behind != edge.owner { dab(edit spots, edge, gap + 1.0, edge.behind, false) }
  }
}
