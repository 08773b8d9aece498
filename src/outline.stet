// Draws a contour around each body, and stops the lines behind it a little short, as an engraver
// does to lift a form off its background.
import parallel
import ./body { Body }
import ./hatching { Limits, Span, span_per_pixel }

// What's seen at one pixel. It's kept small, since a label has millions.
pub data Spot {
  owner: i32,  // a body's index, or `background`
  piece: u16,
  depth: F32,  // in pixels
  shade: u8,   // 255 is black
  is_ink: Bool,
}

pub const background = -1

// A pixel at which a body ends, or folds over itself.
data Edge { x: Int, y: Int, owner: i32, behind: i32, shade: u8 }

spec fn Edge.is_near(self, x: Int, y: Int, reach: Int) -> Bool {
  (@x - x).abs() <= reach and (@y - y).abs() <= reach
}

// Neighbors whose depths differ by less than this many pixels are touching.
const touching: F32 = 8.0

// Returns whether `spot` carries the contour between itself and its neighbor.
fn is_edge(spot: Spot, neighbor: Spot, bodies: [Body]) -> Bool {
  // Neither the background nor a body that's clearly behind another gets the contour between them.
  claim if spot.owner == background { not result }
  claim if result and neighbor.owner != background and neighbor.owner != spot.owner {
    not (spot.depth - neighbor.depth >= touching)
  }

  if spot.owner == background { return false }
  if neighbor.owner == background { return true }

  is_apart = (spot.depth - neighbor.depth).abs() >= touching
  if spot.owner != neighbor.owner {
    return if is_apart { spot.depth < neighbor.depth } else { spot.owner < neighbor.owner }
  }

  // Depth also leaps where a smooth surface is seen edge on, but there the pieces are neighbors.
  if spot.piece <= neighbor.piece { return false }
  body = bodies[Int(spot.owner)]
  (is_apart and spot.piece - neighbor.piece > 3)
    or body.piece(spot.piece).part != body.piece(neighbor.piece).part
}

spec fn is_within(spots: [List<Spot>], x: Int, y: Int) -> Bool {
  0 <= y < spots.size and 0 <= x < spots[y].size
}

// The pixel at (x, y) carries the contour between itself and the one at (column, row).
spec fn ends_against(
  spots: [List<Spot>],
  bodies: [Body],
  x: Int,
  y: Int,
  column: Int,
  row: Int,
) -> Bool {
  is_within(spots, x, y)
    and is_within(spots, column, row)
    and (column - x).abs() + (row - y).abs() == 1
    and is_edge(spots[y][x], spots[row][column], bodies) returns _
    and is_edge(spots[y][x], spots[row][column], bodies)
}

spec fn is_edge_of(spots: [List<Spot>], bodies: [Body], owner: i32, x: Int, y: Int) -> Bool {
  is_within(spots, x, y)
    and spots[y][x].owner == owner
    and any column: Int, row: Int { ends_against(spots, bodies, x, y, column, row) }
}

// Within two lines' width of this pixel, its own body ends or folds.
pub spec fn is_by_own_edge(
  spots: [List<Spot>],
  bodies: [Body],
  limits: Limits,
  x: Int,
  y: Int,
) -> Bool {
  reach = (2 * limits.line).ceil_div(span_per_pixel)
  is_within(spots, x, y) and any column: Int, row: Int {
    is_edge_of(spots, bodies, spots[y][x].owner, column, row)
      and (column - x).abs() <= reach
      and (row - y).abs() <= reach
  }
}

fn edges_in_row(spots: [List<Spot>], y: Int, bodies: [Body]) -> List<Edge> {
  claim every edge in result { is_edge_of(spots, bodies, edge.owner, edge.x, edge.y) }

  var edges = List<Edge>()
  for x, spot in spots[y] {
    invariant every edge in edges { is_edge_of(spots, bodies, edge.owner, edge.x, edge.y) }

    for (right, down) in [(-1, 0), (1, 0), (0, -1), (0, 1)] {
      invariant every edge in edges { is_edge_of(spots, bodies, edge.owner, edge.x, edge.y) }

      neighbor = spots.get(y + down)?.get(x + right) else continue
      if is_edge(spot, neighbor, bodies) {
        prove ends_against(spots, bodies, x, y, x + right, y + down)
        edges.push(Edge { x, y, owner: spot.owner, behind: neighbor.owner, shade: spot.shade })
      }
    }
  }

  edges
}

fn find_edges(spots: [List<Spot>], bodies: [Body]) -> List<Edge> {
  claim every edge in result { is_edge_of(spots, bodies, edge.owner, edge.x, edge.y) }

  parallel.filled_by(spots.size, y => edges_in_row(spots, y, bodies)).join([])
}

// Inks or clears a round patch, but only where `owner` is what's seen.
fn dab(edit spots: List<List<Spot>>, edge: Edge, radius: F64, owner: i32, is_ink: Bool) {
  claim leaves_others(old spots, spots, owner)
  claim every y in 0..spots.size, x in 0..spots[y].size {
    if spots[y][x].is_ink != (old spots)[y][x].is_ink {
      spots[y][x].is_ink == is_ink
        and radius.ceil().to_int() is some(most)
        and edge.is_near(x, y, most)
    }
  }

  reach = radius.ceil().to_int() else panic("a dab is a few lines wide")
  for y in max(edge.y - reach, 0)..min(edge.y + reach + 1, spots.size) {
    invariant leaves_others(old spots, spots, owner)

    for x in max(edge.x - reach, 0)..min(edge.x + reach + 1, spots[y].size) {
      (right, down) = (F64(x - edge.x), F64(y - edge.y))
      if spots[y][x].owner == owner and right * right + down * down < radius * radius {
        spots[y][x].is_ink = is_ink
      }
    }
  }
}

spec fn leaves_others(before: [List<Spot>], after: [List<Spot>], owner: i32) -> Bool {
  after.size == before.size and every y in 0..before.size {
    after[y].size == before[y].size and every x in 0..before[y].size {
      after[y][x].owner == before[y][x].owner
        and (before[y][x].owner == owner or after[y][x].is_ink == before[y][x].is_ink)
    }
  }
}

fn in_pixels(span: Span) -> F64 { F64(span) / F64(span_per_pixel) }

// A contour swells in shadow. It lies wholly inside its body, so a body's edge gets half of a dab
// and a fold gets all of one.
fn draw_contour(edit spots: List<List<Spot>>, edge: Edge, line: Span) {
  claim leaves_others(old spots, spots, edge.owner)
  claim every y in 0..spots.size, x in 0..spots[y].size {
    spots[y][x].is_ink == (old spots)[y][x].is_ink
      or edge.is_near(x, y, (2 * line).ceil_div(span_per_pixel))
  }

  width = in_pixels(line) * (1.1 + 0.8 * F64(edge.shade) / 255.0)
  dab(
    edit spots,
    edge,
    if edge.behind == edge.owner { width / 2.0 } else { width },
    edge.owner,
    true,
  )
}

// No pixel has changed its owner, and any new ink is by an edge of the body that it's on.
pub spec fn adds_only_own_contours(
  before: [List<Spot>],
  after: [List<Spot>],
  bodies: [Body],
  limits: Limits,
) -> Bool {
  after.size == before.size and every y in 0..before.size {
    after[y].size == before[y].size and every x in 0..before[y].size {
      after[y][x].owner == before[y][x].owner
        and (not after[y][x].is_ink
          or before[y][x].is_ink
          or is_by_own_edge(before, bodies, limits, x, y))
    }
  }
}

pub fn draw(edit spots: List<List<Spot>>, bodies: [Body], limits: Limits) {
  claim adds_only_own_contours(old spots, spots, bodies, limits)

  edges = find_edges(spots, bodies)
  for edge in edges {
    invariant adds_only_own_contours(old spots, spots, bodies, limits)

    draw_contour(edit spots, edge, limits.line)
  }

  for edge in edges {
    invariant adds_only_own_contours(old spots, spots, bodies, limits)

    if edge.behind != edge.owner {
      dab(edit spots, edge, in_pixels(limits.gap) + 1.0, edge.behind, false)
    }
  }
}
