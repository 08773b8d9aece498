// Draws a contour around each body, and stops the lines behind it a little short, as an engraver
// does to lift a form off its background.
import parallel
import ./bitmap { Pixel }
import ./body { Body }
import ./sizes { Sizes }

// What's seen at one pixel. It's kept small, since a label has millions.
pub data Spot {
  owner: i32,   // a body's index, or `background`
  segment: u8,  // a widened bottle has the most segments, with 252
  depth: F32,   // in pixels
  shade: u8,    // 255 is black
  is_ink: Bool,
  feature: Feature = :plain,
}

// What a pixel is part of, where that changes who gets the contour.
pub type Feature =
  | plain
  | slender_part  // a thin stalk, stem or neck, or its join
  | rim_line      // where a vessel's rim would have a line, if it stood alone

pub const background = -1

// A pixel at which a body ends, or folds over itself.
pub data Edge { x: Int, y: Int, owner: i32, behind: i32, depth: F32, shade: u8 }

pub fn Edge.is_near(self, x: Int, y: Int, reach: Int) -> Bool {
  (@x - x).abs() <= reach and (@y - y).abs() <= reach
}

// Each of the pixels is at most `reach` from one of the edges.
pub spec fn are_along(pixels: [Pixel], edges: [Edge], reach: Int) -> Bool {
  every pixel in pixels {
    any edge in edges { bitmap.is_near((edge.x, edge.y), pixel, reach) }
  }
}

const sides = [(-1, 0), (1, 0), (0, -1), (0, 1)]

// Neighbors whose depths differ by less than this many pixels are touching.
pub const touching: F32 = 8.0

// All of a slender part may be touching what it rests on, and a rim the fruit that leans on it.
// Their margin would wipe out its line, so it only has to be nearer at all.
fn Spot.is_clearly_nearer(self, depth: F32) -> Bool {
  is_delicate = @feature is :slender_part | :rim_line
  @owner != background and (depth - @depth >= touching or (is_delicate and @depth < depth))
}

// Returns whether `spot` carries the contour between itself and its neighbor.
fn is_edge(spot: Spot, neighbor: Spot, bodies: [Body]) -> Bool {
  // Neither the background nor a body that's clearly behind another gets the contour between them.
  claim if spot.owner == background { not result }
  claim if result and neighbor.owner != background and neighbor.owner != spot.owner {
    not (spot.depth - neighbor.depth >= touching) and not neighbor.is_clearly_nearer(spot.depth)
  }

  if spot.owner == background { return false }
  if neighbor.owner == background { return true }

  if spot.owner != neighbor.owner {
    if neighbor.is_clearly_nearer(spot.depth) { return false }
    return spot.is_clearly_nearer(neighbor.depth) or spot.owner < neighbor.owner
  }

  // Depth also leaps where a smooth surface is seen edge on, but there the segments are neighbors.
  if spot.segment <= neighbor.segment { return false }
  body = bodies[Int(spot.owner)]
  ((spot.depth - neighbor.depth).abs() >= touching and spot.segment - neighbor.segment > 3)
    or body.segment(spot.segment).part != body.segment(neighbor.segment).part
}

// However two owners lie in depth, the border between them gets a contour from one side.
proof fn one_is_edge(a: Spot, b: Spot, bodies: [Body]) {
  require a.owner != b.owner
  claim is_edge(a, b, bodies) returns _ and is_edge(b, a, bodies) returns _
  claim is_edge(a, b, bodies) or is_edge(b, a, bodies)
}

spec fn are_neighbors(x: Int, y: Int, column: Int, row: Int) -> Bool {
  (column - x).abs() + (row - y).abs() == 1
}

pub spec fn is_within(spots: [List<Spot>], x: Int, y: Int) -> Bool {
  0 <= y < spots.size and 0 <= x < spots[y].size
}

// The pixel at (x, y) carries the contour between itself and the one at (column, row).
spec fn ends_against(
  spots: [List<Spot>],
  bodies: [Body],
  x: Int,
  y: Int,
  column: Int,
  row: Int,
) -> Bool {
  is_within(spots, x, y)
    and is_within(spots, column, row)
    and are_neighbors(x, y, column, row)
    and is_edge(spots[y][x], spots[row][column], bodies) returns _
    and is_edge(spots[y][x], spots[row][column], bodies)
}

spec fn is_edge_of(spots: [List<Spot>], bodies: [Body], owner: i32, x: Int, y: Int) -> Bool {
  is_within(spots, x, y)
    and spots[y][x].owner == owner
    and any column: Int, row: Int { ends_against(spots, bodies, x, y, column, row) }
}

// Within two drawn lines of this pixel, its own body ends or folds.
pub spec fn is_by_own_edge(
  spots: [List<Spot>],
  bodies: [Body],
  sizes: Sizes,
  x: Int,
  y: Int,
) -> Bool {
  reach = 2 * (sizes.line + 1)
  is_within(spots, x, y) and any column: Int, row: Int {
    is_edge_of(spots, bodies, spots[y][x].owner, column, row)
      and (column - x).abs() <= reach
      and (row - y).abs() <= reach
  }
}

spec fn lists(edges: [Edge], x: Int, y: Int, behind: i32) -> Bool {
  any edge in edges { edge.x == x and edge.y == y and edge.behind == behind }
}

// The edge is a real one, and has its pixel's owner and depth.
spec fn Edge.is_in(self, spots: [List<Spot>], bodies: [Body]) -> Bool {
  is_edge_of(spots, bodies, @owner, @x, @y) and identical(@depth, spots[@y][@x].depth)
}

// Each way in which the pixel at (x, y) is an edge is in the list.
spec fn lists_all_at(edges: [Edge], spots: [List<Spot>], bodies: [Body], x: Int, y: Int) -> Bool {
  every column: Int, row: Int {
    if ends_against(spots, bodies, x, y, column, row) {
      lists(edges, x, y, spots[row][column].owner)
    }
  }
}

fn edges_in_row(spots: [List<Spot>], y: Int, bodies: [Body]) -> List<Edge> {
  require 0 <= y < spots.size
  claim every x in 0..spots[y].size { lists_all_at(result, spots, bodies, x, y) }
  claim every edge in result { edge.is_in(spots, bodies) }

  var edges = List<Edge>()
  for x, spot in spots[y] {
    for side, (right, down) in sides {
      invariant every done in 0..x { lists_all_at(edges, spots, bodies, done, y) }
      invariant every done in 0..side {
        (column, row) = (x + sides[done].0, y + sides[done].1)
        if ends_against(spots, bodies, x, y, column, row) {
          lists(edges, x, y, spots[row][column].owner)
        }
      }

      neighbor = spots.get(y + down)?.get(x + right) else continue
      if is_edge(spot, neighbor, bodies) {
        prove ends_against(spots, bodies, x, y, x + right, y + down)
        Spot { owner, depth, shade, .. } = spot
        edges.push(Edge { x, y, owner, behind: neighbor.owner, depth, shade })
      }
    }
  }

  edges
}

fn find_edges(spots: [List<Spot>], bodies: [Body]) -> List<Edge> {
  claim every y in 0..spots.size, x in 0..spots[y].size {
    lists_all_at(result, spots, bodies, x, y)
  }

  claim every edge in result { edge.is_in(spots, bodies) }

  rows = parallel.filled_by(spots.size, y => edges_in_row(spots, y, bodies))
  join_rows(rows)
}

// Returns the pixels at which a body ends, folds or creases.
pub fn edge_pixels(spots: [List<Spot>], bodies: [Body]) -> List<Pixel> {
  find_edges(spots, bodies).map(edge => (edge.x, edge.y))
}

fn join_rows(rows: [List<Edge>]) -> List<Edge> {
  claim every edge in result {
    any row in rows {
      any own in row { identical(own, edge) }
    }
  }

  claim every row in rows {
    every edge in row {
      any joined in result { identical(joined, edge) }
    }
  }

  rows.join([])
}

// Returns whether a pixel is on a surface that passes in front of the edge, as a bowl's near rim
// passes the fruit in it. One that only slopes toward the viewer has no leap on the way there.
pub fn passes_in_front(spots: [List<Spot>], edge: Edge, x: Int, y: Int) -> Bool {
  claim if result { spots[y][x].is_clearly_nearer(edge.depth) }

  if not spots[y][x].is_clearly_nearer(edge.depth) { return false }

  steps = max((x - edge.x).abs(), (y - edge.y).abs())
  var before = spots[edge.y][edge.x]
  for step in 1..=steps {
    spot = spots[edge.y + (y - edge.y) * step / steps][edge.x + (x - edge.x) * step / steps]
    if before.owner == background or spot.is_clearly_nearer(before.depth) { return true }
    before = spot
  }

  false
}

// Inks or clears a disc, but only where `owner` is what's seen. It clears nothing that
// passes in front of the edge.
fn dab(edit spots: List<List<Spot>>, edge: Edge, radius: F64, owner: i32, is_ink: Bool) {
  claim leaves_others(old spots, spots, owner)
  claim if radius >= 1.001 { is_set_beside(spots, edge, owner, is_ink) }
  claim radius.ceil().to_int() is some(most)
    and sets_only_near(old spots, spots, edge, most, is_ink)

  reach = radius.ceil().to_int() else panic("a dab is a few lines wide")
  for y in max(edge.y - reach, 0)..min(edge.y + reach + 1, spots.size) {
    invariant leaves_others(old spots, spots, owner)
    invariant sets_only_near(old spots, spots, edge, reach, is_ink)
    invariant if radius >= 1.001 { is_set_beside(spots.first_items(y), edge, owner, is_ink) }

    for x in max(edge.x - reach, 0)..min(edge.x + reach + 1, spots[y].size) {
      invariant leaves_others(old spots, spots, owner)
      invariant sets_only_near(old spots, spots, edge, reach, is_ink)
      invariant if radius >= 1.001 { is_set_beside(spots.first_items(y), edge, owner, is_ink) }
      invariant every done in 0..min(x, spots[y].size) {
        if radius >= 1.001
            and are_neighbors(edge.x, edge.y, done, y)
            and spots[y][done].owner == owner
            and not spots[y][done].is_clearly_nearer(edge.depth) {
          spots[y][done].is_ink == is_ink
        }
      }

      if spots[y][x].owner != owner or spots[y][x].is_ink == is_ink { continue }
      if not is_in_dab(x - edge.x, y - edge.y, radius) { continue }
      if is_ink or not passes_in_front(spots, edge, x, y) { spots[y][x].is_ink = is_ink }
    }
  }
}

// A dab that's just over a pixel in radius covers the pixels beside its middle.
fn is_in_dab(right: Int, down: Int, radius: F64) -> Bool {
  claim if radius >= 1.001 and right.abs() + down.abs() == 1 { result }

  F64(right * right + down * down) < radius * radius
}

spec fn sets_only_near(
  before: [List<Spot>],
  after: [List<Spot>],
  edge: Edge,
  reach: Int,
  is_ink: Bool,
) -> Bool {
  after.size == before.size and every y in 0..before.size {
    after[y].size == before[y].size and every x in 0..before[y].size {
      after[y][x].is_ink == before[y][x].is_ink
        or (after[y][x].is_ink == is_ink and edge.is_near(x, y, reach))
    }
  }
}

// Each of the edge's neighbors that `owner` has is ink, or each is paper, unless it's in front.
spec fn is_set_beside(spots: [List<Spot>], edge: Edge, owner: i32, is_ink: Bool) -> Bool {
  every y in 0..spots.size, x in 0..spots[y].size {
    if are_neighbors(edge.x, edge.y, x, y)
        and spots[y][x].owner == owner
        and not spots[y][x].is_clearly_nearer(edge.depth) {
      spots[y][x].is_ink == is_ink
    }
  }
}

spec fn leaves_others(before: [List<Spot>], after: [List<Spot>], owner: i32) -> Bool {
  after.size == before.size and every y in 0..before.size {
    after[y].size == before[y].size and every x in 0..before[y].size {
      after[y][x].owner == before[y][x].owner
        and identical(after[y][x].depth, before[y][x].depth)
        and after[y][x].feature == before[y][x].feature
        and (before[y][x].owner == owner or after[y][x].is_ink == before[y][x].is_ink)
    }
  }
}

// A contour swells in shadow. It lies wholly inside its body, so a body's edge gets half of a dab
// and a fold gets all of one.
fn contour_radius(edge: Edge, drawn_line: Size) -> F64 {
  claim result.ceil().to_int() is some(reach) and reach <= 2 * drawn_line

  width = F64(drawn_line) * (1.1 + 0.8 * F64(edge.shade) / 255.0)
  if edge.behind == edge.owner { width / 2.0 } else { width }
}

fn draw_contour(edit spots: List<List<Spot>>, edge: Edge, sizes: Sizes) {
  claim leaves_others(old spots, spots, edge.owner)
  claim every y in 0..spots.size, x in 0..spots[y].size {
    spots[y][x].is_ink == (old spots)[y][x].is_ink or edge.is_near(x, y, 2 * (sizes.line + 1))
  }

  dab(edit spots, edge, contour_radius(edge, sizes.drawn_line()), edge.owner, true)
}

// No pixel has changed its owner, and any new ink is by an edge of the body that it's on.
pub spec fn adds_only_own_contours(
  before: [List<Spot>],
  after: [List<Spot>],
  bodies: [Body],
  sizes: Sizes,
) -> Bool {
  after.size == before.size and every y in 0..before.size {
    after[y].size == before[y].size and every x in 0..before[y].size {
      after[y][x].owner == before[y][x].owner
        and (not after[y][x].is_ink
          or before[y][x].is_ink
          or is_by_own_edge(before, bodies, sizes, x, y))
    }
  }
}

// These two pixels share a side, and have different owners.
pub spec fn is_border(spots: [List<Spot>], x: Int, y: Int, column: Int, row: Int) -> Bool {
  is_within(spots, x, y)
    and is_within(spots, column, row)
    and are_neighbors(x, y, column, row)
    and spots[y][x].owner != spots[row][column].owner
}

// No body's ink lies side by side with another's, or the table's.
pub spec fn keeps_bodies_apart(seen: [List<Spot>], is_ink: fn(Int, Int) -> Bool) -> Bool {
  every x: Int, y: Int, column: Int, row: Int {
    if is_border(seen, x, y, column, row) { not (is_ink(x, y) and is_ink(column, row)) }
  }
}

// That holds of the spots' own ink.
pub spec fn are_apart(spots: [List<Spot>]) -> Bool {
  keeps_bodies_apart(spots, (x, y) => is_within(spots, x, y) and spots[y][x].is_ink)
}

// Returns the edges that it has drawn.
pub fn draw(edit spots: List<List<Spot>>, bodies: [Body], sizes: Sizes) -> List<Edge> {
  claim adds_only_own_contours(old spots, spots, bodies, sizes)
  claim every edge in result { is_edge_of(old spots, bodies, edge.owner, edge.x, edge.y) }

  // The harm would be a line that seems to run on, from one body to another.
  claim are_apart(spots)

  edges = find_edges(spots, bodies)

  // One side of each border is an edge, so the last loop clears the other side.
  prove every x: Int, y: Int, column: Int, row: Int {
    if is_border(spots, x, y, column, row) {
      (here, there) = (spots[y][x], spots[row][column])
      (lists(edges, x, y, there.owner) and not there.is_clearly_nearer(here.depth))
        or (lists(edges, column, row, here.owner) and not here.is_clearly_nearer(there.depth))
    }
  } by {
    // This holds however the two lie in depth.
    one_is_edge(spots[y][x], spots[row][column], bodies)
  }

  for edge in edges { draw_contour(edit spots, edge, sizes) }

  margin = F64(sizes.margin())
  for at, edge in edges {
    invariant every done in edges[..at] {
      done.behind == done.owner or is_set_beside(spots, done, done.behind, false)
    }

    if edge.behind != edge.owner { dab(edit spots, edge, margin, edge.behind, false) }
  }

  edges
}
