// Finds the parts of a body's outline that a narrow part's new ink may follow.
import ../bitmap { Pixel, Window }
import ../contours { Edge, Spot }
import ../stage { Stage }
import ./cutters { Cutters }
import ./site { Site }

// `edges` are the body's own.
internal fn find(
  spots: [List<Spot>],
  edges: [Edge],
  cutters: Cutters,
  site: Site,
  stage: Stage,
) -> List<Edge> {
  in_view =
    edges.filter(edge => site.window.has(edge.x, edge.y) and is_on_outline(spots, edge, stage))

  // A side that's hidden stops a gap short. Each is taken alone, since the two meet at a tip.
  crowded = in_view.filter(edge => site.is_crowded(edge))
  var ends = Set<Pixel>()
  for _, side in crowded.group_by(edge => is_on_left(edge.owner, edge.x, edge.y, stage)) {
    ends.add_all(leading_to(side.filter(edge => goes_behind(edge, cutters, stage)), side))
  }

  in_view.filter(edge => not ends.has((edge.x, edge.y)))
}

// An edge's pixel has a neighbor on the far side of that edge, so at a narrow part's side, its
// middle is up to a pixel inside. Half a pixel more is to spare, since the part isn't a cylinder.
const deepest_side_inset = 1.5

// A narrow part's sides count even against its own body. A crease across it doesn't.
fn is_on_outline(spots: [List<Spot>], edge: Edge, stage: Stage) -> Bool {
  if edge.behind != edge.owner { return true }

  (body, point) = (stage.bodies[Int(edge.owner)], stage.point_at(edge.x, edge.y, edge.depth))
  inset = body.distance_from_axis(point) - body.offset_of(point, stage.forward).abs()
  body.is_on_narrow_part(Int(spots[edge.y][edge.x].segment))
    and inset <= deepest_side_inset * stage.scene.label.pixel_size()
}

fn is_on_left(owner: i32, x: Int, y: Int, stage: Stage) -> Bool {
  stage.bodies[Int(owner)].offset_of(stage.sight(x, y).origin, stage.forward) < 0.0
}

// Returns whether this edge's side of the outline goes behind another body here.
fn goes_behind(edge: Edge, cutters: Cutters, stage: Stage) -> Bool {
  // A side that gets as far as its body's foot or top has been seen in full.
  (body, pixel) = (stage.bodies[Int(edge.owner)], stage.scene.label.pixel_size())
  height = body.height_of(stage.point_at(edge.x, edge.y, edge.depth))
  if not (pixel < height < body.height() - pixel) { return false }

  side = is_on_left(edge.owner, edge.x, edge.y, stage)
  cutters.near(edge).any(cutter => {
    cutter.is_near(edge.x, edge.y, 1) and is_on_left(edge.owner, cutter.x, cutter.y, stage) == side
  })
}

// Returns the pixels of a side that lead to these edges of it without a break.
fn leading_to(last: [Edge], side: [Edge]) -> Set<Pixel> {
  // What's seen against the body itself can be hidden while the outer line goes on past it.
  all = Set.of(side.map(edge => (edge.x, edge.y)))
  outer = Set.of(side.filter(edge => edge.behind != edge.owner).map(edge => (edge.x, edge.y)))
  var waiting = last.map(edge => (edge.x, edge.y)), found = Set<Pixel>()
  while waiting.pop() is some(pixel) {
    if not all.has(pixel) or found.has(pixel) { continue }
    found.add(pixel)
    around = Window.of_pixel(pixel.0, pixel.1).grown(1).pixels()
    waiting.append(around.filter(next => outer.has(pixel) or not outer.has(next)))
  }

  found
}
