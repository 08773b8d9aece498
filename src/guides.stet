// Finds the parts of a body's outline that a stem's new ink may follow.
import ./bitmap { Pixel, Window }
import ./outline { Edge, Spot }
import ./patch { Patch }
import ./stage { Stage }

// `edges` are the body's own.
pub fn find(spots: [List<Spot>], edges: [Edge], patch: Patch, stage: Stage) -> List<Edge> {
  in_view =
    edges.filter(edge => patch.window.has(edge.x, edge.y) and is_on_outline(spots, edge, stage))

  // A side that's hidden stops a gap short. Each is taken alone, since the two meet at a tip.
  var ends = Set<Pixel>()
  for _, side in in_view.group_by(edge => offset_of(edge, stage) < 0.0) {
    ends.add_all(going_behind(side, patch, stage))
  }

  in_view.filter(edge => not ends.has((edge.x, edge.y)))
}

// A stem's sides count even where they're seen against its own body. A crease across it doesn't.
fn is_on_outline(spots: [List<Spot>], edge: Edge, stage: Stage) -> Bool {
  if edge.behind != edge.owner { return true }

  body = stage.bodies[Int(edge.owner)]
  radius = body.distance_from_axis(stage.point_at(edge.x, edge.y, edge.depth))
  body.is_on_stem(Int(spots[edge.y][edge.x].piece))
    and radius - offset_of(edge, stage).abs() <= 1.5 * stage.scene.label.pixel_size()
}

fn offset_of(edge: Edge, stage: Stage) -> F64 {
  stage.bodies[Int(edge.owner)].offset_of(stage.point_at(edge.x, edge.y, edge.depth), stage.forward)
}

// Returns where one side goes behind another body, and all that leads there through a margin.
fn going_behind(side: [Edge], patch: Patch, stage: Stage) -> Set<Pixel> {
  crowded = side.filter(edge => patch.is_crowded(edge))
  var waiting = crowded
    .filter(edge => patch.is_beside_cutter(edge) and not is_at_end(edge, stage))
    .map(edge => (edge.x, edge.y))

  // What's seen against the body itself can be hidden while the outer line goes on past it.
  all = Set.of(crowded.map(edge => (edge.x, edge.y)))
  outer = Set.of(crowded.filter(edge => edge.behind != edge.owner).map(edge => (edge.x, edge.y)))
  var found = Set<Pixel>()
  while waiting.pop() is some(pixel) {
    if not all.has(pixel) or found.has(pixel) { continue }
    found.add(pixel)
    around = Window.of_pixel(pixel.0, pixel.1).grown(1).pixels()
    waiting.append(around.filter(next => outer.has(pixel) or not outer.has(next)))
  }

  found
}

// A side that gets as far as its body's foot or top has been seen in full.
fn is_at_end(edge: Edge, stage: Stage) -> Bool {
  (body, pixel) = (stage.bodies[Int(edge.owner)], stage.scene.label.pixel_size())
  height = body.height_of(stage.point_at(edge.x, edge.y, edge.depth))
  not (pixel < height < body.height() - pixel)
}
