// Finds the parts of a body's outline that a stem's new ink may follow.
import ./outline { Edge, Spot }
import ./patch { Patch }
import ./stage { Stage }

// `edges` are the body's own.
pub fn find(spots: [List<Spot>], edges: [Edge], patch: Patch, stage: Stage) -> List<Edge> {
  edges.filter(edge => patch.window.has(edge.x, edge.y) and is_on_outline(spots, edge, stage))
}

// A stem's sides count even where they're seen against its own body. A crease across it doesn't.
fn is_on_outline(spots: [List<Spot>], edge: Edge, stage: Stage) -> Bool {
  if edge.behind != edge.owner { return true }

  body = stage.bodies[Int(edge.owner)]
  radius = body.distance_from_axis(stage.point_at(edge.x, edge.y, edge.depth))
  body.is_on_stem(Int(spots[edge.y][edge.x].piece))
    and radius - offset_of(edge, stage).abs() <= 1.5 * stage.scene.label.pixel_size()
}

fn offset_of(edge: Edge, stage: Stage) -> F64 {
  stage.bodies[Int(edge.owner)].offset_of(stage.point_at(edge.x, edge.y, edge.depth), stage.forward)
}
