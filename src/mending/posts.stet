// Posts mark out a narrow part and the outline that it joins. They decide how far the line that
// keeps it whole has to run toward each end.
import ../bitmap { Pixel, Window }
import ../contours { Edge }
import ../sizes { Sizes }
import ../stage { Stage }
import ./cutters { Cutters }

// The ends of a body's axis.
internal table End | direction: F64 {
  bottom           | -1.0
  top              | 1.0
}

internal type Station =
  | at_height(F64)      // on the narrow part, this many pixels up the axis
  | cropped(End)        // on the narrow part, where the label's edge crops it
  | cut_outline(End)    // on the rest of the outline, near a cutter
  | clear_outline(End)  // on the rest of the outline, clear of every cutter

internal data Post { pixel: Pixel, station: Station, is_on_tip: Bool = false }

// Returns a post for each of the narrow part's edges.
internal fn on_narrow_part(edges: [Edge], stage: Stage) -> List<Post> {
  middle = edges.sum(edge => height_of(edge, stage)) / F64(edges.size)
  inside = Window { left: 1, top: 1, right: stage.width - 1, bottom: stage.height - 1 }
  edges.map(edge => {
    pixel = (edge.x, edge.y)
    height = height_of(edge, stage)
    if not inside.has(edge.x, edge.y) {
      end: End = if height < middle { :bottom } else { :top }
      return Post { pixel, station: :cropped(end), is_on_tip: end is :top }
    }

    // The very top may be turned out of view, so all within a drawn line of it counts as the tip.
    top = stage.bodies[Int(edge.owner)].height() / stage.scene.label.pixel_size()
    is_on_tip = height >= top - F64(stage.sizes.drawn_line())
    Post { pixel, station: :at_height(height), is_on_tip }
  })
}

// Returns how far up its body's axis an edge is, in pixels.
fn height_of(edge: Edge, stage: Stage) -> F64 {
  point = stage.point_at(edge.x, edge.y, edge.depth)
  stage.bodies[Int(edge.owner)].height_of(point) / stage.scene.label.pixel_size()
}

// The rest of the outline is wholly below the narrow part, or above it in a cup.
internal fn on_outline(edge: Edge, cutters: Cutters, stage: Stage) -> Post {
  point = stage.point_at(edge.x, edge.y, edge.depth)
  end: End = if stage.bodies[Int(edge.owner)].is_above_narrow_part(point) { :top } else { :bottom }
  is_clear = cutters.near(edge).is_empty()
  station: Station = if is_clear { :clear_outline(end) } else { :cut_outline(end) }
  Post { pixel: (edge.x, edge.y), station }
}

internal fn Post.is_on_narrow_part(self) -> Bool { @station is :at_height(_) | :cropped(_) }

// A station of a higher rank is farther toward this end, whatever its height. A scrap of outline
// that's between two margins may float too, so what's clear of them counts as farther.
fn Station.rank_toward(self, end: End) -> Int {
  match self {
    :at_height(_) => 0
    :cut_outline(side) => if side == end { 1 } else { -1 }
    :clear_outline(side) | :cropped(side) => if side == end { 2 } else { -2 }
  }
}

// A post, and a position of the brush at which the line can pass it.
internal data Stop { post: Post, position: Pixel, is_inked: Bool }

// The line has to reach the last ink toward either end, and the tip.
fn Stop.must_be_reached(self, end: End) -> Bool { @is_inked or (end is :top and @post.is_on_tip) }

// The line may finish at a station of this rank. If that has a height, it has to be at least this
// far along the axis, in the end's direction.
data Goal { end: End, rank: Int, least: F64 }

fn Goal.has(self, stop: Stop) -> Bool {
  if stop.post.station.rank_toward(@end) != @rank { return false }
  if stop.post.station is :at_height(height) { @end.direction * height >= @least } else { true }
}

// Returns the positions at which a line through these stops may finish, toward one end. Before a
// hidden place, it stops a gap short. Returns none if that leaves none of the narrow part.
internal fn last_positions(stops: [Stop], end: End, sizes: Sizes) -> Set<Pixel>? {
  rank = try stops.map(stop => stop.post.station.rank_toward(end)).max()
  var least = -F64.infinity()
  for stop in stops {
    :at_height(height) = stop.post.station else continue
    shortfall = if stop.must_be_reached(end) { sizes.line } else { sizes.crowding_reach() }
    least = max(least, end.direction * height - F64(shortfall))
  }

  goal = Goal { end, rank, least }
  draws_some = stops.any(stop => {
    stop.post.is_on_narrow_part() and (not goal.has(stop) or stop.must_be_reached(end))
  })

  if not draws_some { return none }
  Set.of(stops.filter(stop => goal.has(stop)).map(stop => stop.position))
}
