// A stalk, stem or neck that's thinner than the press's line would be trimmed away in places. So it
// gets a rod along its axis, one drawn line thick, which only shows where the solid is thinner than
// that.
import vectors { vec2 }
import ./profile { Part, Segment, cut_into_segments }
import ./sizes { Sizes }

// Returns the rod's segments, or none of them if the profile doesn't need one.
pub fn rod_for(
  segments: [Segment],
  sizes: Sizes,
  pixel_size: F64,
  has_level_top: Bool,
) -> List<Segment> {
  drawn_line = F64(sizes.drawn_line()) * pixel_size
  vanishing = F64(sizes.vanishing_width()) * pixel_size
  knots = segments.flat_map(segment => [segment.start.point, segment.end.point])
  heights = knots.map(point => point.y).sorted_by(y => y)
  (bottom, top, radius) = (heights[0], heights[heights.size - 1], drawn_line / 2.0)

  // A solid that's a mere speck, or too thin to print at all, has nothing to hold together.
  if top - bottom < drawn_line or knots.all(point => 2.0 * point.x < vanishing) { return [] }

  // Every stalk is thin at its very tip, which is too short to break off.
  is_thin = heights.map(y => radius_at(segments, min(y, top - radius)) < radius)
  (some(first), some(last)) =
    (is_thin.find(true), is_thin.find_last_where(thin => thin)) else return []

  // The rod starts well inside the solid. It ends flat where that's thick again, so that it can't
  // poke up into a cup, or else in a dome at the tip. A level top stays level.
  start = (bottom + heights[max(first - 1, 0)]) / 2.0
  end = heights.get(last + 1) else top
  shoulder = if has_level_top { end } else { min(end, top - radius) }
  var cap: List<(F64, F64)> = [(radius, shoulder), (0.0, end)]
  if not has_level_top {
    cap.insert(1, (0.7 * radius, shoulder + 0.7 * (end - shoulder)))
  }

  parts = [
    Part { points: [(0.0, start), (radius, start)] },
    Part { points: [(radius, start), (radius, shoulder)] },
    Part { points: cap },
  ]

  part = segments[segments.size - 1].part + 1
  cut_into_segments(parts, vec2(1.0, 1.0)).map(segment => Segment { ..segment, part, finish: :rod })
}

// Returns how far the profile reaches from the axis at one height.
fn radius_at(segments: [Segment], y: F64) -> F64 {
  var radius = 0.0
  for segment in segments {
    (start, end) = (segment.start.point, segment.end.point)
    if start.y != end.y and min(start.y, end.y) <= y <= max(start.y, end.y) {
      radius = max(radius, start.mix(end, (y - start.y) / (end.y - start.y)).x)
    }
  }

  radius
}
