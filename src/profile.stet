// A solid is turned on a lathe, so it's described by its profile: the curve that's swept around its
// axis. In a profile, x is the distance from the axis and y is the height along it.
import vectors { Vec2, vec2 }

pub type Point = Vec2<F64>

// A smooth curve of a profile, through these points. The solid lies to the left of the way that
// they run. Where two parts meet, there's a crease.
pub data Part { points: List<(F64, F64)>, finish: Finish = :body }

// A rod widens a stalk, stem or neck that's too thin for the press.
pub type Finish = body | stalk | rod | paper_label

pub data Knot {
  point: Point,
  normal: Point,  // of the smooth curve, so that shading doesn't show the segments
  arc: F64,       // the distance along the profile from its start
}

// A straight stretch of a profile, which sweeps out a band of a cone.
pub data Segment { start: Knot, end: Knot, part: u8, finish: Finish }

const segments_between_points = 12

// Draws a smooth curve through each part's points, stretched by `scale`, and cuts it into segments.
pub fn cut_into_segments(parts: [Part], scale: Point) -> List<Segment> {
  var segments = List<Segment>(), arc = 0.0
  for number, part in parts {
    points = part.points.map(((x, y)) => vec2(x, y))
    for at in 0..points.size - 1 {
      var start = knot_between(points, at, 0.0, scale)
      start.arc = arc
      for step in 1..=segments_between_points {
        var end = knot_between(points, at, F64(step) / F64(segments_between_points), scale)
        arc += (end.point - start.point).length()
        end.arc = arc
        segments.push(Segment { start, end, part: u8(number), finish: part.finish })
        start = end
      }
    }
  }

  segments
}

fn unit(direction: Point) -> Point { direction.normalize() else panic("a profile doubles back") }

// Returns the curve's direction at one of its points. It meets the axis squarely, so that a fruit
// has no spike there.
fn heading(points: [Point], at: Int) -> Point {
  before = (points[at] - points[max(at - 1, 0)]).normalize_or_zero()
  after = (points[min(at + 1, points.size - 1)] - points[at]).normalize_or_zero()
  sum = before + after
  unit(if points[at].x == 0.0 { vec2(sum.x, 0.0) } else { sum })
}

// Returns the knot that's `t` of the way along a cubic curve from one point to the next.
fn knot_between(points: [Point], at: Int, t: F64, scale: Point) -> Knot {
  (first, last) = (points[at], points[at + 1])
  reach = (last - first).length() / 3.0
  second = first + heading(points, at) * reach
  third = last - heading(points, at + 1) * reach

  middle = second.mix(third, t)
  early = first.mix(second, t).mix(middle, t)
  late = middle.mix(third.mix(last, t), t)
  tangent = unit((late - early).times(scale))
  Knot { point: early.mix(late, t).times(scale), normal: vec2(tangent.y, -tangent.x), arc: 0.0 }
}

// Returns how far along the segment it comes nearest to `point`, from 0 to 1.
pub fn Segment.nearest_share(self, point: Point) -> F64 {
  chord = @end.point - @start.point
  ((point - @start.point).dot(chord) / chord.length_squared()).clamp(0.0, 1.0)
}

pub fn Segment.distance_to(self, point: Point) -> F64 {
  (point - @start.point.mix(@end.point, @nearest_share(point))).length()
}

pub fn Segment.knot_nearest(self, point: Point) -> Knot {
  share = @nearest_share(point)
  Knot {
    point,
    normal: unit(@start.normal.mix(@end.normal, share)),
    arc: @start.arc + (@end.arc - @start.arc) * share,
  }
}
