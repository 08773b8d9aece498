import vectors { vec2 }
import ./profile { cut_into_segments }

test "a ball's profile is a half circle with outward normals" {
  segments = cut_into_segments(Shape.ball.parts(), vec2(20.0, 20.0))
  for segment in segments {
    outward = segment.end.point - vec2(0.0, 10.0)
    expect outward.length().is_near(10.0, 0.001)
    expect (segment.end.normal - outward * 0.1).length() < 0.001
  }

  expect segments[segments.size - 1].end.arc.is_near(10.0 * pi, 0.01)
}

test "every body is closed: it runs from the axis to the axis without a break" {
  all_segments = cut_into_segments(each(Shape.all).parts(), vec2(each(0.5, 3.0), 1.0))
  segments = all_segments.filter(segment => segment.finish is not :stalk)
  var reached = vec2(0.0, segments[0].start.point.y)
  for segment in segments {
    expect (segment.start.point - reached).length() < 1e-12
    expect segment.end.point.x > -1e-12 and segment.end.arc > segment.start.arc
    reached = segment.end.point
  }

  expect reached.x.abs() < 1e-12
}
