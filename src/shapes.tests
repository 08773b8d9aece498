import vectors { vec2 }
import ./profile { cut_into_pieces }

test "a ball's profile is a half circle with outward normals" {
  pieces = cut_into_pieces(Shape.ball.parts(), vec2(20.0, 20.0))
  for piece in pieces {
    outward = piece.end.point - vec2(0.0, 10.0)
    expect outward.length().is_near(10.0, 0.001)
    expect (piece.end.normal - outward * 0.1).length() < 0.001
  }

  expect pieces[pieces.size - 1].end.arc.is_near(10.0 * pi, 0.01)
}

test "every body is closed: it runs from the axis to the axis without a break" {
  all_pieces = cut_into_pieces(each(Shape.all).parts(), vec2(each(0.5, 3.0), 1.0))
  pieces = all_pieces.filter(piece => piece.finish is not :stem)
  var reached = vec2(0.0, pieces[0].start.point.y)
  for piece in pieces {
    expect (piece.start.point - reached).length() < 1e-12
    expect piece.end.point.x > -1e-12 and piece.end.arc > piece.start.arc
    reached = piece.end.point
  }

  expect reached.x.abs() < 1e-12
}
