// These tests draw contours on a plate that starts out all ink, 24 pixels square.

// The margin beside a contour reaches 3 pixels.
const press = Sizes { line: 1, gap: 2, dot: 0 }

fn inked(owner: Int, depth: Int) -> Spot {
  Spot { owner: i32(owner), segment: 0, depth: F32(depth), shade: 0, is_ink: true }
}

// A flat part of a body. A body may have several, as a bowl has a near wall and a far one.
data Facet { owner: Few, layer: Few, left: Step, top: Step, width: Step, height: Step }
type Few = Int where 0 <= it <= 2
type Step = Int where 0 <= it <= 15

fn plate_of(facets: [Facet]) -> List<List<Spot>> {
  List.filled_by(24, y => List.filled_by(24, x => {
    seen = facets.last_where(facet => {
      0 <= x - facet.left <= facet.width and 0 <= y - facet.top <= facet.height
    })

    if seen is some(facet) { inked(facet.owner, 10 * facet.layer) } else { inked(background, 0) }
  }))
}

test "a body only loses ink beside another that isn't behind it" (facets: List<Facet>) {
  var spots = plate_of(facets)
  _ = draw(edit spots, [], press)
  for y, row in spots {
    for x, spot in row {
      if spot.is_ink or spot.owner == background { continue }
      around = spots[max(y - 3, 0)..min(y + 4, 24)].flat_map(
        near => copy near[max(x - 3, 0)..min(x + 4, 24)]
      )
      expect around.any(other => {
        other.owner != background and other.owner != spot.owner and other.depth <= spot.depth
      })
    }
  }
}

test "a surface stops a gap short of a contour, even if it slopes toward the viewer from there" {
  (drop, slope) = (each(0, 9), each(0..=7))
  var spots = List.filled(24, List.filled_by(24, x => {
    if x < 12 { inked(0, 100) } else { inked(1, 100 + drop - slope * (x - 12)) }
  }))

  _ = draw(edit spots, [], press)
  for row in spots {
    for x, spot in row { expect spot.is_ink == not (12 <= x < 15) }
  }
}
