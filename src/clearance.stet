// A table of the distance to a profile from the points around it. Soft shadows depend on how
// closely the light passes a solid, and this answers that in a few steps.
import vectors { vec2 }
import ./lathe { Bounds }
import ./profile { Segment, Point }

pub type Clearance { pub readonly cell_size: F64, area: Bounds, columns: Int, distances: List<F64> }

const cells_along_longer_side = 96

pub fn Clearance.new(segments: [Segment], bounds: Bounds) -> Clearance {
  margin = (bounds.high - bounds.low).max_abs_component() / 4.0
  low = vec2(0.0, bounds.low.y - margin)
  high = bounds.high + vec2(margin, margin)
  cell_size = (high - low).max_abs_component() / F64(cells_along_longer_side)
  (columns, rows) =
    (cell_of((high.x - low.x) / cell_size) + 2, cell_of((high.y - low.y) / cell_size) + 2)
  distances = List.filled_by(columns * rows, at => {
    signed_distance(segments, low + vec2(F64(at % columns), F64(at / columns)) * cell_size)
  })

  Clearance { cell_size, area: Bounds { low, high }, columns, distances }
}

fn cell_of(position: F64) -> Int { position.floor().to_int() else panic("a point isn't finite") }

fn signed_distance(segments: [Segment], point: Point) -> F64 {
  // A point is inside if the profile winds around it, which a level line outward shows.
  var least = F64.infinity(), winding = 0
  for segment in segments {
    least = min(least, segment.distance_to(point))
    (start, end) = (segment.start.point, segment.end.point)
    if (start.y <= point.y) == (end.y <= point.y) { continue }
    if start.mix(end, (point.y - start.y) / (end.y - start.y)).x > point.x {
      winding += if end.y > start.y { 1 } else { -1 }
    }
  }

  if winding > 0 { -least } else { least }
}

// Returns about how far a point is from the profile, which is negative inside the solid.
pub fn Clearance.at(self, point: Point) -> F64 {
  within = point.max(@area.low).min(@area.high)
  cell = (within - @area.low).map(x => x / @cell_size)
  corner = cell_of(cell.y) * @columns + cell_of(cell.x)
  share = cell - cell.map(F64.floor)
  left = vec2(@distances[corner], @distances[corner + @columns])
  right = vec2(@distances[corner + 1], @distances[corner + @columns + 1])
  between = left.mix(right, share.x)
  between.x + (between.y - between.x) * share.y + (point - within).length()
}
