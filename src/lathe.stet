// Finds where a line of sight meets a profile that's swept around the z axis.
import vectors { Vec3, vec2, vec3 }
import ./profile { Segment, Point }

pub type Vector = Vec3<F64>

// A whole line, so a depth along it may be negative. The direction has length 1.
pub data Ray { origin: Vector, direction: Vector }

pub fn Ray.at(self, depth: F64) -> Vector { @origin + @direction * depth }

// Returns the point of the profile's plane that sweeps through `point`.
pub fn to_profile(point: Vector) -> Point { vec2(point.xy().length(), point.z) }

// A box in the profile's plane.
pub data Bounds { low: Point, high: Point }

pub type Form {
  pub readonly segments: List<Segment>,
  // A binary tree of boxes. Node n has children 2n and 2n + 1, and the second half of the list
  // stands for the segments themselves.
  tree: List<Bounds>,
}

pub data Contact { depth: F64, segment: Int }

// Rounding could let a ray slip between two segments, so each counts as this much larger, in mm.
const slack = 1e-6

pub fn Form.new(take segments: List<Segment>) -> Form {
  var leaves = 1
  while leaves < segments.size { leaves *= 2 }

  far = vec2(F64.infinity(), F64.infinity())
  var tree = List.filled(2 * leaves, Bounds { low: far, high: -far })
  for at, segment in segments {
    tree[leaves + at] = Bounds {
      low: segment.start.point.min(segment.end.point).map(x => x - slack),
      high: segment.start.point.max(segment.end.point).map(x => x + slack),
    }
  }

  for node in reverse 1..leaves {
    (left, right) = (tree[2 * node], tree[2 * node + 1])
    tree[node] = Bounds { low: left.low.min(right.low), high: left.high.max(right.high) }
  }

  Form { segments, tree }
}

pub fn Form.bounds(self) -> Bounds { @tree[1] }

// A ray as the profile's plane sees it. At depth t, its distance from the axis is the square root
// of a t² + 2 b t + c.
data Sweep { ray: Ray, a: F64, b: F64, c: F64 }

fn Sweep.new(ray: Ray) -> Sweep {
  (origin, direction) = (ray.origin.xy(), ray.direction.xy())
  Sweep { ray, a: direction.dot(direction), b: origin.dot(direction), c: origin.dot(origin) }
}

fn Sweep.radius_squared(self, depth: F64) -> F64 { (@a * depth + 2.0 * @b) * depth + @c }

// Returns false only if the ray stays out of the box at every depth less than `limit`.
fn Sweep.may_enter(self, box: Bounds, limit: F64) -> Bool {
  if box.low.y > box.high.y { return false }

  // A level ray is given the slightest of slopes, to keep these depths finite.
  climb = max(@ray.direction.z.abs(), 1e-30).copysign(@ray.direction.z)
  (bottom, top) = ((box.low.y - @ray.origin.z) / climb, (box.high.y - @ray.origin.z) / climb)
  (near, far) = (min(bottom, top), min(max(bottom, top), limit))
  if near > far { return false }

  closest = if @a > 0.0 { (-@b / @a).clamp(near, far) } else { near }
  if @radius_squared(closest) > box.high.x * box.high.x { return false }

  // A box that reaches the axis has no hole, though a squared radius may round below 0 there.
  box.low.x <= 0.0 or max(@radius_squared(near), @radius_squared(far)) >= box.low.x * box.low.x
}

// Returns the least depth at which the ray meets the segment's band.
fn Sweep.meet(self, segment: Segment) -> F64? {
  (first, last) = (segment.start.point, segment.end.point)
  tip = if first.x < last.x { first } else { last }
  if tip.x > slack { return @solve(segment) }

  // Near a cone's tip the roots lose half of their digits, unless the ray starts from there.
  start = (vec3(0.0, 0.0, tip.y) - @ray.origin).dot(@ray.direction)
  start + try Sweep(Ray { ..@ray, origin: @ray.at(start) }).solve(segment)
}

fn Sweep.solve(self, segment: Segment) -> F64? {
  // On the segment's whole cone, rise × radius = p + q t. Squaring that gives a quadratic, whose
  // discriminant is factored here so that a flat band's is exactly 0.
  chord = segment.end.point - segment.start.point
  rise = chord.y
  p = rise * segment.start.point.x + chord.x * (@ray.origin.z - segment.start.point.y)
  q = chord.x * @ray.direction.z
  reduced = rise * rise * (@b * @b - @a * @c) + @a * p * p - 2.0 * @b * p * q + @c * q * q

  // At a cone's tip the two roots are one, and rounding can take the discriminant below 0. So that
  // doesn't show a miss, which is left to the distance test.
  linear = rise * rise * @b - p * q
  pivot = -(linear + (rise * max(reduced, 0.0).sqrt()).copysign(linear))
  var least: F64? = none
  for depth in [pivot / (rise * rise * @a - q * q), (rise * rise * @c - p * p) / pivot] {
    if not depth.is_finite() or (least is some(other) and other <= depth) { continue }
    if segment.distance_to(to_profile(@ray.at(depth))) <= slack { least = depth }
  }

  least
}

fn Form.search(self, node: Int, sweep: Sweep, edit nearest: Contact?) {
  if not sweep.may_enter(@tree[node], nearest?.depth else F64.infinity()) { return }

  segment = node - @tree.size / 2
  if segment < 0 {
    @search(2 * node, sweep, edit nearest)
    @search(2 * node + 1, sweep, edit nearest)
  } else if sweep.meet(@segments[segment]) is some(depth) {
    if depth < (nearest?.depth else F64.infinity()) { nearest = Contact { depth, segment } }
  }
}

// Returns where the ray first meets the form.
pub fn Form.first_contact(self, ray: Ray) -> Contact? {
  // The sums are most exact when they start from beside the form.
  start = -ray.origin.dot(ray.direction)
  var nearest: Contact? = none
  @search(1, Sweep(Ray { ..ray, origin: ray.at(start) }), edit nearest)
  found = try nearest
  Contact { ..found, depth: start + found.depth }
}

fn Form.meets_before(self, node: Int, sweep: Sweep, limit: F64) -> Bool {
  if not sweep.may_enter(@tree[node], limit) { return false }

  segment = node - @tree.size / 2
  if segment >= 0 {
    return sweep.meet(@segments[segment]) is some(depth) and depth < limit
  }

  @meets_before(2 * node, sweep, limit) or @meets_before(2 * node + 1, sweep, limit)
}

// Returns whether the ray meets the form on its way to its origin.
pub fn Form.stops(self, ray: Ray) -> Bool {
  start = -ray.origin.dot(ray.direction)
  @meets_before(1, Sweep(Ray { ..ray, origin: ray.at(start) }), -start)
}
