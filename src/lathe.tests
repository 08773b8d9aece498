import random
import vectors { vec3 }
import ./profile { cut_into_segments }
import ./shapes { Shape }

fn form_of(shape: Shape) -> Form { Form(cut_into_segments(shape.parts(), vec2(20.0, 20.0))) }

// Returns a ray from 100 mm away that passes near the middle of a form.
fn random_ray(edit rng: random.Rng) -> Ray {
  direction = vec3(rng.normal(), rng.normal(), rng.normal()).normalize_or_zero()
  target = vec3(rng.normal(), rng.normal(), 2.0 + rng.normal()) * 5.0
  Ray { origin: target - direction * 100.0, direction }
}

test "a ball is met where the formula for a sphere says" {
  ball = form_of(:ball)
  var rng = random.new(1)
  for _ in 0..2000 {
    ray = random_ray(edit rng)
    middle = (vec3(0.0, 0.0, 10.0) - ray.origin).dot(ray.direction)
    miss = (ray.at(middle) - vec3(0.0, 0.0, 10.0)).length()
    contact = ball.first_contact(ray)
    if miss > 10.01 { expect contact is none }
    if miss < 9.9 {
      expect contact is some(met) and met.depth.is_near(middle - (100.0 - miss * miss).sqrt(), 0.02)
    }
  }
}

test "the tree finds what trying every segment finds" {
  form = form_of(each(Shape.all))
  var rng = random.new(2)
  for _ in 0..500 {
    ray = random_ray(edit rng)
    expected = form.segments.filter_map(segment => Sweep(ray).meet(segment)).min_by(depth => depth)
    expect (form.first_contact(ray)?.depth else -1.0).is_near(expected else -1.0, 1e-4)
  }
}

test "rays along the axis and square to it meet flat and upright faces" {
  bottle = form_of(:bottle)
  down = Ray { origin: vec3(each(0.0, 0.5), 0.0, 50.0), direction: vec3(0.0, 0.0, -1.0) }
  expect bottle.first_contact(down) is some(top) and top.depth.is_near(30.0, 1e-9)
  level = Ray { origin: vec3(50.0, 0.0, 6.0), direction: vec3(-1.0, 0.0, 0.0) }
  expect bottle.first_contact(level) is some(side) and side.depth.is_near(47.0, 1e-9)
}

test "looking into a bowl finds its floor" {
  down = Ray { origin: vec3(0.0, 0.0, 50.0), direction: vec3(0.0, 0.0, -1.0) }
  expect form_of(:bowl).first_contact(down) is some(floor) and floor.depth.is_near(46.0, 1e-4)
}

// A point is inside if a level line outward from it leaves the solid more often than it enters.
fn Form.holds(self, point: Vector) -> Bool {
  var exits = 0
  for segment in @segments {
    (start, end) = (segment.start.point, segment.end.point)
    if (start.y <= point.z) == (end.y <= point.z) { continue }
    radius = start.x + (end.x - start.x) * (point.z - start.y) / (end.y - start.y)
    if radius > point.x.hypot(point.y) {
      exits += if end.y > start.y { 1 } else { -1 }
    }
  }

  exits > 0
}

test "a ray is outside a solid until its first contact, which is on the surface" {
  (size, stretch) = each((20.0, 1.0), (0.01, 0.1), (10_000.0, 0.1), (10_000.0, 10.0))
  form = Form(cut_into_segments(each(Shape.all).parts(), vec2(size * stretch, size)))
  reach = size * max(1.0, 2.0 * stretch)
  var rng = random.new(3)
  for _ in 0..100 {
    direction = vec3(rng.normal(), rng.normal(), rng.normal()).normalize_or_zero()
    origin = vec3(rng.float() * form.bounds().high.x, 0.0, rng.float() * form.bounds().high.y)
    ray = Ray { origin, direction }
    contact = form.first_contact(ray)
    if contact is some(met) {
      expect form.segments[met.segment].distance_to(to_profile(ray.at(met.depth))) < 1e-5
    }

    for step in -100..100 {
      depth = reach * F64(step) / 100.0
      if depth < (contact?.depth else reach) { expect not form.holds(ray.at(depth)) }
    }
  }
}

test "no ray slips through a pole, or between two segments" {
  (size, stretch) = each((20.0, 1.0), (0.01, 0.1), (10_000.0, 0.1), (10_000.0, 10.0))
  form = Form(cut_into_segments(each(Shape.all).parts(), vec2(size * stretch, size)))
  var rng = random.new(4)
  for knot in form.segments.flat_map(segment => [segment.start, segment.end]) {
    for scatter in [0.0, 1e-16, 1e-16, 0.1, 0.1, 0.1] {
      inward = -vec3(knot.normal.x, 0.0, knot.normal.y)
      direction = inward + vec3(rng.normal(), rng.normal(), rng.normal()) * scatter
      ray = Ray {
        origin: vec3(knot.point.x, 0.0, knot.point.y),
        direction: direction.normalize_or_zero(),
      }

      expect form.first_contact(ray) is some(met) and met.depth < 1e-5
    }
  }
}
