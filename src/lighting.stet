// Works out a surface's tone, from 0 for bare paper to 1 for solid ink. The weights were chosen by
// eye, to keep a form readable in its shadow as an engraver would.
import vectors { vec3 }
import ./body { Body, Surface }
import ./lathe { Ray, Vector }
import ./scene { Light, Tabletop }
import ./stage { Hit, Stage }

pub type Lamp {
  direction: Vector,  // toward it
  spread: F64,        // how far a shadow's edge blurs, for each mm that it's thrown
}

pub fn Lamp.new(light: Light) -> Lamp {
  (around, above) = (light.around.to_radians(), light.above.to_radians())
  Lamp {
    direction: vec3(around.sin() * above.cos(), -around.cos() * above.cos(), above.sin()),
    spread: 0.01 + 0.3 * light.softness,
  }
}

// Rises smoothly from 0 at `low` to 1 at `high`.
fn ramp(value: F64, low: F64, high: F64) -> F64 {
  t = ((value - low) / (high - low)).clamp(0.0, 1.0)
  t * t * (3.0 - 2.0 * t)
}

// Returns the share of the lamp's light that gets past one body.
fn Lamp.light_past(self, body: Body, surface: Surface) -> F64 {
  // Starting just off the surface keeps a body's roughly known shape from shading itself.
  ray = Ray { origin: surface.point + surface.normal * (0.5 * body.grain()), direction: @direction }
  middle = (body.center - ray.origin).dot(@direction)
  reach = body.radius + @spread * max(middle + body.radius, 0.0)
  if (ray.at(middle) - body.center).length_squared() > reach * reach { return 1.0 }

  // If the ray clears the body by this angle, a strip of the lamp is seen that's one radius wider.
  (near, far) = (max(middle - reach, body.grain()), middle + reach)
  angle = @clearing_angle(body, ray, near, far)
  if angle <= -1.0 { return 0.0 }

  // But a ray through a thin wall is never deep inside, so it seems to have almost got by. The
  // strip only counts as far as a ray that really gets by, from the lamp's middle or rim, shows it.
  strip = min(angle, 1.0) + 1.0
  var shown = if angle > 0.0 and not body.blocks(ray) { middle_weight * angle } else { 0.0 }
  for turn in rim_turns {
    if shown >= strip { break }
    probe = Ray { ..ray, direction: @toward_rim(ray.at(middle) - body.center, turn) }
    if not body.blocks(probe) {
      shown = max(shown, rim_weight * @clearing_angle(body, probe, near, far))
    }
  }

  ramp(min(angle, shown - 1.0), -1.0, 1.0)
}

// Past a straight edge, the best ray from the rim clears it by the strip's width, and its weight
// allows for trying only a few. The middle's ray is for light that comes through a slot. More
// weight would spare rays from the rim, but would harden the slot's edges.
const rim_weight = 1.2
const middle_weight = 3.0

// The cosine and sine of each eighth of a turn, with the likeliest to see past a body first.
const rim_turns: List<(F64, F64)> = [0.0, 45.0, -45.0, 90.0, -90.0, 135.0, -135.0, 180.0].map(
  angle => (angle.to_radians().cos(), angle.to_radians().sin())
)

// Returns the direction of a point on the lamp's rim, this far around from the side at `outward`.
fn Lamp.toward_rim(self, outward: Vector, turn: (F64, F64)) -> Vector {
  across = @direction.cross(outward).normalize()
    else @direction.unit_perpendicular()
    else panic("a lamp has a direction")
  aside = across.cross(@direction) * turn.0 + across * turn.1
  (@direction + aside * @spread).normalize_or_zero()
}

// Returns the narrowest angle by which a stretch of a ray clears a body, as a share of the lamp's
// radius. It's negative if the ray goes inside.
fn Lamp.clearing_angle(self, body: Body, ray: Ray, near: F64, far: F64) -> F64 {
  var narrowest = F64.infinity(), depth = near
  while depth < far and narrowest > -1.0 {
    distance = body.distance_to(ray.at(depth))
    narrowest = min(narrowest, distance / (@spread * depth))
    depth += max(0.6 * distance.abs(), body.grain())
  }

  narrowest
}

fn Lamp.light_on(self, bodies: [Body], surface: Surface) -> F64 {
  if surface.normal.dot(@direction) <= 0.0 { return 0.0 }

  var light = 1.0
  for body in bodies {
    light *= @light_past(body, surface)
    if light == 0.0 { break }
  }

  light
}

// Returns the share of the room's own light that reaches a surface, which is less in a crevice.
fn openness(bodies: [Body], surface: Surface) -> F64 {
  var open = 1.0
  for body in bodies {
    height = 0.2 * body.radius
    probe = surface.point + surface.normal * height
    if (probe - body.center).length() > body.radius + height { continue }
    open *= ramp(body.distance_to(probe) / height, -0.8, 1.0)
  }

  open
}

pub fn Lamp.body_tone(self, stage: Stage, hit: Hit, surface: Surface) -> F64 {
  body = stage.bodies[hit.body]
  lit = @light_on(stage.bodies, surface)
  facing = surface.normal.dot(@direction)
  direct = lit * max(facing, 0.0)

  // Light that bounces back lifts the far edge of the shadow.
  indirect = openness(stage.bodies, surface) * (0.2 + 0.25 * max(-facing, 0.0))
  brightness = min(0.9 * direct + indirect, 1.0)

  match body.segment(hit.segment).finish {
    :body => {
      highlight = body.solid.gloss * lit * @glint(stage.forward, surface.normal, body)
      (1.0 - highlight) * min(1.0 - (1.0 - body.solid.tone) * brightness, darkest)
    }
    :stalk | :rod => min(1.0 - 0.4 * brightness, darkest)
    // This stays bare in the light, to leave room for lettering.
    :paper_label => 0.6 * ramp(brightness, 0.8, 0.0)
  }
}

// Returns how nearly a surface mirrors the lamp toward the viewer, from 0 to 1.
fn Lamp.glint(self, forward: Vector, normal: Vector, body: Body) -> F64 {
  halfway = (@direction - forward).normalize_or_zero()
  if not body.solid.shape.is_tall_vessel() { return ramp(normal.dot(halfway), 0.88, 0.98) }

  // The lamp is taken to be a long window, so only the bearing around the axis has to match.
  (facing, wanted) = (body.turn_to_local(normal), body.turn_to_local(halfway))
  streak = ramp(facing.xy().normalize_or_zero().dot(wanted.xy().normalize_or_zero()), 0.93, 0.995)
  streak * ramp(facing.z.abs(), 0.98, 0.8)
}

// A darker tone than this would print as a blot, with no lines to be seen in it.
const darkest = 0.88

pub fn Lamp.table_tone(self, stage: Stage, tabletop: Tabletop, surface: Surface) -> F64 {
  from_middle =
    (2.0 * surface.point.x / tabletop.width).hypot(2.0 * surface.point.y / tabletop.depth)
  if from_middle >= 1.0 { return 0.0 }

  light = openness(stage.bodies, surface) * (0.28 + 0.72 * @light_on(stage.bodies, surface))
  ramp(from_middle, 1.0, 0.7) * min(1.0 - (1.0 - tabletop.tone) * light, darkest)
}
