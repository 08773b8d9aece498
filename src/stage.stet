// The scene as the viewer sees it: which surface is at each pixel, and how its stripes fall there.
// Lines of sight are parallel, so a solid is as large on the label wherever it stands.
import vectors { vec3 }
import ./body { Body, Field, Surface }
import ./lathe { Ray, Vector }
import ./scene { Scene, Solid }
import ./sizes { Sizes }
import ./stripes { Ruling }

pub type Stage {
  pub readonly scene: Scene,
  pub readonly sizes: Sizes,
  pub readonly bodies: List<Body>,
  pub readonly width: Size,
  pub readonly height: Size,
  pub readonly forward: Vector,
  spacing: F64,    // between stripes on a surface that faces the viewer, in mm
  rim_depth: F64,  // in mm
  // The steps from one pixel to the next, and the middle of the top left one.
  right: Vector,
  down: Vector,
  corner: Vector,
}
  claim @sizes == @scene.sizes()

pub data Hit { body: Int, segment: Int, depth: F64 }

pub fn Stage.new(scene: Scene) -> Stage {
  (width, height) = (scene.label.pixels(scene.label.width), scene.label.pixels(scene.label.height))
  pixel = scene.label.pixel_size()
  above = scene.view.above.to_radians()
  right = vec3(pixel, 0.0, 0.0)
  down = vec3(0.0, -above.sin(), -above.cos()) * pixel
  sizes = scene.sizes()
  Stage {
    scene,
    sizes,
    bodies: place_solids(scene.solids, sizes, pixel),
    width,
    height,
    forward: vec3(0.0, above.cos(), -above.sin()),
    spacing: scene.spacing() * pixel,
    rim_depth: F64(sizes.drawn_line()) * pixel,
    right,
    down,
    corner: right * (0.5 - F64(width) / 2.0) + down * (0.5 - F64(height) + scene.view.base / pixel),
  }
}

// A ball that only repeats an earlier one is left out. If it leaned another way, its flat segments
// would poke through the first's.
fn place_solids(solids: [Solid], sizes: Sizes, pixel_size: F64) -> List<Body> {
  var bodies = List<Body>()
  for solid in solids {
    if bodies.any(body => are_same_ball(body.solid, solid)) { continue }
    bodies.push(Body(solid, sizes, pixel_size))
  }

  bodies
}

fn are_same_ball(a: Solid, b: Solid) -> Bool {
  [a, b].all(solid => solid.shape is :ball and solid.stretch == 1.0)
    and (a.x, a.y, a.lift, a.size) == (b.x, b.y, b.lift, b.size)
}

pub fn Stage.sight(self, x: Int, y: Int) -> Ray {
  Ray { origin: @corner + @right * F64(x) + @down * F64(y), direction: @forward }
}

// Returns the point that's this many pixels deep along a line of sight.
pub fn Stage.point_at(self, x: Int, y: Int, depth: F32) -> Vector {
  @sight(x, y).at(F64(depth) * @scene.label.pixel_size())
}

// A rim may be seen edge on, so this takes in a drawn line's width of the wall below it.
pub fn Stage.is_by_rim(self, body: Int, point: Vector) -> Bool {
  @bodies[body].is_by_rim(point, @rim_depth)
}

// Where two surfaces coincide, rounding leaves their depths less than this far apart, in mm.
const tie = 1e-5

fn is_nearer(depth: F64, other: F64) -> Bool {
  claim if result { depth < other }
  claim not (depth + tie < depth)

  depth + tie < other
}

// Returns the body that stands in front of all the others along a ray. In a tie, it's the first.
pub fn front_hit(bodies: [Body], ray: Ray) -> Hit? {
  claim if result is some(hit) {
    0 <= hit.body < bodies.size
      and bodies[hit.body].first_contact(ray) is some(own)
      and identical(own.depth, hit.depth)
      and own.segment == hit.segment
  }

  claim every body in bodies {
    if body.first_contact(ray) is some(other) {
      result is some(hit) and not (other.depth + tie < hit.depth)
    }
  }

  var front: Hit? = none
  for at, body in bodies {
    contact = body.first_contact(ray) else continue
    if front is some(hit) and not is_nearer(contact.depth, hit.depth) { continue }
    front = Hit { body: at, segment: contact.segment, depth: contact.depth }
  }

  front
}

pub fn Stage.body_surface(self, ray: Ray, hit: Hit) -> Surface {
  @bodies[hit.body].surface(ray.at(hit.depth), hit.segment, @spacing)
}

// The table is ruled as it's seen, in level lines with a slanted set across them.
pub fn Stage.table_surface(self, ray: Ray) -> Surface {
  point = ray.at(-ray.origin.z / ray.direction.z)
  level = vec3(0.0, -@forward.z, 0.0) * (1.0 / (0.8 * @spacing))
  slanted = level * 0.7 + vec3(0.7 / (0.8 * @spacing), 0.0, 0.0)
  Surface {
    point,
    normal: vec3(0.0, 0.0, 1.0),
    main: Field { value: point.dot(level), gradient: level },
    cross: Field { value: point.dot(slanted), gradient: slanted },
  }
}

// Returns a field of a surface as it falls on the plate.
pub fn Stage.project(self, field: Field, normal: Vector) -> Ruling {
  // A step across the plate also slides along the line of sight, to stay on the surface. At the
  // very edge of a body that slide is endless, so it's limited there.
  slide = field.gradient.dot(@forward) / min(normal.dot(@forward), -1e-3)
  gradient = field.gradient - normal * slide
  (across, down) = (gradient.dot(@right), gradient.dot(@down))
  Ruling { value: field.value, rate: (across * across + down * down).sqrt() }
}
