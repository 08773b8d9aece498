// A solid in its place on the table.
import math { tau }
import vectors { vec2, vec3 }
import ./clearance { Clearance }
import ./lathe { Contact, Form, Ray, Vector, to_profile }
import ./profile { Segment, cut_into_segments }
import ./rod { rod_for }
import ./scene { Solid, Stripes }
import ./sizes { Sizes }

pub type Body {
  pub readonly solid: Solid,
  form: Form,
  clearance: Clearance,
  // A ball that holds the whole body.
  pub readonly center: Vector,
  pub readonly radius: F64,
  // The form's own origin and axes.
  origin: Vector,
  side: Vector,
  back: Vector,
  axis: Vector,
}

// A quantity that has a stripe at each whole number, and how fast it grows in each direction.
pub data Field { value: F64, gradient: Vector }

// A point of a surface, with the fields for its main lines and its crosshatching.
pub data Surface { point: Vector, normal: Vector, main: Field, cross: Field }

// `pixel_size` is in mm.
pub fn Body.new(solid: Solid, sizes: Sizes, pixel_size: F64) -> Body {
  segments = cut_into_segments(solid.shape.parts(), vec2(solid.stretch, 1.0) * solid.size)
  rod = if solid.shape.has_narrow_part() {
    rod_for(segments, sizes, pixel_size, solid.shape is :bottle)
  } else {
    []
  }

  form = Form(segments + rod)
  (tilt, turn) = (solid.tilt.to_radians(), solid.turn.to_radians())
  axis = vec3(tilt.sin() * turn.cos(), -tilt.sin() * turn.sin(), tilt.cos())
  back = vec3(turn.sin(), turn.cos(), 0.0)

  middle = vec2(0.0, (form.bounds().low.y + form.bounds().high.y) / 2.0)
  var radius = 0.0, drop = 0.0
  for segment in form.segments {
    for point in [segment.start.point - middle, segment.end.point - middle] {
      radius = max(radius, point.length())
      drop = max(drop, point.x * tilt.sin().abs() - point.y * tilt.cos())
    }
  }

  center = vec3(solid.x, solid.y, solid.lift + drop)
  origin = center - axis * middle.y
  clearance = Clearance(form.segments, form.bounds())
  Body { solid, form, clearance, center, radius, origin, side: back.cross(axis), back, axis }
}

// Returns a direction in the form's own axes, where z is along its axis.
pub fn Body.turn_to_local(self, direction: Vector) -> Vector {
  vec3(direction.dot(@side), direction.dot(@back), direction.dot(@axis))
}

fn Body.to_local(self, point: Vector) -> Vector { @turn_to_local(point - @origin) }

pub fn Body.segment(self, index: Int) -> Segment { @form.segments[index] }

pub fn Body.distance_from_axis(self, point: Vector) -> F64 { to_profile(@to_local(point)).x }

// Returns how far to one side of the axis a point is seen, looking in this direction.
pub fn Body.offset_of(self, point: Vector, direction: Vector) -> F64 {
  (point - @origin).dot(@axis.cross(direction).normalize_or_zero())
}

pub fn Body.height_of(self, point: Vector) -> F64 { @to_local(point).z }

// Returns the height of its top or its tip, along its axis.
pub fn Body.height(self) -> F64 { @form.bounds().high.y }

pub fn Body.is_by_rim(self, point: Vector, reach: F64) -> Bool {
  @solid.shape.rim_height() is some(rim) and @height_of(point) >= rim * @solid.size - reach
}

// Returns whether a segment is on a stalk, a stem or a neck, or on the rod that widens one.
pub fn Body.is_on_narrow_part(self, segment: Int) -> Bool {
  Segment { start, finish, .. } = @form.segments[segment]
  finish is :stalk | :rod
    or (@solid.shape.narrow_heights() is some((low, high))
      and low * @solid.size <= start.point.y <= high * @solid.size)
}

pub fn Body.is_above_narrow_part(self, point: Vector) -> Bool {
  @solid.shape.narrow_heights() is some((_, high)) and @height_of(point) > high * @solid.size
}

// Returns about how far a point is from the body, which is negative inside it.
pub fn Body.distance_to(self, point: Vector) -> F64 { @clearance.at(to_profile(@to_local(point))) }

// Returns the size of the smallest feature that `distance_to` can see.
pub fn Body.grain(self) -> F64 { @clearance.cell_size }

pub fn Body.first_contact(self, ray: Ray) -> Contact? {
  if (@center - ray.origin).cross(ray.direction).length_squared() > @radius * @radius {
    return none
  }

  @form.first_contact(Ray {
    origin: @to_local(ray.origin),
    direction: @turn_to_local(ray.direction),
  })
}

// Returns whether any of the body lies ahead of the ray's origin, however thin it is there.
pub fn Body.blocks(self, ray: Ray) -> Bool {
  @form.stops(Ray { origin: @to_local(ray.origin), direction: -@turn_to_local(ray.direction) })
}

// Rings would make a stalk look like a screw.
fn Body.stripes_on(self, segment: Int) -> Stripes {
  is_stalk = @solid.shape.has_stalk() and @form.segments[segment].finish is :stalk | :rod
  if is_stalk { :along } else { @solid.stripes }
}

// The crosshatching is sheared by this much, which opens the cells into an engraver's lozenges.
const shear = 0.7

// Returns the surface at a point on one of the form's segments. `spacing` is the distance between
// rings, in mm.
pub fn Body.surface(self, point: Vector, segment: Int, spacing: F64) -> Surface {
  local = @to_local(point)
  knot = @form.segments[segment].knot_nearest(to_profile(local))
  angle = local.y.atan2(local.x)
  outward = @side * angle.cos() + @back * angle.sin()
  climb = @axis * knot.normal.x - outward * knot.normal.y

  // Meridians are counted in turns. Stripes are added by halving, so they meet up around the back.
  girth = tau * max(knot.point.x, 1e-9)
  meridians = Field { value: angle / tau, gradient: @axis.cross(outward) * (1.0 / girth) }
  rings = Field { value: knot.arc / spacing, gradient: climb * (1.0 / spacing) }
  twist = shear * spacing / (tau * @form.bounds().high.x)
  spirals = Field {
    value: meridians.value + rings.value * twist,
    gradient: meridians.gradient + rings.gradient * twist,
  }

  (main, cross) = match @stripes_on(segment) {
    :around => (rings, spirals)
    :along => (meridians, rings)
  }

  Surface { point, normal: outward * knot.normal.x + @axis * knot.normal.y, main, cross }
}
