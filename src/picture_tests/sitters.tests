// Helpers that pose a solid with a stalk, stem or neck, and put balls in front of it.
import random
import vectors { vec3 }
import ../body { Body }
import ../lathe { Ray, Vector }
import ../scene_file
import ../stage { Stage, front_hit }

// At 600 dpi, this line is 8 pixels, and is drawn as 9.
pub const coarse_press = "press line 0.3 gap 0.3\n"

// Returns a number from `low` to `high` that's as likely to be in any one doubling as another.
pub fn between(edit rng: random.Rng, low: F64, high: F64) -> F64 {
  low * (high / low).pow(rng.float())
}

// Returns 101 points of a body's axis, from its foot to its tip.
pub fn spine_of(body: Body, height: F64) -> List<Vector> {
  axis = vec3(
    body.turn_to_local(vec3(1.0, 0.0, 0.0)).z,
    body.turn_to_local(vec3(0.0, 1.0, 0.0)).z,
    body.turn_to_local(vec3(0.0, 0.0, 1.0)).z,
  )
  List.filled_by(101, at => body.center + axis * height * (F64(at) / 100.0 - 0.5))
}

// A step is 0.025 mm, and the 120th is at `middle`.
pub fn ray_across(stage: Stage, middle: Vector, across: Vector, step: Int) -> Ray {
  Ray { origin: middle + across * (0.025 * F64(step - 120)), direction: stage.forward }
}

// Returns whether a body is in view at each step along a line across it, or none beside the body.
pub fn seen_across(stage: Stage, body: Int, middle: Vector, across: Vector) -> List<Bool?> {
  List.filled_by(241, step => {
    ray = ray_across(stage, middle, across, step)
    stage.bodies[body].first_contact(ray).map(_ => front_hit(stage.bodies, ray)?.body == body)
  })
}

// For size 1, these are the whole height, and the narrow part's ends and radius.
pub table Narrow | height: F64 | low: F64 | high: F64 | radius: F64 {
  apple          | 1.17        | 1.0      | 1.17      | 0.03
  pear           | 1.17        | 1.0      | 1.17      | 0.022
  goblet         | 1.0         | 0.1      | 0.4       | 0.04
  bottle         | 1.0         | 0.72     | 1.0       | 0.048
}

// A solid that's centered on a label whose pixels are 0.1 mm.
pub data Sitter {
  narrow: Narrow,
  setup: Text,
  solid: Text,
  alone: Stage,
  spine: List<Vector>,
  across: Vector,
  width: F64,  // of its narrow part
  drawn_line: F64,
}

pub fn any_sitter(edit rng: random.Rng, narrow: Narrow, size: F64) -> Sitter {
  (line, gap, above) = (1 + rng.below(4), 1 + rng.below(7), 1 + rng.below(25))
  (drawn_line, plain_width) = (0.1 * F64(line + 1), 2.0 * narrow.radius * size)
  stretch = (drawn_line * between(edit rng, 0.8, size / 2.25) / plain_width).clamp(0.1, 1.2)
  solid = "{narrow.name} size {size} stretch {stretch} tilt {rng.below(2) * rng.below(360)}"
    + " turn {rng.below(30) - 15} x {rng.float() / 10.0} lift 30\n"
  side = size * 15.0 / 9.0
  press = "label width {side} height {side} dpi 254\n"
    + "press line {F64(line) / 10.0} gap {F64(gap) / 10.0} dot 0.3 repair yes\n"
  rise = Stage(scene_file.parse(press + solid)).bodies[0].center.z * F64(above).to_radians().cos()
  setup = "{press}view above {above} base {side / 2.0 - rise}\nlight around {rng.below(360)}\n"
  alone = Stage(scene_file.parse(setup + solid))
  spine = spine_of(alone.bodies[0], narrow.height * size)
  across =
    (spine[100] - spine[0]).cross(alone.forward).normalize_or_zero() * F64(2 * rng.below(2) - 1)
  width = max(plain_width * stretch, drawn_line)
  Sitter { narrow, setup, solid, alone, spine, across, width, drawn_line }
}

// Returns the point of the axis that's `share` of the way up the narrow part.
pub fn Sitter.point_at(self, share: F64) -> Vector {
  height = @narrow.low + (@narrow.high - @narrow.low) * share
  @spine[0] + (@spine[100] - @spine[0]) * (height / @narrow.height)
}

// Returns a ball that's `distance` in front of that point, and hides so much of one side.
pub fn Sitter.any_ball(
  self,
  edit rng: random.Rng,
  share: F64,
  side: F64,
  hidden: F64,
  distance: F64,
) -> Text {
  size = between(edit rng, 1.0, @alone.bodies[0].solid.size / 1.5)
  at = @point_at(share)
    - @alone.forward * distance
    + @across * (side * (@width / 2.0 + size / 2.0 - hidden))
  "ball size {size} x {at.x} y {at.y} lift {at.z - size / 2.0}\n"
}
