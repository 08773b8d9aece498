import random
import ./body { Field }
import ./scene { Scene, View }
import ./scene_file
import ./shapes { Shape }
import ./stage { front_hit }

// Looks straight down on a table whose middle is at pixel (200, 200), at five pixels to the mm.
fn tone_at(lines: Str, x: Int, y: Int) -> F64 {
  setup = "label width 80 height 80 dpi 127\npress line 0.2 gap 0.2\nview above 90 base 40"
  stage = Stage(scene_file.parse("{setup}\ntable width 200 tone 0.2\n{lines}"))
  lamp = Lamp(stage.scene.light)
  ray = stage.sight(x, y)
  if front_hit(stage.bodies, ray) is some(hit) {
    return lamp.body_tone(stage, hit, stage.body_surface(ray, hit))
  }

  lamp.table_tone(
    stage,
    stage.scene.tabletop else panic("there's a table"),
    stage.table_surface(ray),
  )
}

const lit_from_left = "light around -90 above 30\nball size 20 gloss 0"

test "a ball darkens as it turns from the light" {
  tones = [160, 180, 200, 215, 230].map(x => tone_at(lit_from_left, x, 200))
  expect tones[0] < 0.2 and tones[4] > 0.7
  for at in 1..tones.size { expect tones[at - 1] <= tones[at] }
}

test "a shadow falls on the table away from the light, with a soft edge" {
  expect tone_at(lit_from_left, 100, 200).is_near(0.2, 1e-9)
  expect tone_at(lit_from_left, 290, 200) > 0.65
  expect 0.3 < tone_at(lit_from_left, 290, 250) < 0.6
}

test "one solid shades another" {
  expect tone_at(lit_from_left + "\nball x -25 lift 12 size 26", 170, 200) > 0.7
}

test "a solid is shaded by another, wherever that comes in the scene" {
  (shade, aside) = ("\nball x -25 lift 12 size 26", "\nball x 30 y 30 size 5")
  expect tone_at(lit_from_left + each(shade + aside, aside + shade), 170, 200) > 0.7
}

test "where two shadows' edges overlap, it's darker than in either" {
  (near, far) = ("\nball size 20 y -10", "\nball size 20 y 10")
  tones =
    [near, far, near + far].map(solids => tone_at("light around -90 above 30{solids}", 290, 200))
  expect tones[2] > max(tones[0], tones[1]) + 0.1
}

test "a bowl shades its own inside" {
  bowl = "light around -90 above 30\nbowl gloss 0"
  expect tone_at(bowl, 120, 200) > 0.65 and tone_at(bowl, 290, 200) < 0.35
}

test "gloss gives even a black solid a white highlight" {
  expect tone_at("light above 90\nball tone 1 gloss 1", 200, 200) == 0.0
}

test "distances to a ball are close to a sphere's" {
  ball = Stage(scene_file.parse("press line 1 gap 1\nball size 20")).bodies[0]
  offset = vec3(each(3.0, 8.0, 12.0), 0.0, each(-9.0, 0.0, 4.0, 14.0))
  expect ball.distance_to(ball.center + offset).is_near(offset.length() - 10.0, 0.02)
}

test "a bottle has a streak down its side, and its label is bare in the light" {
  stage = Stage(scene_file.parse("label dpi 25.4\npress line 1 gap 1\nlight around 0\nbottle"))
  tones = [77, 60, 46].map(y => {
    ray = stage.sight(50, y)
    hit = front_hit(stage.bodies, ray) else panic("the bottle is in the middle")
    Lamp(stage.scene.light).body_tone(stage, hit, stage.body_surface(ray, hit))
  })

  expect tones.all(tone => tone < 0.05)
}

test "a bottle on its side has a streak along it, wherever the light is" {
  // This is a line across the glass, between the bottle's label and its shoulder.
  lying = "light around {each(0, -55, 90)} above 40\nbottle size 80 tilt 90"
  across = List.filled_by(110, step => tone_at(lying, 190, 145 + step))
  expect 10 < across.count(tone => tone < 0.05) < 30
}

type Angle = Int where -180 <= it <= 180

// Returns the tones of a solid that leans toward the viewer, when the light and the viewer have
// both been carried round with it.
fn tones_when_leaning(shape: Shape, light: Light, above: F64, lean: F64) -> List<F64> {
  scene = scene_file.parse("press line 1 gap 1\n{shape.name} size 20 gloss 1 tilt {lean} turn 90")
  stage = Stage(Scene { ..scene, view: View { ..scene.view, above: above - lean } })
  (sin, cos) = (lean.to_radians().sin(), lean.to_radians().cos())
  (right, back, up) = (vec3(1.0, 0.0, 0.0), vec3(0.0, cos, sin), vec3(0.0, -sin, cos))
  level = Lamp(light).direction
  lamp = Lamp { ..Lamp(light), direction: right * level.x + back * level.y + up * level.z }

  List.filled_by(20 * 20, at => {
    offset = right * (F64(at % 20) - 9.4) * 0.3 + right.cross(stage.forward) * (F64(at / 20) - 9.4)
    ray = Ray { origin: stage.bodies[0].center + offset, direction: stage.forward }
    hit = front_hit(stage.bodies, ray) else return 0.0
    lamp.body_tone(stage, hit, stage.body_surface(ray, hit))
  })
}

test "a solid's shading depends on where the light and the viewer are, and not on which way is up" (
  shape: Shape,
  around: Angle,
  lean: Angle,
) {
  (light, above) = (Light { around: F64(around), above: 35.0, softness: 0.3 }, each(10.0, 60.0))
  upright = tones_when_leaning(shape, light, above, 0.0)
  leaning = tones_when_leaning(shape, light, above, F64(lean))
  expect upright.count(tone => tone > 0.0) > 50
  for at, tone in leaning { expect tone.is_near(upright[at], 1e-6) }
}

type Seed = u32

fn pick(edit rng: random.Rng, choices: [F64]) -> F64 { choices[rng.below(choices.size)] }

// Looks back at a point from all over the lamp, and from a little beyond its rim.
fn Lamp.is_hidden_from(self, point: Vector, body: Body) -> Bool {
  across = @direction.unit_perpendicular() else panic("it's a direction")
  List.filled_by(5 * 24, at => at).all(at => {
    (share, angle) = (0.3 * F64(at / 24), (15.0 * F64(at)).to_radians())
    aside = across * angle.cos() + @direction.cross(across) * angle.sin()
    direction = -(@direction + aside * share * @spread).normalize_or_zero()
    body.first_contact(Ray { origin: point, direction }) is some(met) and met.depth < 0.0
  })
}

test "no light gets past a solid that hides the whole lamp" (shape: Shape, seed: Seed) {
  var rng = random.new(Int(seed))
  stretch = pick(edit rng, [0.1, 0.3, 1.0, 1.0, 3.0, 10.0])
  solid = "{shape.name} size 20 stretch {stretch} tilt {rng.below(360)} turn {rng.below(360)}"
  body = Stage(scene_file.parse("press line 0.1 gap 0.1\n{solid}")).bodies[0]
  softness = pick(edit rng, [0.0, 0.1, 0.3, 1.0])
  lamp = Lamp(Light { around: 360.0 * rng.float(), above: 90.0 * rng.float(), softness })

  // These points lie beyond the solid, and in its hollows.
  field = Field { value: 0.0, gradient: lamp.direction }
  for _ in 0..300 {
    scatter =
      vec3(rng.normal(), rng.normal(), rng.normal()) * 0.3 - lamp.direction * 2.0 * rng.float()
    point = body.center + scatter * body.radius * rng.float()
    lifted = point + lamp.direction * 0.5 * body.grain()
    if body.distance_to(lifted) > 0.0 and lamp.is_hidden_from(lifted, body) {
      surface = Surface { point, normal: lamp.direction, main: field, cross: field }
      expect lamp.light_on([body], surface) == 0.0
    }
  }
}

test "a shadow's edge is soft, whatever casts it" {
  (shape, above) = (each(Shape.all), each(15.0, 40.0, 90.0))
  solid = "{shape.name} size 20 lift 10 stretch {each(0.3, 1.0, 3.0)} tilt {each(0, 70)}"
  body = Stage(scene_file.parse("press line 0.1 gap 0.1\n{solid}")).bodies[0]
  lamp = Lamp(Light { around: 0.0, above, softness: 0.3 })

  // This line runs out from the middle of the shadow, in steps of a fortieth of its blur.
  depth = 2.0 * body.radius
  field = Field { value: 0.0, gradient: lamp.direction }
  lights = List.filled_by(400, step => {
    aside = vec3(F64(step) * lamp.spread * depth / 40.0, 0.0, 0.0)
    point = body.center - lamp.direction * depth + aside
    lamp.light_on([body], Surface { point, normal: lamp.direction, main: field, cross: field })
  })

  expect lights[0] < 0.6 and lights[399] == 1.0
  for at in 1..lights.size { expect (lights[at] - lights[at - 1]).abs() < 0.06 }
}
