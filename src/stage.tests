import ./scene_file
import ./shapes { Shape }

// The label is 400 pixels square, at ten to the millimeter.
fn stage_of(lines: Str) -> Stage {
  Stage(scene_file.parse("label width 40 height 40 dpi 254\npress line 0.1 gap 0.1\n{lines}"))
}

fn Stage.body_at(self, x: Int, y: Int) -> Int? { front_hit(@bodies, @sight(x, y))?.body }

test "a ball is drawn at its size and in its place" {
  stage = stage_of("view above 90 base 20\nball x 5 y 5 size 20")
  expect stage.width == 400 and stage.height == 400
  for (x, y) in [(151, 150), (348, 150), (250, 51), (250, 248)] { expect stage.body_at(x, y) == 0 }
  for (x, y) in [(149, 150), (350, 150), (250, 49), (250, 250)] {
    expect stage.body_at(x, y) is none
  }
}

test "the nearer solid is seen, whichever is listed first" {
  expect stage_of("ball y -10\nball y 15").body_at(200, 200) == 0
  expect stage_of("ball y 15\nball y -10").body_at(200, 200) == 1
}

test "fruit in a bowl is behind its near side and in front of its far side" {
  stage = stage_of("bowl size 10\nball size 14 lift 2")
  expect stage.body_at(200, 290) == 0
  expect stage.body_at(200, 190) == 1
  expect stage.body_at(120, 205) == 0
}

test "a solid rests at its lift, however it leans" {
  shape = each(Shape.all)
  stage = stage_of("{shape.name} size 10 lift 2 tilt {each(0, 50, -90, 180)} turn 30")
  var lowest = F64.infinity()
  for x in -100..100 {
    for y in -100..100 {
      up = Ray { origin: vec3(F64(x), F64(y), 0.0) * 0.15, direction: vec3(0.0, 0.0, 1.0) }
      if front_hit(stage.bodies, up) is some(hit) { lowest = min(lowest, hit.depth) }
    }
  }

  expect 1.999 <= lowest <= 2.1
}

fn Stage.rulings_at(self, x: Int, y: Int) -> [Ruling; 2] {
  ray = @sight(x, y)
  surface = if front_hit(@bodies, ray) is some(hit) {
    @body_surface(ray, hit)
  } else {
    @table_surface(ray)
  }

  [@project(surface.main, surface.normal), @project(surface.cross, surface.normal)]
}

test "a ruling's rate is how much it changes between neighboring pixels" {
  stage = stage_of("ball size 24 tilt 25 turn 40 stripes {each("around", "along")}")
  (x, y) = each((200, 210), (130, 230), (230, 280), (150, 140), (20, 380))
  set = each(0, 1)
  across = stage.rulings_at(x + 1, y)[set].value - stage.rulings_at(x - 1, y)[set].value
  down = stage.rulings_at(x, y + 1)[set].value - stage.rulings_at(x, y - 1)[set].value
  expect (across.hypot(down) / 2.0 / stage.rulings_at(x, y)[set].rate).is_near(1.0, 0.03)
}

test "a solid has no pinhole where a pixel's middle falls on its pole" {
  // These stand on one pole, so the other is exactly `size` above the table.
  (shape, size) = (each("ball", "lemon"), each(10..30))
  stage = stage_of("view above 60 base 10.05\n{shape} x 0.05 size {size}")
  ray = stage.sight(200, 299 - 5 * size)
  expect front_hit(stage.bodies, ray) is some(hit) and ray.at(hit.depth).z.is_near(F64(size), 1e-5)
}

// Returns how many of a grid of pixels show the second body, though the first is there too.
fn Stage.count_second_over_first(self) -> Int {
  var count = 0
  for y in 0..400 by 7 {
    for x in 0..400 by 7 {
      is_over_first = @bodies[0].first_contact(@sight(x, y)) is not none
      if is_over_first and @body_at(x, y) != 0 { count += 1 }
    }
  }

  count
}

type Angle = Int where -180 <= it <= 180
type Above = Int where 1 <= it <= 90

test "where two surfaces coincide, only the first is seen" (
  shape: Shape,
  tilt: Angle,
  turn: Angle,
  above: Above,
) {
  solid = "{shape.name} x 1 y 2 size 20"
  (first, second) = each(
    ("{solid} turn {tilt}", "{solid} turn {turn}"),
    ("{solid} tilt {tilt} turn {turn}", "{solid} tilt {-tilt} turn {turn + 180}"),
    // A ball's segments fall differently each way that it leans.
    ("ball size 20 turn {turn}", "ball size 20 tilt {tilt}"),
  )
  stage = stage_of("view above {above}\n{first}\n{second}")
  expect stage.count_second_over_first() == 0
}

test "only the first of two bottles is seen where their straight sides coincide" {
  bottle = "bottle size 200 x 0.3"
  stage = stage_of("view above {each(1, 5, 10)} base -45\n{bottle}\n{bottle} lift {each(0.1, 3.0)}")
  expect stage.body_at(200, 200) == 0 and stage.count_second_over_first() == 0
}

test "a ball that differs at all from an earlier one is seen where it's in front" {
  second = each("x 0.01", "y -0.01", "lift 0.01", "stretch 1.001")
  for lines in ["ball size 20 {second}", "ball size 20.01", "apple size 20"] {
    expect stage_of("ball size 20\n{lines}").count_second_over_first() > 100
  }
}
