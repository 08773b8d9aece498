// Tests of whole pictures in which fruit comes close behind the near rim of a bowl or a goblet.
import random
import vectors { vec3 }
import ../bitmap { Bitmap, Pixel, Window }
import ../brush { Brush }
import ../engraver { engrave }
import ../lathe { Vector }
import ../scene { Solid }
import ../scene_file
import ../stage { Stage }
import ./regions { is_joined }
import ./views { both, drawn_and_saved, pixel_of, pixels_of_body }

// Returns points along the inner edge of the near half of an upright vessel's rim.
fn near_rim(solid: Solid) -> List<Vector> {
  (radius, height) = if solid.shape is :bowl { (1.36, 0.98) } else { (0.245, 1.0) }
  List.filled_by(361, step => {
    angle = (F64(step) / 2.0).to_radians()
    vec3(solid.x, solid.y, 0.0)
      + vec3(-radius * angle.cos(), -radius * angle.sin(), height) * solid.size
  })
}

// Returns whether one line follows these places, straying by at most `slack` pixels.
fn has_line_along(ink: Bitmap, places: [Pixel], line: Int, slack: Int) -> Bool {
  var path = Bitmap.blank(ink.width, ink.height())
  path.set_all(places, true)
  is_joined(both(ink, brush.spread(path, line + slack)), places, slack)
}

test "the near rim's line is whole below a ball that rests in a bowl" {
  (gap, above) = each((0.2, 33.0), (0.2, 31.0), (0.02, 32.9))

  // This is a strip of a label that's 50 by 36, with its base at 8.
  stage = Stage(
    scene_file.parse(
      "label width 12.01 height 5 \npress line 0.2 gap {gap} dot 0.5 repair yes\n"
        + "view base -0.0645 above {above}\nbowl size 14\nball size 14 lift 2.8"
    )
  )
  rim = near_rim(stage.scene.solids[0])[150..=210].map(point => pixel_of(stage, point))
  for ink in drawn_and_saved(stage, 0) { expect has_line_along(ink, rim, 10, 8) }
}

test "the near rim's line is whole where a ball leans on it, whichever is listed first" {
  (bowl, ball) = ("bowl size 8\n", "ball size 5 y -8.5 lift 6.3\n")
  (solids, place) = each((bowl + ball, 0), (ball + bowl, 1))
  setup = "label width 12 height 6 dpi 254\npress line 0.2 gap 0.3\nview above 20 base -0.5\n"
  stage = Stage(scene_file.parse(setup + solids))
  rim = near_rim(stage.scene.solids[place])[130..=230].map(point => pixel_of(stage, point))
  expect has_line_along(drawn_and_saved(stage, place)[0], rim, 2, 2)
}

test "the fold in front of an apple's dimple is whole below a ball that lies there" {
  setup = "label width 16 height 12 dpi 254\npress line 0.3 gap 0.5\nview above 20 base -29\n"
  solids = "light around 0 above 30\napple size 36 tone 0\nball size 3 x 3.5 lift 33.3"
  ink = drawn_and_saved(Stage(scene_file.parse(setup + solids)), 0)[0]
  expect is_joined(ink, [(80, 97), (112, 98)], 2)
}

// Returns a fruit whose lower outline passes near a point of the rim, on either side of it.
fn any_fruit_by(edit rng: random.Rng, rim: Vector, above: Int) -> Text {
  radius = rim.xy().length()
  size = radius * (0.3 + 0.7 * rng.float())
  drop = size * (0.8 * rng.float() - 0.2) * rng.float()
  inset = size / 2.0 + drop * rng.float() / F64(above).to_radians().tan() + 2.5 * rng.float() - 1.0
  at = rim * (1.0 - inset / radius)
  "{["ball", "apple", "pear", "lemon"][rng.below(4)]} size {size} x {at.x} y {at.y}"
    + " lift {max(rim.z - drop - size / 2.0, 0.0)} tilt {rng.below(2) * rng.below(360)}\n"
}

// Returns whether a point of a vessel is nearer than all of the fruit's outline that's close by.
fn is_in_front(stage: Stage, fruit: Bitmap, vessel: Int, point: Vector) -> Bool {
  (x, y) = pixel_of(stage, point)
  reach = stage.scene.sizes().line + stage.scene.sizes().gap + 4
  around = Window.of_pixel(x, y).grown(reach)
  fruit.crop(around).pixels_from(around).all(((column, row)) => {
    is_inside = bitmap.neighbors(column, row).all(((right, down)) => fruit.has(right, down))
    if is_inside and (column, row) != (x, y) { return true }

    ray = stage.sight(column, row)
    depth = stage.bodies[1 - vessel].first_contact(ray)?.depth else panic("it's seen there")
    depth > (point - ray.origin).dot(ray.direction) + 0.1
  })
}

test "a rim's line that's whole without a fruit is whole wherever it's in front" (seed: u32) {
  set_time_limit(120s)
  var rng = random.new(Int(seed))
  (line, gap, above) = (1 + rng.below(6), 1 + rng.below(6), 17 + rng.below(72))
  vessel = if rng.below(4) > 0 {
    "bowl size {5.0 + 4.0 * rng.float()}\n"
  } else {
    "goblet size {25 + rng.below(20)}\n"
  }

  press = "press line {F64(line) / 10.0} gap {F64(gap) / 10.0} dot 0.8 repair yes\n"
  rim = near_rim(scene_file.parse(press + vessel).solids[0])
  target = rim[20 + rng.below(321)]
  fruit = any_fruit_by(edit rng, target, above)

  // The label is a strip along the rim, and a pixel is 0.1 mm.
  rise = target.y * F64(above).to_radians().sin() + target.z * F64(above).to_radians().cos()
  setup = "label width 26 height 6 dpi 254\n{press}view above {above} base {2.5 - rise}\n"
    + "light around {rng.below(360)}\n"
  place = rng.below(2)
  stage = Stage(scene_file.parse(setup + if place == 0 { vessel + fruit } else { fruit + vessel }))
  (alone, inks) = (engrave(scene_file.parse(setup + vessel)), drawn_and_saved(stage, place))

  // No ink can go where all that shows of the vessel is thinner than a line.
  room = brush.spread(Brush.round(line + 2).paint_within(pixels_of_body(stage, place)), 1)
  (seen, inside) = (pixels_of_body(stage, 1 - place), room.window().grown(-line - 2))
  stretches = rim.split_where(point => {
    (x, y) = pixel_of(stage, point)
    not (inside.has(x, y) and room.has(x, y) and is_in_front(stage, seen, place, point))
  })

  for stretch in stretches {
    places = stretch.map(point => pixel_of(stage, point))
    if places.size < 10 or not has_line_along(alone, places, line, 3) { continue }
    expect has_line_along(inks[0], places, line, 3)

    // A repair may thin the line from either side.
    expect has_line_along(inks[1], places, line, line + 3)
  }
}
