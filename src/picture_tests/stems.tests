// Tests of whole pictures in which a stalk, a stem or a neck is about as thin as the press's line.
import random
import vectors { vec3 }
import ../bitmap { Bitmap, neighbors }
import ../body { Body }
import ../brush { Brush }
import ../clogs
import ../engraver { engrave }
import ../faults
import ../lathe { Ray, Vector }
import ../pieces
import ../scene_file
import ../stage { Stage, front_hit }
import ./regions { count_pieces, count_pieces_at, filled_in, is_joined }
import ./views { both, drawn_and_saved, ink_of_body, pixel_of, pixels_of_body }

// At 600 dpi, this line is 8 pixels, and is drawn as 9.
const coarse_press = "press line 0.3 gap 0.3\n"

test "a small pear and a slender goblet each print in one piece" {
  solid = each("pear size 8", "goblet size 20 stretch 0.15")
  scene = scene_file.parse("label width 8 height 23 dpi 600\nview base 2\n{coarse_press}{solid}")
  expect count_pieces(engrave(scene)) == 1
}

test "a slim bottle prints in one piece" {
  gap = each(0.3, 0.02)
  setup = "label width 30 height 25\npress line 0.3 gap {gap}\nview base 4\n"
  expect count_pieces(engrave(scene_file.parse("{setup}bottle size 20 stretch 0.15"))) == 1
}

test "a thin stem or stalk is one unbroken line, at most two drawn lines wide" {
  lines = each(
    "label width 6 height 4 dpi 600\nview base -3\ngoblet size 20 stretch 0.15",
    "label width 6 height 0.8 dpi 600\nview base -11.6\npear size 12 stretch 0.6",
  )
  ink = engrave(scene_file.parse(coarse_press + lines))
  expect count_pieces(ink) == 1 and clogs.find(ink, 8).count() == 0
  for row in ink.rows {
    expect row.split_where(is_ink => not is_ink).filter(run => run.size > 0) is [run]
      and run.size <= 18
  }
}

// Returns a number from `low` to `high` that's as likely to be in any one doubling as another.
fn between(edit rng: random.Rng, low: F64, high: F64) -> F64 { low * (high / low).pow(rng.float()) }

fn distance_from(ray: Ray, point: Vector) -> F64 {
  (point - ray.origin).cross(ray.direction).length()
}

// Returns 101 points of a body's axis, from its foot to its tip.
fn spine_of(body: Body, height: F64) -> List<Vector> {
  axis = vec3(
    body.turn_to_local(vec3(1.0, 0.0, 0.0)).z,
    body.turn_to_local(vec3(0.0, 1.0, 0.0)).z,
    body.turn_to_local(vec3(0.0, 0.0, 1.0)).z,
  )
  List.filled_by(101, at => body.center + axis * height * (F64(at) / 100.0 - 0.5))
}

fn count_pieces_along(ink: Bitmap, stage: Stage, points: [Vector], width: F64) -> Int {
  count_pieces_at(
    ink,
    (x, y) => points.any(point => distance_from(stage.sight(x, y), point) <= width / 2.0),
  )
}

// Expects ink, or paper that it encloses, within `reach` of where each point is seen.
fn expect_covered(ink: Bitmap, stage: Stage, points: [Vector], reach: F64) {
  covered = filled_in(ink).pixels().map(((x, y)) => stage.sight(x, y))
  for point in points {
    expect covered.any(ray => distance_from(ray, point) <= reach)
  }
}

test "any stalk, stem or neck prints whole, and is widened to at most two drawn lines" (seed: u32) {
  // A pixel is 0.1 mm. The height includes any stalk, and both it and the width are for size 1.
  var rng = random.new(Int(seed))
  (shape, height, width) =
    each(("apple", 1.17, 1.12), ("pear", 1.17, 0.73), ("goblet", 1.0, 0.54), ("bottle", 1.0, 0.3))
  (line, size) = (between(edit rng, 0.05, 0.9), between(edit rng, 0.3, 8.0))
  stretch = between(edit rng, 0.1, min(8.0 / size, 10.0))
  solid = "{shape} size {size} stretch {stretch} tilt {rng.below(360)} turn {rng.below(360)}"
  view = "view above {1 + rng.below(90)} base 7\n{solid} x {rng.float() / 10.0}"
  scene = scene_file.parse("label width 14 height 20 dpi 254\npress line {line} gap 0.2\n{view}")
  (stage, ink) = (Stage(scene), engrave(scene))

  // This is the solid's true shape, as the finest press of all would have it.
  exact =
    Stage(scene_file.parse("label width 1 dpi 10000\npress line 0.01 gap 0.01\n{solid}")).bodies[0]
  (body, drawn_line) = (stage.bodies[0], 0.1 * F64(scene.label.pixels(line) + 1))
  spine = spine_of(body, height * size)

  // Away from the axis, a wide foot that's seen edge on may still leave a crumb of its rim.
  expect count_pieces_along(ink, stage, spine, drawn_line) <= 1

  for y, row in ink.rows {
    for x, is_ink in row {
      ray = stage.sight(x, y)
      if is_ink
          and exact.first_contact(Ray { ..ray, origin: ray.origin - body.center + exact.center })
            is none {
        expect spine.any(point => distance_from(ray, point) <= drawn_line)
      }
    }
  }

  // Nothing is missing between its foot and its tip.
  if size * min(width * stretch, 1.0) >= line and size * height >= drawn_line {
    expect_covered(ink, stage, spine, drawn_line)
  }
}

// The viewer looks down on the flat top of this bottle, which is 100 mm above the table.
const backdrop = "view above 90 base 7\nbottle size 100 stretch 10\n"

test "a stalk stays whole where it rests on a solid that's listed first" {
  pear = "pear size 8 lift 100 tilt 135"
  ink = ink_of_body(
    Stage(scene_file.parse("label width 14 height 14 dpi 300\n{coarse_press}{backdrop}{pear}")),
    1,
  )
  alone = engrave(
    scene_file.parse("label width 14 height 14 dpi 300\n{coarse_press}view above 90 base 7\n{pear}")
  )
  expect count_pieces(ink) == 1
  expect ink.rows.map(row => row.find_last_where(pixel => pixel))
    == alone.rows.map(row => row.find_last_where(pixel => pixel))
}

test "a solid behind a stalk, stem or neck takes nothing from it, however close it is" (seed: u32) {
  var rng = random.new(Int(seed))
  (shape, height) = each(("apple", 1.17), ("pear", 1.17), ("goblet", 1.0), ("bottle", 1.0))
  (line, gap) = (between(edit rng, 0.05, 0.5), between(edit rng, 0.05, 0.5))
  (size, stretch) = (between(edit rng, 3.0, 10.0), between(edit rng, 0.3, 1.0))
  lean = "tilt {60 + rng.below(75)} turn {rng.below(360)} lift {100.0 + rng.float() / 2.0}"
  setup = "label width 14 height 14 dpi 254\npress line {line} gap {gap}\n{backdrop}"
  scene = scene_file.parse("{setup}{shape} size {size} stretch {stretch} {lean}")
  stage = Stage(scene)
  ink = ink_of_body(stage, 1)

  // This stretch has the stalk, stem or neck, and its joins.
  spine = spine_of(stage.bodies[1], height * size)
  narrow = if shape == "goblet" { spine[5..50] } else { spine[70..] }
  drawn_line = 0.1 * F64(scene.label.pixels(line) + 1)
  expect count_pieces_along(ink, stage, narrow, drawn_line) == 1
  expect_covered(ink, stage, narrow, drawn_line)
}

test "a stalk stays on a pear that's sunk almost to its axis in another solid" {
  pear = "pear size 12 stretch 0.3 tilt 90 lift 98.95"
  scene = scene_file.parse("label width 16 height 14 dpi 600\n{coarse_press}{backdrop}{pear}")
  stage = Stage(scene)
  ink = ink_of_body(stage, 1)
  spine = spine_of(stage.bodies[1], 1.17 * 12.0)
  expect count_pieces_along(ink, stage, spine[70..], 0.3) == 1
  expect count_pieces_along(ink, stage, [spine[99]], 0.3) == 1
}

test "a stalk's lines run along it, whatever its fruit's do" {
  // All that's seen is a stretch of the stalk.
  fruit = each("apple size 100", "pear size 100 stretch 1.5")
  setup = "label width 10 height 4 dpi 254\npress line 0.1 gap 0.1 spacing 1.2\n"
    + "view above 1 base -104\nlight around 0 above 0\n{fruit}"
  ink = engrave(scene_file.parse("{setup} stripes around"))
  expect ink == engrave(scene_file.parse("{setup} stripes along"))

  // A ring would join its two contours.
  for row in ink.rows {
    expect row.split_where(is_ink => not is_ink).filter(run => run.size > 0).size >= 4
  }
}

test "the rest of a fruit, and a goblet's stem, are striped as asked" {
  setup = "label width 4 height 4 dpi 254\npress line 0.1 gap 0.1\nview above 1 base -16\n"
    + "{each("apple", "pear", "goblet")} size 100"
  expect engrave(scene_file.parse(setup)) != engrave(scene_file.parse("{setup} stripes along"))
}

test "a stalk or a stem that a ball grazes stays in one piece with its solid" {
  (solids, height) = each(
    ("pear size 14\nball size 3 x 1.75 y -6 lift 15.7", 1.17 * 14.0),
    ("goblet size 15\nball size 4 x 2 y -6 lift 4.7", 15.0),
  )
  setup = "label width 12 height 19 dpi 600\nview base 2\npress line 0.3 gap 0.3 dot 0.5 repair yes"
  stage = Stage(scene_file.parse("{setup}\n{solids}"))
  spine = spine_of(stage.bodies[0], height)
  ends = [spine[0], spine[100]].map(point => pixel_of(stage, point))
  for ink in drawn_and_saved(stage, 0) { expect is_joined(ink, ends, 32) }
}

test "a grazed stalk runs right to the label's edge" {
  stage = Stage(
    scene_file.parse(
      "label width 30 height 11.6 dpi 600\npress line 0.3 gap 0.3 dot 1\nview base -13.4\n"
        + "pear size 14\nball size 3 x 1.75 y -6 lift 15.7\npanel left 15.2 top 0 width 15 height 12"
    )
  )
  ink = engrave(stage.scene)
  expect pieces.split(ink) is [stalk] and stalk.bounds.top == 227 and stalk.bounds.bottom == 275
  expect faults.find(ink, stage.scene.sizes()).is_clean()
}

// Returns whether a body is in view at each step along a line across it, or none beside the body.
fn seen_across(stage: Stage, body: Int, middle: Vector, across: Vector) -> List<Bool?> {
  List.filled_by(241, step => {
    ray = ray_across(stage, middle, across, step)
    stage.bodies[body].first_contact(ray).map(_ => front_hit(stage.bodies, ray)?.body == body)
  })
}

// A step is 0.025 mm, and the 120th is at `middle`.
fn ray_across(stage: Stage, middle: Vector, across: Vector, step: Int) -> Ray {
  Ray { origin: middle + across * (0.025 * F64(step - 120)), direction: stage.forward }
}

// Returns the widest stretch of a body that's in view along a line across it, in mm. That's endless
// if no other body hides it there, or comes within a pixel and a half.
fn width_in_view(stage: Stage, body: Int, middle: Vector, across: Vector) -> F64 {
  seen = seen_across(stage, body, middle, across)
  (some(first), some(last)) = (
    seen.find_where(own => own is not none),
    seen.find_last_where(own => own is not none),
  ) else return F64.infinity()
  is_grazed = List.filled_by(last - first + 13, step => first - 6 + step).any(step => {
    front_hit(stage.bodies, ray_across(stage, middle, across, step)) is some(hit)
      and hit.body != body
  })

  if not is_grazed { return F64.infinity() }
  0.025 * F64(seen.split_where(is_own => is_own != true).map(run => run.size).max() else 0)
}

// For size 1, these are the whole height, and the narrow part's ends and radius.
table Narrow | height: F64 | low: F64 | high: F64 | radius: F64 {
  apple      | 1.17        | 1.0      | 1.17      | 0.03
  pear       | 1.17        | 1.0      | 1.17      | 0.022
  goblet     | 1.0         | 0.1      | 0.4       | 0.04
  bottle     | 1.0         | 0.72     | 1.0       | 0.048
}

// A solid that's centered on a label whose pixels are 0.1 mm.
data Sitter {
  narrow: Narrow,
  setup: Text,
  solid: Text,
  alone: Stage,
  spine: List<Vector>,
  across: Vector,
  width: F64,  // of its narrow part
  drawn_line: F64,
}

fn any_sitter(edit rng: random.Rng, narrow: Narrow, size: F64) -> Sitter {
  (line, gap, above) = (1 + rng.below(4), 1 + rng.below(7), 1 + rng.below(25))
  (drawn_line, plain_width) = (0.1 * F64(line + 1), 2.0 * narrow.radius * size)
  stretch = (drawn_line * between(edit rng, 0.8, size / 2.25) / plain_width).clamp(0.1, 1.2)
  solid = "{narrow.name} size {size} stretch {stretch} tilt {rng.below(2) * rng.below(360)}"
    + " turn {rng.below(30) - 15} x {rng.float() / 10.0} lift 30\n"
  side = size * 15.0 / 9.0
  press = "label width {side} height {side} dpi 254\n"
    + "press line {F64(line) / 10.0} gap {F64(gap) / 10.0} dot 0.3 repair yes\n"
  rise = Stage(scene_file.parse(press + solid)).bodies[0].center.z * F64(above).to_radians().cos()
  setup = "{press}view above {above} base {side / 2.0 - rise}\nlight around {rng.below(360)}\n"
  alone = Stage(scene_file.parse(setup + solid))
  spine = spine_of(alone.bodies[0], narrow.height * size)
  across =
    (spine[100] - spine[0]).cross(alone.forward).normalize_or_zero() * F64(2 * rng.below(2) - 1)
  width = max(plain_width * stretch, drawn_line)
  Sitter { narrow, setup, solid, alone, spine, across, width, drawn_line }
}

// Returns the point of the axis that's `share` of the way up the narrow part.
fn Sitter.point_at(self, share: F64) -> Vector {
  height = @narrow.low + (@narrow.high - @narrow.low) * share
  @spine[0] + (@spine[100] - @spine[0]) * (height / @narrow.height)
}

// Returns a ball that's `distance` in front of that point, and hides so much of one side.
fn Sitter.any_ball(
  self,
  edit rng: random.Rng,
  share: F64,
  side: F64,
  hidden: F64,
  distance: F64,
) -> Text {
  size = between(edit rng, 1.0, @alone.bodies[0].solid.size / 1.5)
  at = @point_at(share)
    - @alone.forward * distance
    + @across * (side * (@width / 2.0 + size / 2.0 - hidden))
  "ball size {size} x {at.x} y {at.y} lift {at.z - size / 2.0}\n"
}

test "a narrow part grazed on one side is whole where a drawn line and a pixel show" (seed: u32) {
  set_time_limit(120s)
  var rng = random.new(Int(seed))
  sitter = any_sitter(edit rng, each(Narrow.all), 9.0)
  Sitter { narrow, setup, solid, alone, spine, across, width, drawn_line } = sitter

  // Any second ball is on the same side.
  count = 1 + rng.below(2)
  var balls = ""
  for _ in 0..count {
    (share, hidden) = (rng.float(), (width - drawn_line + 0.3) * rng.float() - 0.2)
    balls.add(sitter.any_ball(edit rng, share, 1.0, hidden, 20.0))
  }

  place = count * rng.below(2)
  stage = Stage(scene_file.parse(setup + if place == 0 { solid + balls } else { balls + solid }))
  if spine.any(point => width_in_view(stage, place, point, across) < drawn_line + 0.1) { return }

  // The ink at its tip is joined to the ink at its foot. A goblet's are far from its axis.
  (foot, tip) = (pixel_of(stage, spine[0]), pixel_of(stage, spine[100]))
  reach = if narrow is :goblet { 15 } else { 2 * stage.scene.sizes().line + 6 }
  if not is_joined(engrave(alone.scene), [foot, tip], reach - 3) { return }
  for ink in drawn_and_saved(stage, place) { expect is_joined(ink, [foot, tip], reach) }
}

// Returns the pixels of a shape that have a side on its border.
fn border_of(shape: Bitmap) -> Bitmap {
  Bitmap.filled_by(shape.width, shape.height(), (x, y) => {
    shape.has(x, y) and neighbors(x, y).any(((column, row)) => not shape.has(column, row))
  })
}

// Returns the border of the first solid, and that of its narrow part, wherever they're in view.
fn outline_in_view(stage: Stage) -> Bitmap {
  body = stage.bodies[0]
  [whole, narrow] = [false, true].map(is_narrow => {
    border_of(Bitmap.filled_by(stage.width, stage.height, (x, y) => {
      body.first_contact(stage.sight(x, y)) is some(contact)
        and (not is_narrow or body.is_on_narrow_part(contact.segment))
    }))
  }) else panic("there are two")

  seen = pixels_of_body(stage, 0)
  Bitmap.filled_by(
    seen.width,
    seen.height(),
    (x, y) => seen.has(x, y) and (whole.has(x, y) or narrow.has(x, y)),
  )
}

test "a solid gains no ink from others in front of it, except along its outline" (seed: u32) {
  set_time_limit(120s)
  var rng = random.new(Int(seed))
  sitter = any_sitter(edit rng, each(Narrow.all), 18.0)

  // From this far in front, the balls cast no shadow on it.
  var balls = ""
  for side in [1.0, -1.0, 1.0][..1 + rng.below(3)] {
    (share, hidden) = (rng.float(), 0.6 * sitter.width * rng.float())
    balls.add(sitter.any_ball(edit rng, share, side, hidden, 300.0))
  }

  stage = Stage(scene_file.parse(sitter.setup + sitter.solid + balls))
  ink = ink_of_body(stage, 0)
  gained = both(ink, ink.difference(engrave(sitter.alone.scene)))
  along = brush.spread(outline_in_view(stage), stage.scene.sizes().line + 1)
  expect both(gained, along) == gained
}

test "a stalk, stem or neck that's hidden right across still stops a gap short" {
  (solid, lift) = each(("pear size 40", 42.7), ("goblet size 40", 5.3), ("bottle size 40", 31.0))
  setup = "label width 8 height 8 dpi 254\npress line 0.2 gap 0.4\nview above 1 base {2.0 - lift}\n"
  stage =
    Stage(scene_file.parse("{setup}{solid}\nlemon size 12 stretch 0.2 tilt 90 y -20 lift {lift}"))
  ink = ink_of_body(stage, 0)
  margin = Brush.round(9)
    .paint_around(both(pixels_of_body(stage, 1), brush.spread(pixels_of_body(stage, 0), 1)))
  expect ink.count() > 100 and both(ink, margin).is_blank()
}

// Returns whether the first solid's ink stays a gap from wherever another starts to hide it.
fn stops_a_gap_short(stage: Stage) -> Bool {
  own = pixels_of_body(stage, 0)
  hiding = Bitmap.filled_by(own.width, own.height(), (x, y) => {
    not own.has(x, y)
      and neighbors(x, y).any(((column, row)) => own.has(column, row))
      and front_hit(stage.bodies, stage.sight(x, y)) is not none
  })

  margin = Brush.round(2 * stage.scene.sizes().gap + 1).paint_around(hiding)
  both(ink_of_body(stage, 0), margin).is_blank()
}

test "a solid stops a gap short of any balls that hide both sides of its narrow part" (seed: u32) {
  set_time_limit(120s)
  var rng = random.new(Int(seed))
  sitter = any_sitter(edit rng, each(Narrow.all), 9.0)

  // One ball lies right across it, or two each hide a side at the same height.
  (count, share) = (1 + rng.below(2), 0.8 * rng.float())
  var balls = ""
  for side in [1.0, -1.0][..count] {
    hidden = 0.2 + sitter.width * if count == 1 { 1.0 + rng.float() } else { 0.4 * rng.float() }
    balls.add(sitter.any_ball(edit rng, share, side, hidden, 20.0))
  }

  // A small ball may miss a side, and an apple may show all around its stalk.
  stage = Stage(scene_file.parse(sitter.setup + sitter.solid + balls))
  seen = seen_across(stage, 0, sitter.point_at(share), sitter.across).filter_map(is_seen => is_seen)
  if seen.first_items(4).has(true) or seen.last_items(4).has(true) { return }

  expect stops_a_gap_short(stage)
}

test "no stub rises to a stalk of which only a sliver shows" {
  scene = "label width 6 height 6 dpi 600\n{coarse_press}view base -10\n"
    + "pear size 14\nball size 3 x 1.45 y -6 lift 15"
  expect stops_a_gap_short(Stage(scene_file.parse(scene)))
}

test "a repair doesn't shave a grazed neck away from its tip" {
  text = """
    label width 16 height 10 dpi 254
    press line 0.1 gap 0.75 dot 0.3 repair yes
    light around 66
    view above 9.637 base -39.628
    bottle size 16.61 stretch 0.11 tilt 12 turn -13 x 0.06 lift 30
    ball size 5.56 x 4.575 y -29.3 lift 47.74
    ball size 2.88 x -0.06 y -29.15 lift 49.78
    """
  for ink in drawn_and_saved(Stage(scene_file.parse(text)), 0) {
    expect is_joined(ink, [(97, 41), (87, 89)], 2)
  }
}

test "a ball that touches one side of a stem two pixels wide doesn't hide the other" {
  text = """
    label width 15 height 15 dpi 254
    press line 0.1 gap 0.4 dot 0.3 repair yes
    light around 176
    view above 24 base -23.9595
    goblet size 9 stretch 0.23033 tilt 17 turn -4 x 0.03737 lift 30
    ball size 2.4961 x 0.92689 y -18.47205 lift 39.62728
    """
  stage = Stage(scene_file.parse(text))
  spine = spine_of(stage.bodies[0], 9.0)
  ends = [spine[0], spine[100]].map(point => pixel_of(stage, point))
  for ink in drawn_and_saved(stage, 0) { expect is_joined(ink, ends, 15) }
}

test "a grazed stalk keeps its tip where that's turned a little away from the viewer" {
  text = """
    label width 15 height 15 dpi 254
    press line 0.1 gap 0.6 dot 0.3 repair yes
    light around 78
    view above 12 base -26.95045
    apple size 9 stretch 0.7266 tilt 172 turn 13 x 0.05641 lift 30
    ball size 1.44365 x -0.36298 y -19.72733 lift 34.23982
    ball size 5.69187 x -2.39567 y -19.80382 lift 31.332
    """
  stage = Stage(scene_file.parse(text))
  spine = spine_of(stage.bodies[0], 1.17 * 9.0)
  ends = [spine[0], spine[100]].map(point => pixel_of(stage, point))
  for ink in drawn_and_saved(stage, 0) { expect is_joined(ink, ends, 8) }
}
