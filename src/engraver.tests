import random
import vectors { vec3 }
import ./bitmap { Window }
import ./clogs
import ./picture_tests/views { pixels_of_body }
import ./scene_file
import ./shapes { Shape }

// The label is 400 pixels square, and the press holds lines and gaps of 2 pixels.
fn scene_of(lines: Str) -> Scene {
  scene_file.parse("label width 40 height 40 dpi 254\npress line 0.2 gap 0.2\n{lines}")
}

test "a scene with nothing in it is blank" { expect engrave(scene_of("")).count() == 0 }

test "nothing that stands behind a solid changes one pixel of it" {
  // The light is behind the viewer, so the back solid casts no shadow on the front one.
  front = "light around 0 above 20\nball y -10 size 18 tilt 30\n"
  back = "{each(Shape.all).name} x 4 y 30 size 16 tone 1 stripes {each("around", "along")}\n"
  (alone, cover) = (engrave(scene_of(front)), pixels_of_body(Stage(scene_of(front)), 0))
  hidden = pixels_of_body(Stage(scene_of(back)), 0)
  expect Bitmap.filled_by(400, 400, (x, y) => cover.has(x, y) and hidden.has(x, y)).count() > 300

  for lines in [front + back, back + front + "table tone 0.8"] {
    together = engrave(scene_of(lines))
    changed = Bitmap.filled_by(
      400,
      400,
      (x, y) => cover.has(x, y) and together.has(x, y) != alone.has(x, y),
    )
    expect changed.count() == 0
  }
}

test "a solid has a contour, and the lines behind stop a gap short of it" {
  ball = "view above 90 base 20\nball size 20 lift 3 tone 0\n"
  ink = engrave(scene_of(ball + each("table width 200 tone 0.8", "bowl size 14 tone 1")))
  for y in 0..400 {
    for x in 0..400 {
      from_middle = (F64(x) - 199.5).hypot(F64(y) - 199.5)
      if 98.0 <= from_middle <= 99.0 { expect ink.has(x, y) }
      if 100.1 <= from_middle <= 102.1 { expect not ink.has(x, y) }
    }
  }
}

test "lines swell on the side away from the light" {
  ink = engrave(scene_of("light around -90 above 10\nball size 30"))
  left = Bitmap.filled_by(200, 400, (x, y) => ink.has(x, y)).count()
  expect 3 * left < 2 * (ink.count() - left)
}

test "no mark is thinner than the press's line" {
  ink = engrave(
    scene_of("table\nbowl size 11 stripes along\npear size 18 lift 3 tilt 20\nball x 19 y -9")
  )
  expect ink.count() > 20_000

  // A line of 2 pixels means that each inked pixel is in a square of four.
  specks = Bitmap.filled_by(400, 400, (x, y) => {
    ink.has(x, y) and not [(-1, -1), (-1, 1), (1, -1), (1, 1)].any(((right, down)) => {
      ink.has(x + right, y) and ink.has(x, y + down) and ink.has(x + right, y + down)
    })
  })

  expect specks.count() == 0
}

test "plain hatching and crosshatching leave no clogs" {
  (tone, line, gap) = (0.1 * F64(each(0..=10)), each(0.1, 0.3), each(0.2, 0.5))
  scene = scene_file.parse(
    "label width 20 height 20 dpi 254\npress line {line} gap {gap}\ntable width 999 tone {tone}"
  )
  expect clogs.find(engrave(scene), scene.label.pixels(gap)).count() == 0
}

// Returns each width that a run of ink has, or of paper, leaving out the runs at the two ends.
fn run_widths(pixels: [Bool], is_ink: Bool) -> List<Int> {
  var widths = Set<Int>(), start = 0
  for at in 1..pixels.size {
    if pixels[at] == pixels[start] { continue }
    if start > 0 and pixels[start] == is_ink { widths.add(at - start) }
    start = at
  }

  widths.keys()
}

// The table's level lines are 20 pixels apart. The press holds a line of 2 pixels and a gap of 5,
// which are drawn as 3 and 6, so one set can reach a tone of 0.7.
fn evenly_toned(tone: F64) -> Bitmap {
  engrave(
    scene_file.parse(
      "label width 10 height 10 dpi 254\npress line 0.2 gap 0.5 spacing 2.5\nview base 2.02\ntable width 999 tone {tone}"
    )
  )
}

fn has_only_level_lines(ink: Bitmap) -> Bool {
  ink.rows.all(row => not (row.has(true) and row.has(false)))
}

test "one set of lines swells from the press's line until it leaves the press's gap" {
  (tone, width) = each((0.12, 3), (0.2, 4), (0.5, 10), (0.65, 13), (0.7, 14))
  ink = evenly_toned(tone)
  expect has_only_level_lines(ink)
  column = ink.rows.map(row => row[0])
  expect run_widths(column, true) == [width]
  expect run_widths(column, false) == [20 - width]
}

test "past that, crosshatching makes up the tone, as far as 88% ink" {
  tone = each(0.72, 0.8, 0.88, 1.0)
  ink = evenly_toned(tone)
  expect not has_only_level_lines(ink)
  expect run_widths(ink.rows.map(row => not row.has(false)), false) == [6]
  expect (F64(ink.count()) / 10_000.0).is_near(min(tone, 0.88), 0.01)
}

test "a tone too light for half of the thinnest line is bare paper" {
  // The last lines to go are 40 pixels apart, so half of one is a tone of 0.0375.
  expect evenly_toned(0.037).count() == 0
  expect run_widths(evenly_toned(0.038).rows.map(row => row[0]), true) == [3]
}

// Returns how often a step of half a stripe's spacing goes between ink and paper, on a ball that's
// 300 pixels wide and seen from above. `heading` gives the step's direction at a point of the ball.
fn share_of_crossings(ink: Bitmap, heading: fn(Vector) -> Vector) -> F64 {
  var crossings = 0
  for y in 120..280 {
    for x in 120..280 {
      (right, back) = (F64(x) - 199.5, 199.5 - F64(y))
      point = vec3(right, back, (150.0 * 150.0 - right * right - back * back).sqrt())
      step = (heading(point).xy().normalize_or_zero() * 6.0).map(F64.round)
      (across, up) = (step.x.to_int_clamped(-6, 6), step.y.to_int_clamped(-6, 6))
      if ink.has(x, y) != ink.has(x + across, y - up) { crossings += 1 }
    }
  }

  F64(crossings) / (160.0 * 160.0)
}

test "stripes run around a solid's axis or along it, as asked, however it leans" {
  (lean, axis) = each(
    ("tilt 0", vec3(0.0, 0.0, 1.0)),
    ("tilt 90", vec3(1.0, 0.0, 0.0)),
    ("tilt 90 turn 45", vec3(1.0, -1.0, 0.0)),
    ("tilt -45", vec3(-1.0, 0.0, 1.0)),
  )
  way = each("around", "along")
  ball = "ball size 30 tone 0.4 gloss 0 {lean} stripes {way}"
  ink = engrave(scene_of("view above 90 base 20\nlight above 90\n{ball}"))
  around = share_of_crossings(ink, point => axis.cross(point))
  along = share_of_crossings(ink, point => axis.cross(point).cross(point))
  (following, crossing) = if way == "around" { (around, along) } else { (along, around) }
  expect following < 0.1
  expect crossing > 0.6
}

test "a solid's crosshatching cuts across its main lines" {
  ball = "ball size 30 tone 1 gloss 0 tilt 90 stripes {each("around", "along")}"
  ink = engrave(scene_of("view above 90 base 20\n{ball}"))
  axis = vec3(1.0, 0.0, 0.0)
  expect share_of_crossings(ink, point => axis.cross(point)) > 0.15
  expect share_of_crossings(ink, point => axis.cross(point).cross(point)) > 0.15
}

test "stripes that face the viewer are the stated distance apart" {
  // The default is 2.2 times a line of 4 pixels and a gap of 6.
  (spacing, pixels) = each(("", 22), ("spacing 1.5", 15), ("spacing 3", 30))
  press = "label width 20 height 1 dpi 254\npress line 0.3 gap 0.5 {spacing}\n"

  // All that's seen is the straight band of a bottle on its side, in an even shade.
  bottle = "view above 90 base 0.5\nlight around 90 above 0\nbottle x 80 size 400 tilt 90"
  row = engrave(scene_file.parse(press + bottle)).rows[5]
  expect row[pixels..] == row[..200 - pixels]
  expect run_widths(row, true) is [line] and run_widths(row, false) == [pixels - line]
}

test "a contour is drawn where a solid folds over itself, and at a crease" {
  // Below row 100, the only mark down the middle is the goblet's knob, or the edge of the label.
  (lines, row) = each(
    ("view above 60 base 20\nlight around 0 above 60\ngoblet size 120 tone 0", 120),
    ("view above 1 base -20\nlight around 0 above 0\nbottle size 200 tone 0", 262),
  )
  ink = engrave(scene_of(lines))
  expect ink.has(200, row)
  expect ink.rows[100..].count(pixels => pixels[200]) == 3
}

test "a contour is a whole line wide even where the light falls squarely on it" {
  ink = engrave(scene_of("view above 90 base 20\nlight around -90 above 0\nball size 30 tone 0"))
  for y in 195..205 { expect ink.rows[y][49..53] == [false, true, true, true] }
}

// Gives each setting one of its values, which are mostly the ends of its range.
fn pick_settings(edit rng: random.Rng, template: Str) -> Text {
  template.split(' ')
    .map(word => {
      choices = word.split('|').list()
      "{choices[rng.below(choices.size)]}"
    })
    .join(" ")
}

test "settings at the ends of their ranges are engraved without a panic" {
  var rng = random.new(each(0..150))
  solid = " x 0|0|0|-10000 y 0|0|0|10000 lift 0|0|10000 size 0.01|1|20|10000 stretch 0.1|1|10"
    + " tilt 0|90|180|-360|33 turn 0|90|-45 tone 0|1 gloss 0|1 stripes around|along \n"
  setup = [
    "label width 0.1 height 0.1 dpi 10|10000 \n press line 0.01 gap 0.01",
    "label width 31 height 31 dpi 25.4 \n press line 0.01|10 gap 0.01|10",
    "label width 200 height 200 dpi 10 \n press line 1 gap 1 spacing 11|10000",
  ][rng.below(3)]
  text = pick_settings(
    edit rng,
    "{setup} \n view above 1|45|90 base 0|0|15.5|-10000 \n table width 0.01|10000 tone 0|1 \n"
      + " light around 0|90|180 above 0|45|90 softness 0|1 \n"
      + " ball|apple|pear|lemon {solid} bottle|bowl|goblet {solid}",
  )
  ink = engrave(scene_file.parse(text))
  expect ink.width > 0 and ink.height() > 0
}

// Returns the share of ink at the middle of the table, with a low light on the left.
fn ink_in_shadow(light: Str, solids: Str) -> F64 {
  setup = "label width 6 height 6 dpi 600\npress line 0.1 gap 0.1\nview above 90 base 3"
  scene = scene_file.parse("{setup}\nlight around -90 above 25 {light}\ntable width 400\n{solids}")
  ink = engrave(scene)
  expect clogs.find(ink, scene.label.pixels(scene.press.gap)).count() == 0
  F64(ink.count()) / F64(ink.width * ink.height())
}

test "a solid casts its shadow, wherever it comes in the scene" {
  (near, far) = ("ball size 30 x -34\n", "ball size 10 x 100\n")
  expect 0.73 <= ink_in_shadow("softness 0", each(near + far, far + near, far + near + far)) <= 0.79
}

test "a bowl's or a goblet's shadow is as dark as a ball's" {
  (light, solid) = each(("", "bowl size 14 x -34"), ("softness 0", "goblet size 40 x -72"))
  expect 0.73 <= ink_in_shadow(light, solid) <= 0.79
}

test "a panel is bare, and takes nothing else but what it leaves too thin to print" (seed: u32) {
  var rng = random.new(Int(seed))
  line = 1 + rng.below(6)
  text = "label width 6 height 6 dpi 254\npress line {F64(line) / 10.0} gap 0.2\ntable tone 0.6\n"
    + "{Shape.all[rng.below(Shape.all.size)].name} size 4 tilt {rng.below(360)}\n"
  (left, top) = (rng.below(80) - 15, rng.below(80) - 15)
  panel = Window { left, top, right: left + 1 + rng.below(60), bottom: top + 1 + rng.below(60) }
  placed = "panel left {F64(left) / 10.0} top {F64(top) / 10.0}"
    + " width {F64(panel.width()) / 10.0} height {F64(panel.height()) / 10.0}"

  (whole, ink) = (engrave(scene_file.parse(text)), engrave(scene_file.parse(text + placed)))
  rubbed_out = Bitmap.filled_by(60, 60, (x, y) => whole.has(x, y) and not panel.has(x, y))
  expect ink == Brush.round(line).paint_within(rubbed_out)
  expect ink.difference(whole).pixels().all(((x, y)) => panel.grown(line - 1).has(x, y))
}

test "a line that a panel covers along its length stays only while the press can hold it" {
  (top, column) = each((1.5, ".#####.."), (1.2, ".###...."), (1.1, "........"))
  text = "label width 10 height 10 dpi 254\npress line 0.3 gap 0.5 spacing 2.5\nview base 2.85\n"
    + "table width 999 tone 0.25\npanel left 2 top {top} width 6 height 1"
  rows = engrave(scene_file.parse(text)).rows[8..16]
  expect rows.map(row => if row[50] { "#" } else { "." }).join("") == column
}
