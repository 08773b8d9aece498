// Tests of whole pictures in which nothing is in front of a stalk, a stem or a neck.
import random
import ../bitmap { Bitmap }
import ../clogs
import ../engraver { engrave }
import ../lathe { Ray, Vector }
import ../scene_file
import ../stage { Stage }
import ./regions { count_pieces, count_pieces_at, filled_in }
import ./sitters { between, coarse_press, spine_of }
import ./views { ink_of_body }

// The viewer looks down on the flat top of this bottle, which is 100 mm above the table.
const backdrop = "view above 90 base 7\nbottle size 100 stretch 10\n"

fn distance_from(ray: Ray, point: Vector) -> F64 {
  (point - ray.origin).cross(ray.direction).length()
}

fn count_pieces_along(ink: Bitmap, stage: Stage, points: [Vector], width: F64) -> Int {
  count_pieces_at(
    ink,
    (x, y) => points.any(point => distance_from(stage.sight(x, y), point) <= width / 2.0),
  )
}

// Expects ink, or paper that it encloses, within `reach` of where each point is seen.
fn expect_covered(ink: Bitmap, stage: Stage, points: [Vector], reach: F64) {
  covered = filled_in(ink).pixels().map(((x, y)) => stage.sight(x, y))
  for point in points {
    expect covered.any(ray => distance_from(ray, point) <= reach)
  }
}

test "a small pear and a slender goblet each print in one piece" {
  solid = each("pear size 8", "goblet size 20 stretch 0.15")
  scene = scene_file.parse("label width 8 height 23 dpi 600\nview base 2\n{coarse_press}{solid}")
  expect count_pieces(engrave(scene)) == 1
}

test "a slim bottle prints in one piece" {
  gap = each(0.3, 0.02)
  setup = "label width 30 height 25\npress line 0.3 gap {gap}\nview base 4\n"
  expect count_pieces(engrave(scene_file.parse("{setup}bottle size 20 stretch 0.15"))) == 1
}

test "a thin stem or stalk is one unbroken line, at most two drawn lines wide" {
  lines = each(
    "label width 6 height 4 dpi 600\nview base -3\ngoblet size 20 stretch 0.15",
    "label width 6 height 0.8 dpi 600\nview base -11.6\npear size 12 stretch 0.6",
  )
  ink = engrave(scene_file.parse(coarse_press + lines))
  expect count_pieces(ink) == 1 and clogs.find(ink, 8).count() == 0
  for row in ink.rows {
    expect row.split_where(is_ink => not is_ink).filter(run => run.size > 0) is [run]
      and run.size <= 18
  }
}

test "any stalk, stem or neck prints whole, and is widened to at most two drawn lines" (seed: u32) {
  // A pixel is 0.1 mm. The height includes any stalk, and both it and the width are for size 1.
  var rng = random.new(Int(seed))
  (shape, height, width) =
    each(("apple", 1.17, 1.12), ("pear", 1.17, 0.73), ("goblet", 1.0, 0.54), ("bottle", 1.0, 0.3))
  (line, size) = (between(edit rng, 0.05, 0.9), between(edit rng, 0.3, 8.0))
  stretch = between(edit rng, 0.1, min(8.0 / size, 10.0))
  solid = "{shape} size {size} stretch {stretch} tilt {rng.below(360)} turn {rng.below(360)}"
  view = "view above {1 + rng.below(90)} base 7\n{solid} x {rng.float() / 10.0}"
  scene = scene_file.parse("label width 14 height 20 dpi 254\npress line {line} gap 0.2\n{view}")
  (stage, ink) = (Stage(scene), engrave(scene))

  // This is the solid's true shape, as the finest press of all would have it.
  exact =
    Stage(scene_file.parse("label width 1 dpi 10000\npress line 0.01 gap 0.01\n{solid}")).bodies[0]
  (body, drawn_line) = (stage.bodies[0], 0.1 * F64(scene.label.pixels(line) + 1))
  spine = spine_of(body, height * size)

  // Away from the axis, a wide foot that's seen edge on may still leave a crumb of its rim.
  expect count_pieces_along(ink, stage, spine, drawn_line) <= 1

  for y, row in ink.rows {
    for x, is_ink in row {
      ray = stage.sight(x, y)
      if is_ink
          and exact.first_contact(Ray { ..ray, origin: ray.origin - body.center + exact.center })
            is none {
        expect spine.any(point => distance_from(ray, point) <= drawn_line)
      }
    }
  }

  // Nothing is missing between its foot and its tip.
  if size * min(width * stretch, 1.0) >= line and size * height >= drawn_line {
    expect_covered(ink, stage, spine, drawn_line)
  }
}

test "a stalk stays whole where it rests on a solid that's listed first" {
  pear = "pear size 8 lift 100 tilt 135"
  ink = ink_of_body(
    Stage(scene_file.parse("label width 14 height 14 dpi 300\n{coarse_press}{backdrop}{pear}")),
    1,
  )
  alone = engrave(
    scene_file.parse("label width 14 height 14 dpi 300\n{coarse_press}view above 90 base 7\n{pear}")
  )
  expect count_pieces(ink) == 1
  expect ink.rows.map(row => row.find_last_where(pixel => pixel))
    == alone.rows.map(row => row.find_last_where(pixel => pixel))
}

test "a solid behind a stalk, stem or neck takes nothing from it, however close it is" (seed: u32) {
  var rng = random.new(Int(seed))
  (shape, height) = each(("apple", 1.17), ("pear", 1.17), ("goblet", 1.0), ("bottle", 1.0))
  (line, gap) = (between(edit rng, 0.05, 0.5), between(edit rng, 0.05, 0.5))
  (size, stretch) = (between(edit rng, 3.0, 10.0), between(edit rng, 0.3, 1.0))
  lean = "tilt {60 + rng.below(75)} turn {rng.below(360)} lift {100.0 + rng.float() / 2.0}"
  setup = "label width 14 height 14 dpi 254\npress line {line} gap {gap}\n{backdrop}"
  scene = scene_file.parse("{setup}{shape} size {size} stretch {stretch} {lean}")
  stage = Stage(scene)
  ink = ink_of_body(stage, 1)

  // This stretch has the stalk, stem or neck, and its joins.
  spine = spine_of(stage.bodies[1], height * size)
  narrow = if shape == "goblet" { spine[5..50] } else { spine[70..] }
  drawn_line = 0.1 * F64(scene.label.pixels(line) + 1)
  expect count_pieces_along(ink, stage, narrow, drawn_line) == 1
  expect_covered(ink, stage, narrow, drawn_line)
}

test "a stalk stays on a pear that's sunk almost to its axis in another solid" {
  pear = "pear size 12 stretch 0.3 tilt 90 lift 98.95"
  scene = scene_file.parse("label width 16 height 14 dpi 600\n{coarse_press}{backdrop}{pear}")
  stage = Stage(scene)
  ink = ink_of_body(stage, 1)
  spine = spine_of(stage.bodies[1], 1.17 * 12.0)
  expect count_pieces_along(ink, stage, spine[70..], 0.3) == 1
  expect count_pieces_along(ink, stage, [spine[99]], 0.3) == 1
}

test "a stalk's lines run along it, whatever its fruit's do" {
  // All that's seen is a stretch of the stalk.
  fruit = each("apple size 100", "pear size 100 stretch 1.5")
  setup = "label width 10 height 4 dpi 254\npress line 0.1 gap 0.1 spacing 1.2\n"
    + "view above 1 base -104\nlight around 0 above 0\n{fruit}"
  ink = engrave(scene_file.parse("{setup} stripes around"))
  expect ink == engrave(scene_file.parse("{setup} stripes along"))

  // A ring would join its two contours.
  for row in ink.rows {
    expect row.split_where(is_ink => not is_ink).filter(run => run.size > 0).size >= 4
  }
}

test "the rest of a fruit, and a goblet's stem, are striped as asked" {
  setup = "label width 4 height 4 dpi 254\npress line 0.1 gap 0.1\nview above 1 base -16\n"
    + "{each("apple", "pear", "goblet")} size 100"
  expect engrave(scene_file.parse(setup)) != engrave(scene_file.parse("{setup} stripes along"))
}
