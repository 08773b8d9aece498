import ./scene_file
import ./shapes { Shape }

// The label is 400 pixels square, and the press holds lines and gaps of 2 pixels.
fn scene_of(lines: Str) -> Scene {
  scene_file.parse("label width 40 height 40 dpi 254\npress line 0.2 gap 0.2\n{lines}")
}

fn silhouette(scene: Scene) -> Bitmap {
  stage = Stage(scene)
  Bitmap.filled_by(400, 400, (x, y) => front_hit(stage.bodies, stage.sight(x, y)) is not none)
}

test "a scene with nothing in it is blank" { expect engrave(scene_of("")).count() == 0 }

test "nothing that stands behind a solid changes one pixel of it" {
  // The light is behind the viewer, so the back solid casts no shadow on the front one.
  front = "light around 0 above 20\nball y -10 size 18 tilt 30\n"
  back = "{each(Shape.all).name} x 4 y 30 size 16 tone 1 stripes {each("around", "along")}\n"
  (alone, cover) = (engrave(scene_of(front)), silhouette(scene_of(front)))
  hidden = silhouette(scene_of(back))
  expect Bitmap.filled_by(400, 400, (x, y) => cover.has(x, y) and hidden.has(x, y)).count() > 300

  for lines in [front + back, back + front + "table tone 0.8"] {
    together = engrave(scene_of(lines))
    changed = Bitmap.filled_by(
      400,
      400,
      (x, y) => cover.has(x, y) and together.has(x, y) != alone.has(x, y),
    )
    expect changed.count() == 0
  }
}

test "a solid has a contour, and the lines behind stop a gap short of it" {
  ball = "view above 90 base 20\nball size 20 lift 3 tone 0\n"
  ink = engrave(scene_of(ball + each("table width 200 tone 0.8", "bowl size 14 tone 1")))
  for y in 0..400 {
    for x in 0..400 {
      from_middle = (F64(x) - 199.5).hypot(F64(y) - 199.5)
      if 98.0 <= from_middle <= 99.0 { expect ink.has(x, y) }
      if 100.1 <= from_middle <= 102.1 { expect not ink.has(x, y) }
    }
  }
}

test "lines swell on the side away from the light" {
  ink = engrave(scene_of("light around -90 above 10\nball size 30"))
  left = Bitmap.filled_by(200, 400, (x, y) => ink.has(x, y)).count()
  expect 3 * left < 2 * (ink.count() - left)
}

test "no mark is thinner than the press's line" {
  ink = engrave(
    scene_of("table\nbowl size 11 stripes along\npear size 18 lift 3 tilt 20\nball x 19 y -9")
  )
  expect ink.count() > 20_000

  // A line of 2 pixels means that each inked pixel is in a square of four.
  specks = Bitmap.filled_by(400, 400, (x, y) => {
    ink.has(x, y) and not [(-1, -1), (-1, 1), (1, -1), (1, 1)].any(((right, down)) => {
      ink.has(x + right, y) and ink.has(x, y + down) and ink.has(x + right, y + down)
    })
  })

  expect specks.count() == 0
}
