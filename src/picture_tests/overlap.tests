// Tests of whole pictures in which one solid hides part of another.
import ../bitmap { Bitmap, neighbors }
import ../engraver { engrave }
import ../scene { Scene }
import ../scene_file
import ../stage { Stage }

// The label is 200 pixels square, and the press holds lines and gaps of 2 pixels.
fn scene_of(lines: Str) -> Scene {
  scene_file.parse("label width 40 height 40 dpi 127\npress line 0.4 gap 0.4\n{lines}")
}

fn pixels_where(decide: pure fn(Int, Int) -> Bool) -> Bitmap { Bitmap.filled_by(200, 200, decide) }

// Returns a solid's depth at each pixel when it stands alone, which is infinite beside it.
fn depths_of(solid: Str) -> List<List<F64>> {
  stage = Stage(scene_of(solid))
  List.filled_by(200, y => List.filled_by(200, x => {
    stage.bodies[0].first_contact(stage.sight(x, y))?.depth else F64.infinity()
  }))
}

// Engraves `back` pale and then black, with its stripes turned and a dark table added. That moves
// no shadow, so it mustn't change one pixel of `front`.
fn expect_no_lines_across(front: Str, back: Str) {
  (near, far) = (depths_of(front), depths_of(back))
  on_front = pixels_where((x, y) => near[y][x] < far[y][x])
  on_back = pixels_where((x, y) => far[y][x] < near[y][x])
  expect pixels_where((x, y) => on_front.has(x, y) and far[y][x].is_finite()).count() > 200

  pale = engrave(scene_of("{front}\n{back} tone 0 stripes around"))
  dark = engrave(scene_of("{front}\n{back} tone 1 stripes along\ntable width 999 tone 1"))
  changed = pixels_where((x, y) => pale.has(x, y) != dark.has(x, y))
  expect pixels_where((x, y) => changed.has(x, y) and on_back.has(x, y)).count() > 200
  expect pixels_where((x, y) => changed.has(x, y) and on_front.has(x, y)).count() == 0

  // Nor does any other ink touch its own.
  joined = pixels_where((x, y) => {
    on_front.has(x, y)
      and dark.has(x, y)
      and neighbors(x, y)
        .any(((column, row)) => dark.has(column, row) and not on_front.has(column, row))
  })

  expect joined.count() == 0
}

test "fruit stays off a bowl's near wall, and its far wall stays off the fruit" {
  (bowl, fruit) = ("bowl size 12", "{each("apple", "pear", "lemon")} size 18 lift 3 tilt 15")
  expect_no_lines_across(bowl, fruit)
  expect_no_lines_across(fruit, bowl)
}

test "a bowl's near rim is unbroken where fruit goes down behind it" {
  (bowl, fruit) = ("bowl size 12 tone 0", "ball size 14 lift 2.4")
  (near, far) = (depths_of(bowl), depths_of(fruit))
  hidden = pixels_where((x, y) => far[y][x].is_finite() and near[y][x] < far[y][x])
  shown = pixels_where((x, y) => far[y][x] < near[y][x])
  rim = pixels_where((x, y) => hidden.has(x, y) and shown.has(x, y - 1))
  expect rim.count() > 50

  ink = engrave(scene_of("{bowl}\n{fruit}"))
  expect pixels_where((x, y) => rim.has(x, y) and not ink.has(x, y)).count() == 0
}

test "a solid behind a goblet stays off its stem" {
  expect_no_lines_across("goblet y -12 size 34", "{each("apple", "bowl")} y 8 size 10")
}

test "a solid behind a fruit stays off its stalk" {
  expect_no_lines_across("apple y -12 size 20", "bottle y 14 size 60")
}

test "a widened stem hides and is hidden like the rest of its solid" {
  goblet = "goblet size 34 stretch 0.1"
  expect_no_lines_across("{goblet} y -20 lift 3", "bottle size 80 y 10")

  // The ball covers part of the stem, and the light is behind the viewer.
  ball = "light around 0\nball size 6 y -20 lift 12 tone 0"
  (near, far) = (depths_of(ball), depths_of(goblet))
  hidden = pixels_where((x, y) => near[y][x].is_finite() and far[y][x].is_finite())
  (alone, together) = (engrave(scene_of(ball)), engrave(scene_of("{goblet}\n{ball}")))
  expect pixels_where((x, y) => hidden.has(x, y) and not alone.has(x, y)).count() > 20
  expect pixels_where((x, y) => hidden.has(x, y) and alone.has(x, y) != together.has(x, y)).count()
    == 0
}

test "solids that touch stay off each other" {
  // These middles are 20 apart, which is the sum of the radii.
  expect_no_lines_across("ball x -6 y -8 size 20", "ball x 6 y 8 size 20")
}

test "solids that pass through each other stay off each other" {
  (ball, other) =
    ("ball x -3 size 20", "{each("lemon", "bottle", "goblet")} x 4 y -5 lift 3 size 26 tilt 70")
  expect_no_lines_across(ball, other)
  expect_no_lines_across(other, ball)
}

test "of two solids in the very same place, only the first is drawn" {
  first = "pear size 25 tone 0.1\n"
  expect engrave(scene_of(first + "pear size 25 tone 1 stripes along"))
    == engrave(scene_of(first + first))
}

test "a solid that's listed again with a turn isn't drawn as speckles" {
  first = "pear size 25 tone 0.1\n"
  (turned, twice) =
    (engrave(scene_of(first + "pear size 25 turn 30")), engrave(scene_of(first + first)))
  expect pixels_where((x, y) => turned.has(x, y) != twice.has(x, y)).count() == 0
}
