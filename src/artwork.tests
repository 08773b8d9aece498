import random
import ./bitmap { Pixel, Window }
import ./brush { Brush }
import ./picture_tests/regions { filled_in }
import ./pieces
import ./scene { Panel }
import ./scene_file
import ./shapes { Shape }
import ./stage { Stage, front_hit }

test "a pinch between two solids that can't be opened is shortened, until it's no clog" {
  text = """
    label width 40 height 36 dpi 600
    press line 0.16 gap 0.27 dot 1 repair yes
    view above 42.91 base 8
    light around -3.51 above 64.32
    lemon x -3.37 y 1.79 size 9.55 turn 139.95 stripes along
    bowl x -5.33 y -3.45 size 6.11 turn 40.84 stripes along
    pear x -4.76 y -1.19 size 11.17 tilt 87.45 turn 353.39
    """
  expect prepare(scene_file.parse(text)).verdict is some(:all_repaired)
}

// The label is 120 pixels square, and the solids crowd its middle.
fn any_scene(seed: u32, solids: Int, is_on_table: Bool) -> Scene {
  var rng = random.new(Int(seed))
  (line, gap) = (0.05 + 0.4 * rng.float(), 0.11 + 0.4 * rng.float())
  var text = "label width 12 height 12 dpi 254\nview above {1 + rng.below(90)} base 3\n"
  text.add("press line {line} gap {gap} dot {0.01 + 1.5 * rng.float()} repair yes\n")
  text.add("light around {rng.below(360)}\n{if is_on_table { "table" } else { "" }}\n")
  for _ in 0..solids {
    text.add("{Shape.all[rng.below(Shape.all.size)].name} size {1.0 + 7.0 * rng.float()}")
    text.add(" x {6.0 * rng.float() - 3.0} y {3.0 * rng.float()} stretch {0.2 + rng.float()}")
    text.add(
      " tilt {rng.below(360)} turn {rng.below(360)} stripes {["around", "along"][rng.below(2)]}\n"
    )
  }

  scene_file.parse(text)
}

test "a repair of any scene does no harm, and is truly reported" (seed: u32) {
  set_time_limit(120s)
  expect_harmless_repair(any_scene(seed, 3, true))
}

test "a repair around any panel does no harm, and leaves it bare" (seed: u32) {
  set_time_limit(120s)
  expect_harmless_repair(with_any_panel(any_scene(seed, 3, true), seed))
}

// Each side of the panel is as often as not so short that it could clog.
fn with_any_panel(scene: Scene, seed: u32) -> Scene {
  var rng = random.new(Int(seed) + 1)
  width = 0.01 + [0.3, 8.0][rng.below(2)] * rng.float()
  height = 0.01 + [0.3, 8.0][rng.below(2)] * rng.float()
  (x, y) = (3.0 + 6.0 * rng.float(), 4.0 + 6.0 * rng.float())
  Scene { ..scene, panel: Panel { left: x - width / 2.0, top: y - height / 2.0, width, height } }
}

fn expect_harmless_repair(scene: Scene) {
  (drawn, art, stage, sizes) =
    (engraver.engrave(scene), prepare(scene), Stage(scene), scene.sizes())
  (before, after) = (faults.find(drawn, sizes), faults.find(art.ink, sizes))
  loose = specks.draw(before.specks, drawn)
  expect (art.verdict is some(:some_left)) == not after.is_clean()
  expect art.ink.crop(scene.panel_window()).is_blank()
  expect Brush.round(sizes.line).paint_within(art.ink) == art.ink
  expect after.clogs.pixels().all(((x, y)) => before.clogs.has(x, y))
  expect specks.draw(after.specks, drawn).pixels().all(((x, y)) => loose.has(x, y))

  for (x, y) in art.ink.difference(drawn).pixels() {
    around = Window.of_pixel(x, y).grown(2 * (sizes.line + sizes.gap) + 4)
    expect loose.has(x, y) or not before.clogs.crop(around).is_blank()
  }

  // Solids that pass through each other can be drawn touching at a corner, even far from any clog.
  expect contacts(drawn, stage).has_all(contacts(art.ink, stage))
}

// Returns each pair of inked pixels that touch, and are on different solids or the table.
fn contacts(ink: Bitmap, stage: Stage) -> Set<(Pixel, Pixel)> {
  owners = List.filled_by(
    ink.height(),
    y => List.filled_by(ink.width, x => front_hit(stage.bodies, stage.sight(x, y))?.body),
  )
  var pairs = Set<(Pixel, Pixel)>()
  for (x, y) in ink.pixels() {
    for (column, row) in [(x + 1, y), (x - 1, y + 1), (x, y + 1), (x + 1, y + 1)] {
      if ink.has(column, row) and owners[row][column] != owners[y][x] {
        pairs.add(((x, y), (column, row)))
      }
    }
  }

  pairs
}

test "solids whose ink meets at a corner near a clog are parted" {
  scene = any_scene(each(115, 208, 354, 363), 3, true)
  expect not contacts(engraver.engrave(scene), Stage(scene)).is_empty()
  expect contacts(prepare(scene).ink, Stage(scene)).is_empty()
}

// Returns the ink and all that it encloses. Where the label crops a solid, there's no outline, so
// the label's edge stands in for one.
fn within_outline(ink: Bitmap, stage: Stage) -> Bitmap {
  walls = Bitmap.filled_by(ink.width, ink.height(), (x, y) => {
    is_on_edge = not ink.window().grown(-1).has(x, y)
    ink.has(x, y) or (is_on_edge and front_hit(stage.bodies, stage.sight(x, y)) is not none)
  })

  filled_in(walls)
}

test "a repair breaks no solid's outline, stalk or stem" (seed: u32) {
  scene = any_scene(seed, 1, false)
  (drawn, stage, sizes) = (engraver.engrave(scene), Stage(scene), scene.sizes())
  kept = drawn.difference(specks.draw(specks.find(drawn, sizes.dot), drawn))
  (before, after) = (within_outline(kept, stage), within_outline(prepare(scene).ink, stage))
  expect pieces.split(after).size <= pieces.split(before).size

  // No paper that the outline enclosed has been let out.
  expect before.pixels().all(((x, y)) => after.has(x, y) or kept.has(x, y))
}

test "a repair doesn't break a contour whose outer side is under the panel" {
  (press, above, around, solid, row) = each(
    ("line 0.2 gap 0.6", 68, 309, "goblet size 19 stretch 2", 6),
    ("line 0.1 gap 0.3", 24, 242, "bowl size 11", 7),
  )

  // All that's seen is the back of the rim, which has a long clog just inside its contour.
  scene = scene_file.parse(
    "label width 20 height 4 dpi 254\npress {press} repair yes\nview above {above} base -13\n"
      + "light around {around} above 30\n{solid} tone 0\n"
      + "panel left 0 top 0 width 20 height {F64(row) / 10.0}"
  )
  art = prepare(scene)
  expect art.found.clogged_pixels > 0 and not art.ink.rows[row][75..125].has(false)
}
