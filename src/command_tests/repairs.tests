// Tests of what `repair yes` saves and prints.
import server/scenarios
import ../bitmap { Bitmap }
import ../brush { Brush }
import ../engraver
import ../main { with_tool }
import ../pieces
import ../scene_file
import ./runs { black, blue, expect_clean, pixels_of, run_scene }

test "an engraving with no faults needs no repair" with scenarios {
  scene =
    "label width 6 height 6 dpi 600\nview above 90 base 3\ntable width 400\npress line 0.1 gap 0.1"
  with_tool(() => {
    expect run_scene("{scene} dot 0.1 repair yes")
      == "Likely clogs cover 0.00 square mm.\nLoose specks: 0.\nNothing needed repair.\n"
    expect pixels_of("a.ppm", black) == engraver.engrave(scene_file.parse(scene))
  })
}

test "a repair removes a ball that's narrower than the dot, and shows it in blue" with scenarios {
  scene = "label width 10 height 4 dpi 254\npress line 0.3 gap 0.3 dot 0.71 repair yes\n"
    + "view above 90 base 2\nball x -2 size 0.8\nball x 2.05 y 0.05 size 0.7\n"
  drawn = engraver.engrave(scene_file.parse(scene))
  with_tool(() => {
    expect run_scene(scene)
      == "Likely clogs cover 0.00 square mm.\nLoose specks: 1.\nAll were repaired.\n"
    expect pixels_of("a.ppm", black)
      == Bitmap.filled_by(100, 40, (x, y) => drawn.has(x, y) and x < 50)
    expect pixels_of("p.ppm", blue)
      == Bitmap.filled_by(100, 40, (x, y) => drawn.has(x, y) and x >= 50)
  })
}

test "a ball's clogs are all repaired" with scenarios {
  scene = "label width 30 height 30 dpi 600\npress line 0.1 gap 0.1 repair yes\nball size 20\n"
  with_tool(() => {
    expect run_scene(scene) == "Likely clogs cover 0.43 square mm.\nAll were repaired.\n"
    expect_clean(scene)
  })
}

test "a white line runs unbroken along the front of a repaired goblet's rim" with scenarios {
  set_time_limit(120s)
  scene = "label width 30 height 56 dpi 1200\n"
    + "press line 0.12 gap 0.12 spacing 0.6 dot 0.8 repair yes\n"
    + "view above 28 base 7\nlight around 60 above 35\ngoblet size 48\n"
  with_tool(() => {
    expect run_scene(scene)
      == "Likely clogs cover 6.25 square mm.\nLoose specks: 14.\nAll were repaired.\n"
    expect_clean(scene)

    // This is the paper with room for a gap, within 12 pixels of the middle of the rim.
    ink = pixels_of("a.ppm", black)
    rim = Brush.round(6).paint_within(Bitmap.filled_by(1418, 700, (x, y) => {
      middle = 315.0 + 0.4695 * (584.0 * 584.0 - F64(x - 709).powi(2)).sqrt()
      not ink.has(x, y) and (F64(y) - middle).abs() <= 12.0
    }))

    expect pieces.split(rim).any(line => line.bounds.left < 300 and line.bounds.right > 1118)
  })
}

test "a bowl of fruit is only repaired if that's asked for" with scenarios {
  set_time_limit(120s)
  scene = "label width 50 height 36 dpi 600\nview above 25 base 10\ntable\nbowl size 12\n"
    + "ball x -5 lift 5 size 12\nlemon x 7 lift 5 size 14 tilt 70\npress line 0.15 gap 0.15"
  found = "Likely clogs cover 1.60 square mm.\nLoose specks: 1.\n"
  with_tool(() => {
    expect run_scene("{scene} dot 1 repair no") == found
    expect pixels_of("a.ppm", black) == engraver.engrave(scene_file.parse(scene))
    expect run_scene("{scene} dot 1 repair yes") == "{found}All were repaired.\n"
    expect_clean("{scene} dot 1")
  })
}

test "where the gap is one pixel, not even specks are repaired" with scenarios {
  scene = "label width 30 height 30 dpi 300\nball size 20\npress line 0.08 gap 0.08"
  with_tool(() => {
    expect run_scene("{scene} dot 0.4 repair yes")
      == "Clogs can't be found at this dpi. Use 318 or more.\nLoose specks: 4.\n"
        + "Nothing was repaired.\n"
    expect pixels_of("a.ppm", black) == engraver.engrave(scene_file.parse(scene))
  })
}
