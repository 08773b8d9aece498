// Tests of scenes that have a panel for lettering.
import server/scenarios { read_file_bytes }
import ../bitmap { Bitmap }
import ../engraver
import ../main { with_tool }
import ../scene_file
import ./runs { black, blue, expect_clean, one_ball, pixels_of, red, run_scene, white }

// The label is 200 by 100 pixels, with five level lines right across it.
const five_lines = "label width 20 height 10 dpi 254\nview above 90 base 5\ntable width 400\n"
  + "press line 0.2 gap 0.2 dot 0.8"

test "a panel hides one ball, and leaves the other as it was" with scenarios {
  balls = "label width 50 height 30 dpi 600\npress line 0.1 gap 0.1\n"
    + "ball x -12 size 20\nball x 14 size 14\n"
  both = engraver.engrave(scene_file.parse(balls))
  with_tool(() => {
    expect run_scene(balls + "panel left 1 top 2 width 25 height 26\n")
      == "Likely clogs cover 0.20 square mm.\n"
    expect pixels_of("a.ppm", black)
      == Bitmap.filled_by(1182, 709, (x, y) => both.has(x, y) and x >= 650)

    // The panel has no mark in the proof, and nor do the clogs that it hides.
    expect pixels_of("p.ppm", white).rows.all(row => not row[..650].has(false))
  })
}

test "lines run right up to a panel, and the stubs that it leaves can be specks" with scenarios {
  (panel, kept, loose) = each(("left 0.8 width 18.4", 8, 0), ("left 0.79 width 18.42", 7, 10))
  lines = engraver.engrave(scene_file.parse(five_lines))
  with_tool(() => {
    expect run_scene("{five_lines}\npanel {panel} top 0 height 10\n")
      == "Likely clogs cover 0.00 square mm.\nLoose specks: {loose}.\n"
    expect pixels_of("a.ppm", black)
      == Bitmap.filled_by(200, 100, (x, y) => lines.has(x, y) and (x < kept or x >= 200 - kept))
  })
}

test "a panel that misses the label changes nothing" with scenarios {
  with_tool(() => {
    expect run_scene(one_ball) == "Likely clogs cover 0.43 square mm.\n"
    without = (read_file_bytes("a.ppm"), read_file_bytes("p.ppm"))
    expect run_scene("{one_ball}\npanel left 30 top 0 width 10 height 30\n")
      == "Likely clogs cover 0.43 square mm.\n"
    expect (read_file_bytes("a.ppm"), read_file_bytes("p.ppm")) == without
  })
}

test "a repair removes the stubs that a panel leaves, and only they are blue" with scenarios {
  lines = engraver.engrave(scene_file.parse(five_lines))
  with_tool(() => {
    expect run_scene("{five_lines} repair yes\npanel left 0.7 top -1 width 10 height 12\n")
      == "Likely clogs cover 0.00 square mm.\nLoose specks: 5.\nAll were repaired.\n"
    expect pixels_of("a.ppm", black)
      == Bitmap.filled_by(200, 100, (x, y) => lines.has(x, y) and x >= 107)
    expect pixels_of("p.ppm", blue)
      == Bitmap.filled_by(200, 100, (x, y) => lines.has(x, y) and x < 7)
  })
}

test "a panel over the whole label leaves nothing to repair" with scenarios {
  with_tool(() => {
    expect run_scene("{one_ball} dot 0.5 repair yes\npanel left -5 top -5 width 40 height 40\n")
      == "Likely clogs cover 0.00 square mm.\nLoose specks: 0.\nNothing needed repair.\n"
    for name in ["a.ppm", "p.ppm"] { expect pixels_of(name, white).count() == 709 * 709 }
  })
}

test "a panel that's narrower than the gap clogs, and a repair doesn't fill it" with scenarios {
  scene = "label width 10 height 10 dpi 254\ntable width 999 tone 0.8\n"
    + "panel left 5 top 0 width 0.1 height 10\npress line 0.2 gap 0.3 spacing 2.5"
  with_tool(() => {
    expect run_scene(scene) != "Likely clogs cover 0.00 square mm.\n"
    marked = pixels_of("p.ppm", red).pixels()
    expect marked.any(((x, _)) => x == 50)

    expect run_scene("{scene} repair yes").ends_with("All were repaired.\n")
    expect pixels_of("a.ppm", black).rows.all(row => not row[50])
    expect_clean(scene)
  })
}
