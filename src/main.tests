// These tests run the real main on a simulated machine. Others are in command_tests/.
import server/scenarios { CommandResult, read_file, read_file_bytes, run_command, write_file }
import ./bitmap { Bitmap }
import ./brush { Brush }
import ./clogs
import ./command_tests/runs {
  amber, black, blue, expect_clean, fingerprints, gray, one_ball, pixels_of, red, run_scene, white,
  yellow,
}
import ./engraver
import ./pieces
import ./specks

pub const apple =
  "label width 25.4 height 30 dpi 200\npress line 0.2 gap 0.2\ntable\napple size 16\n"

pub fn with_tool(commands: fn()) {
  files = [("apple.txt", apple), ("wrong.txt", "\napple size big")]
  scenarios.run(main, autostart: false, files: files.map(x => (x.0, x.1.bytes)), commands)
}

test "the proof shows the saved engraving, and its clogs at the press's gap" with scenarios {
  (press, line, gap) = each(("line 0.2 gap 0.5", 2, 4), ("line 0.5 gap 0.2", 4, 2))
  with_tool(() => {
    write_file("press.txt", apple.replace("line 0.2 gap 0.2", press))
    expect run_command("press.txt a.ppm p.ppm").exit_code == 0
    (ink, marked) = (pixels_of("a.ppm", black), pixels_of("p.ppm", red))
    expect marked == clogs.find(ink, gap) and marked != clogs.find(ink, line)

    (faded, flagged) = (pixels_of("p.ppm", gray), pixels_of("p.ppm", amber))
    patches = Brush.round(4 * gap + 1).paint_around(marked)
    expect faded == Bitmap.filled_by(200, 237, (x, y) => ink.has(x, y) and not patches.has(x, y))
    expect flagged == Bitmap.filled_by(200, 237, (x, y) => ink.has(x, y) and patches.has(x, y))
    expect pixels_of("p.ppm", yellow) == Bitmap.filled_by(
      200,
      237,
      (x, y) => patches.has(x, y) and not ink.has(x, y) and not marked.has(x, y),
    )
    expect 2 * faded.count() > ink.count()
  })
}

test "the lines that pinch show in amber, in both formats" with scenarios {
  with_tool(() => {
    press = "label width 20 height 20 dpi 600\npress line 0.1 gap 0.1 spacing 0.5\n"
    write_file("dark.txt", press + "view above 90 base 10\ntable width 22 tone 0.8\n")
    expect run_command("dark.txt a.ppm p.ppm").stdout == "Likely clogs cover 0.02 square mm.\n"
    expect run_command("dark.txt a.svg p.svg").exit_code == 0
    for color in [red, yellow, amber, gray] {
      shown = pixels_of("p.ppm", color)
      expect shown.width == 473 and shown.height() == 473 and not shown.is_blank()
      expect read_file("p.svg") is some(paths) and paths.contains("<path fill='#{color}' d='M")
    }
  })
}

type FineDpi = Int where 100 <= it <= 10_000

test "0.00 is printed only for no clog, and any other area is true to a hundredth" (
  dpi: FineDpi,
  drawn: u16,
) {
  scene = scene_file.parse("label width 10 height 10 dpi {dpi}\npress line 1 gap 1")
  pixel = (25.4 / F64(dpi)).powi(2)

  // The last two are on each side of half of a hundredth.
  half = (0.005 / pixel).floor().to_int() else panic("it's finite")
  pixels = each(Int(drawn), 0, 1, half, half + 1)
  area = F64(pixels) * pixel
  told = clog_report(scene, pixels).trim_prefix("Likely clogs cover ").trim_suffix(" square mm.")
  expect (told == "0.00") == (pixels == 0)
  expect if 0.0 < area < 0.005 {
    told == "less than 0.01"
  } else {
    told.to_float() is some(number) and number.is_near(area, 0.005001)
  }
}

test "with a dot, specks are counted and marked, and the engraving is the same" with scenarios {
  with_tool(() => {
    write_file("dot.txt", apple.replace("gap 0.2", "gap 0.2 dot 1.2"))
    (plain, dotted) = (run_command("apple.txt a.ppm p.ppm"), run_command("dot.txt b.ppm q.ppm"))
    expect read_file_bytes("b.ppm") == read_file_bytes("a.ppm")

    loose = specks.find(pixels_of("b.ppm", black), 10)
    expect loose.size > 0 and dotted.stdout == "{plain.stdout}Loose specks: {loose.size}.\n"
    flagged = pixels_of("q.ppm", amber)
    expect loose.all(speck => speck.pixels().all(((x, y)) => flagged.has(x, y)))
  })
}

test "a repair removes a ball that's narrower than the dot, and shows it in blue" with scenarios {
  scene = "label width 10 height 4 dpi 254\npress line 0.3 gap 0.3 dot 0.71 repair yes\n"
    + "view above 90 base 2\nball x -2 size 0.8\nball x 2.05 y 0.05 size 0.7\n"
  drawn = engraver.engrave(scene_file.parse(scene))
  with_tool(() => {
    expect run_scene(scene)
      == "Likely clogs cover 0.00 square mm.\nLoose specks: 1.\nAll were repaired.\n"
    expect pixels_of("a.ppm", black)
      == Bitmap.filled_by(100, 40, (x, y) => drawn.has(x, y) and x < 50)
    expect pixels_of("p.ppm", blue)
      == Bitmap.filled_by(100, 40, (x, y) => drawn.has(x, y) and x >= 50)
  })
}

test "an engraving with no faults needs no repair" with scenarios {
  scene =
    "label width 6 height 6 dpi 600\nview above 90 base 3\ntable width 400\npress line 0.1 gap 0.1"
  with_tool(() => {
    expect run_scene("{scene} dot 0.1 repair yes")
      == "Likely clogs cover 0.00 square mm.\nLoose specks: 0.\nNothing needed repair.\n"
    expect pixels_of("a.ppm", black) == engraver.engrave(scene_file.parse(scene))
  })
}

test "where the gap is one pixel, not even specks are repaired" with scenarios {
  scene = "label width 30 height 30 dpi 300\nball size 20\npress line 0.08 gap 0.08"
  with_tool(() => {
    expect run_scene("{scene} dot 0.4 repair yes")
      == "Clogs can't be found at this dpi. Use 318 or more.\nLoose specks: 4.\n"
        + "Nothing was repaired.\n"
    expect pixels_of("a.ppm", black) == engraver.engrave(scene_file.parse(scene))
  })
}

test "an SVG proof only has a blue path if some ink was removed" with scenarios {
  (settings, paths) = each(("", 0), ("dot 1.2", 0), ("dot 1.2 repair yes", 1))
  with_tool(() => {
    write_file("scene.txt", apple.replace("gap 0.2", "gap 0.2 {settings}"))
    expect run_command("scene.txt a.svg p.svg").exit_code == 0
    expect read_file("p.svg") is some(marked)
      and marked.count("<path") == 4 + paths
      and marked.count("<path fill='#006ee6' d='M") == paths
  })
}

test "a ball's clogs are all repaired" with scenarios {
  scene = "label width 30 height 30 dpi 600\npress line 0.1 gap 0.1 repair yes\nball size 20\n"
  with_tool(() => {
    expect run_scene(scene) == "Likely clogs cover 0.43 square mm.\nAll were repaired.\n"
    expect_clean(scene)
  })
}

test "a white line runs unbroken along the front of a repaired goblet's rim" with scenarios {
  set_time_limit(120s)
  scene = "label width 30 height 56 dpi 1200\n"
    + "press line 0.12 gap 0.12 spacing 0.6 dot 0.8 repair yes\n"
    + "view above 28 base 7\nlight around 60 above 35\ngoblet size 48\n"
  with_tool(() => {
    expect run_scene(scene)
      == "Likely clogs cover 6.25 square mm.\nLoose specks: 14.\nAll were repaired.\n"
    expect_clean(scene)

    // This is the paper with room for a gap, within 12 pixels of the middle of the rim.
    ink = pixels_of("a.ppm", black)
    rim = Brush.round(6).paint_within(Bitmap.filled_by(1418, 700, (x, y) => {
      middle = 315.0 + 0.4695 * (584.0 * 584.0 - F64(x - 709).powi(2)).sqrt()
      not ink.has(x, y) and (F64(y) - middle).abs() <= 12.0
    }))

    expect pieces.split(rim).any(line => line.bounds.left < 300 and line.bounds.right > 1118)
  })
}

test "a bowl of fruit is only repaired if that's asked for" with scenarios {
  set_time_limit(120s)
  scene = "label width 50 height 36 dpi 600\nview above 25 base 10\ntable\nbowl size 12\n"
    + "ball x -5 lift 5 size 12\nlemon x 7 lift 5 size 14 tilt 70\npress line 0.15 gap 0.15"
  found = "Likely clogs cover 1.60 square mm.\nLoose specks: 1.\n"
  with_tool(() => {
    expect run_scene("{scene} dot 1 repair no") == found
    expect pixels_of("a.ppm", black) == engraver.engrave(scene_file.parse(scene))
    expect run_scene("{scene} dot 1 repair yes") == "{found}All were repaired.\n"
    expect_clean("{scene} dot 1")
  })
}

test "a panel hides one ball, and leaves the other as it was" with scenarios {
  balls = "label width 50 height 30 dpi 600\npress line 0.1 gap 0.1\n"
    + "ball x -12 size 20\nball x 14 size 14\n"
  both = engraver.engrave(scene_file.parse(balls))
  with_tool(() => {
    expect run_scene(balls + "panel left 1 top 2 width 25 height 26\n")
      == "Likely clogs cover 0.20 square mm.\n"
    expect pixels_of("a.ppm", black)
      == Bitmap.filled_by(1182, 709, (x, y) => both.has(x, y) and x >= 650)

    // The panel has no mark in the proof, and nor do the clogs that it hides.
    expect pixels_of("p.ppm", white).rows.all(row => not row[..650].has(false))
  })
}

// The label is 200 by 100 pixels, with five level lines right across it.
const five_lines = "label width 20 height 10 dpi 254\nview above 90 base 5\ntable width 400\n"
  + "press line 0.2 gap 0.2 dot 0.8"

test "lines run right up to a panel, and the stubs that it leaves can be specks" with scenarios {
  (panel, kept, loose) = each(("left 0.8 width 18.4", 8, 0), ("left 0.79 width 18.42", 7, 10))
  lines = engraver.engrave(scene_file.parse(five_lines))
  with_tool(() => {
    expect run_scene("{five_lines}\npanel {panel} top 0 height 10\n")
      == "Likely clogs cover 0.00 square mm.\nLoose specks: {loose}.\n"
    expect pixels_of("a.ppm", black)
      == Bitmap.filled_by(200, 100, (x, y) => lines.has(x, y) and (x < kept or x >= 200 - kept))
  })
}

test "a panel that misses the label changes nothing" with scenarios {
  with_tool(() => {
    expect run_scene(one_ball) == "Likely clogs cover 0.43 square mm.\n"
    without = (read_file_bytes("a.ppm"), read_file_bytes("p.ppm"))
    expect run_scene("{one_ball}\npanel left 30 top 0 width 10 height 30\n")
      == "Likely clogs cover 0.43 square mm.\n"
    expect (read_file_bytes("a.ppm"), read_file_bytes("p.ppm")) == without
  })
}

test "a repair removes the stubs that a panel leaves, and only they are blue" with scenarios {
  lines = engraver.engrave(scene_file.parse(five_lines))
  with_tool(() => {
    expect run_scene("{five_lines} repair yes\npanel left 0.7 top -1 width 10 height 12\n")
      == "Likely clogs cover 0.00 square mm.\nLoose specks: 5.\nAll were repaired.\n"
    expect pixels_of("a.ppm", black)
      == Bitmap.filled_by(200, 100, (x, y) => lines.has(x, y) and x >= 107)
    expect pixels_of("p.ppm", blue)
      == Bitmap.filled_by(200, 100, (x, y) => lines.has(x, y) and x < 7)
  })
}

test "a panel over the whole label leaves nothing to repair" with scenarios {
  with_tool(() => {
    expect run_scene("{one_ball} dot 0.5 repair yes\npanel left -5 top -5 width 40 height 40\n")
      == "Likely clogs cover 0.00 square mm.\nLoose specks: 0.\nNothing needed repair.\n"
    for name in ["a.ppm", "p.ppm"] { expect pixels_of(name, white).count() == 709 * 709 }
  })
}

test "a panel that's narrower than the gap clogs, and a repair doesn't fill it" with scenarios {
  scene = "label width 10 height 10 dpi 254\ntable width 999 tone 0.8\n"
    + "panel left 5 top 0 width 0.1 height 10\npress line 0.2 gap 0.3 spacing 2.5"
  with_tool(() => {
    expect run_scene(scene) != "Likely clogs cover 0.00 square mm.\n"
    marked = pixels_of("p.ppm", red).pixels()
    expect marked.any(((x, _)) => x == 50)

    expect run_scene("{scene} repair yes").ends_with("All were repaired.\n")
    expect pixels_of("a.ppm", black).rows.all(row => not row[50])
    expect_clean(scene)
  })
}

test "an apple on a table matches its fingerprints, with and without a repair" with scenarios {
  (settings, engraving, marked) = each(
    ("repair no", "803adc1bcf43742c", "44079f914fbac4a7"),
    ("dot 1.2 repair yes", "539218c71834f4df", "fd02a2e0f145bda8"),
  )
  with_tool(() => {
    _ = run_scene(apple.replace("gap 0.2", "gap 0.2 {settings}"))
    expect fingerprints("ppm") == [engraving, marked]
  })
}

test "each solid that stands alone and needs no widening matches its fingerprints" with scenarios {
  (solid, engraving, marked) = each(
    ("ball size 11", "6694b11cc1ea6ac4", "ba304af59c4cff45"),
    ("apple size 11", "e38ee97d424a9b54", "10711b796d3cfac8"),
    ("pear size 11", "a985e7a47ef7dcce", "ae2210060704d746"),
    ("lemon size 11", "0763802ca02a66ea", "0d1aebe51ddf991b"),
    ("bottle size 11 stretch 0.4", "dd5eb0c9c4e971a5", "4ef192e8ff8ab792"),
    ("bowl size 5", "53300e6a0d2617ba", "39d45315769c31ad"),
    ("goblet size 11", "0e8b630c7c43f085", "4bc7620c7e9a6482"),
  )
  setup = "label width 16 height 16 dpi 254\npress line 0.2 gap 0.2 dot 0.5 repair yes\n"
  with_tool(() => {
    _ = run_scene("{setup}view above 30 base 3\ntable\n{solid} tilt 15")
    expect fingerprints("ppm") == [engraving, marked]
  })
}

test "a goblet behind two fruits matches its fingerprints, with no line across its foot"
    with scenarios {
  set_time_limit(120s)
  label = "label width 50 height 52 dpi 600\nview above 16 base 8\npress line 0.2 gap 0.2"
  solids = "goblet y 14 size 36\nball x -11 y -9 size 18\nlemon x 9 y -3 size 23\n"
  (scene, report, engraving, marked) = each(
    ("{label}\n{solids}", "3.22 square mm.\n", "cb490080cbeb4391", "363672ad35c4f5b4"),
    (
      "{label} dot 0.5 repair yes\n{solids}",
      "3.22 square mm.\nLoose specks: 0.\nAll were repaired.\n",
      "c62ab13a4b0d8016",
      "e8ca787ec6189e68",
    ),
    (
      "label width 30 height 24\npress line 0.1 gap 0.1 dot 5\nview above 20 base 4\ntable\n"
        + "goblet y 14 size 36\nball x -11 y -9 size 19\nball x 13 y -3 size 24\n",
      "0.88 square mm.\nLoose specks: 33.\n",
      "2d4c6c6d65032ed7",
      "de47bd7fbb46c544",
    ),
  )
  with_tool(() => {
    expect run_scene(scene) == "Likely clogs cover {report}"
    expect fingerprints("ppm") == [engraving, marked]
  })
}

test "a grazed stem and a grazed neck match their fingerprints, each in one piece" with scenarios {
  (dot, solids, report, engraving, marked) = each(
    (
      8.0,
      "goblet size 15\nball size 4 x 2 y -6 lift 4.7",
      "0.77 square mm.\nLoose specks: 1.\n",
      "a89366c0278bc38a",
      "8a5334b0b4776ce4",
    ),
    (
      2.5,
      "bottle size 20 stretch 0.3\nball size 3 x 1.7 y -6 lift 17.5",
      "0.74 square mm.\nLoose specks: 0.\n",
      "a06b491ba8ad52e1",
      "f714523c9e06e1d5",
    ),
  )
  setup = "label width 30 height 30 dpi 600\npress line 0.3 gap 0.3 dot {dot}\nview base 5\n"
  with_tool(() => {
    expect run_scene(setup + solids) == "Likely clogs cover {report}"
    expect fingerprints("ppm") == [engraving, marked]
  })
}

test "a pear stops a gap short of a ball that hides its stalk" with scenarios {
  scene = "label width 30 height 30 dpi 600\npress line 0.3 gap 0.3 dot 4\nview base 5\n"
    + "pear size 14\nball size 3 x 1 y -6 lift 15.7\n"
  with_tool(() => {
    expect run_scene(scene) == "Likely clogs cover 0.39 square mm.\nLoose specks: 1.\n"
    expect fingerprints("ppm") == ["9d35da225a4782ae", "34bc7d2c4b5daea9"]
  })
}

test "a byte order mark, comments and CRs change neither picture" with scenarios {
  marked_up = "\u{feff}# My label\r\nball size 20 # in the middle\r\n\r\n"
    + "press gap 0.1 line 0.1\r\nlabel dpi 600 height 30 width 30\r\n"
  with_tool(() => {
    for scene in [one_ball, marked_up] {
      write_file("scene.txt", scene)
      expect run_command("scene.txt a.svg p.svg")
        == CommandResult { stdout: "Likely clogs cover 0.43 square mm.\n" }
      expect fingerprints("svg") == ["948865d1c6bb8374", "978a3c43d440698a"]
    }
  })
}

test "a leaning lemon that's striped along its axis matches its fingerprints" with scenarios {
  scene = "label width 30 height 30 dpi 600\npress line 0.1 gap 0.1\n"
    + "lemon size 20 tilt 60 stripes along\n"
  with_tool(() => {
    expect run_scene(scene) == "Likely clogs cover 0.46 square mm.\n"
    expect fingerprints("ppm") == ["26d6955a84a6624e", "be4c513265d57d2b"]
  })
}

test "a clog that can't be repaired stays in the engraving, and is red in the proof"
    with scenarios {
  scene = "label width 30 height 30 dpi 600\npress line 0.3 gap 0.3 dot 0.5 repair yes\n"
    + "view base 5\npear size 14\nball size 3 x 1.65 y -6 lift 15.7\n"
  with_tool(() => {
    expect run_scene(scene)
      == "Likely clogs cover 0.46 square mm.\nLoose specks: 0.\nSome are left. See the proof.\n"
    left = clogs.find(pixels_of("a.ppm", black), 8)
    expect not left.is_blank() and pixels_of("p.ppm", red) == left
  })
}
