// Tests that certain scenes are saved byte for byte as they should be. `fingerprints`, in
// runs.tests, says how to renew the expected values when a picture is meant to change.
import server/scenarios { CommandResult, run_command, write_file }
import ../main { apple, with_tool }
import ./runs { fingerprints, one_ball, run_scene }

test "an apple on a table matches its fingerprints, with and without a repair" with scenarios {
  (settings, engraving, marked) = each(
    ("repair no", "803adc1bcf43742c", "44079f914fbac4a7"),
    ("dot 1.2 repair yes", "539218c71834f4df", "fd02a2e0f145bda8"),
  )
  with_tool(() => {
    _ = run_scene(apple.replace("gap 0.2", "gap 0.2 {settings}"))
    expect fingerprints("ppm") == [engraving, marked]
  })
}

test "each solid that stands alone and needs no widening matches its fingerprints" with scenarios {
  (solid, engraving, marked) = each(
    ("ball size 11", "6694b11cc1ea6ac4", "ba304af59c4cff45"),
    ("apple size 11", "e38ee97d424a9b54", "10711b796d3cfac8"),
    ("pear size 11", "a985e7a47ef7dcce", "ae2210060704d746"),
    ("lemon size 11", "0763802ca02a66ea", "0d1aebe51ddf991b"),
    ("bottle size 11 stretch 0.4", "dd5eb0c9c4e971a5", "4ef192e8ff8ab792"),
    ("bowl size 5", "53300e6a0d2617ba", "39d45315769c31ad"),
    ("goblet size 11", "0e8b630c7c43f085", "4bc7620c7e9a6482"),
  )
  setup = "label width 16 height 16 dpi 254\npress line 0.2 gap 0.2 dot 0.5 repair yes\n"
  with_tool(() => {
    _ = run_scene("{setup}view above 30 base 3\ntable\n{solid} tilt 15")
    expect fingerprints("ppm") == [engraving, marked]
  })
}

test "a leaning lemon that's striped along its axis matches its fingerprints" with scenarios {
  scene = "label width 30 height 30 dpi 600\npress line 0.1 gap 0.1\n"
    + "lemon size 20 tilt 60 stripes along\n"
  with_tool(() => {
    expect run_scene(scene) == "Likely clogs cover 0.46 square mm.\n"
    expect fingerprints("ppm") == ["26d6955a84a6624e", "be4c513265d57d2b"]
  })
}

test "a byte order mark, comments and CRs change neither picture" with scenarios {
  marked_up = "\u{feff}# My label\r\nball size 20 # in the middle\r\n\r\n"
    + "press gap 0.1 line 0.1\r\nlabel dpi 600 height 30 width 30\r\n"
  with_tool(() => {
    for scene in [one_ball, marked_up] {
      write_file("scene.txt", scene)
      expect run_command("scene.txt a.svg p.svg")
        == CommandResult { stdout: "Likely clogs cover 0.43 square mm.\n" }
      expect fingerprints("svg") == ["948865d1c6bb8374", "978a3c43d440698a"]
    }
  })
}

test "a goblet behind two fruits matches its fingerprints, with no line across its foot"
    with scenarios {
  set_time_limit(120s)
  label = "label width 50 height 52 dpi 600\nview above 16 base 8\npress line 0.2 gap 0.2"
  solids = "goblet y 14 size 36\nball x -11 y -9 size 18\nlemon x 9 y -3 size 23\n"
  (scene, report, engraving, marked) = each(
    ("{label}\n{solids}", "3.22 square mm.\n", "cb490080cbeb4391", "363672ad35c4f5b4"),
    (
      "{label} dot 0.5 repair yes\n{solids}",
      "3.22 square mm.\nLoose specks: 0.\nAll were repaired.\n",
      "c62ab13a4b0d8016",
      "e8ca787ec6189e68",
    ),
    (
      "label width 30 height 24\npress line 0.1 gap 0.1 dot 5\nview above 20 base 4\ntable\n"
        + "goblet y 14 size 36\nball x -11 y -9 size 19\nball x 13 y -3 size 24\n",
      "0.88 square mm.\nLoose specks: 33.\n",
      "2d4c6c6d65032ed7",
      "de47bd7fbb46c544",
    ),
  )
  with_tool(() => {
    expect run_scene(scene) == "Likely clogs cover {report}"
    expect fingerprints("ppm") == [engraving, marked]
  })
}

test "a grazed stem and a grazed neck match their fingerprints, each in one piece" with scenarios {
  (dot, solids, report, engraving, marked) = each(
    (
      8.0,
      "goblet size 15\nball size 4 x 2 y -6 lift 4.7",
      "0.77 square mm.\nLoose specks: 1.\n",
      "a89366c0278bc38a",
      "8a5334b0b4776ce4",
    ),
    (
      2.5,
      "bottle size 20 stretch 0.3\nball size 3 x 1.7 y -6 lift 17.5",
      "0.74 square mm.\nLoose specks: 0.\n",
      "a06b491ba8ad52e1",
      "f714523c9e06e1d5",
    ),
  )
  setup = "label width 30 height 30 dpi 600\npress line 0.3 gap 0.3 dot {dot}\nview base 5\n"
  with_tool(() => {
    expect run_scene(setup + solids) == "Likely clogs cover {report}"
    expect fingerprints("ppm") == [engraving, marked]
  })
}

test "a pear stops a gap short of a ball that hides its stalk" with scenarios {
  scene = "label width 30 height 30 dpi 600\npress line 0.3 gap 0.3 dot 4\nview base 5\n"
    + "pear size 14\nball size 3 x 1 y -6 lift 15.7\n"
  with_tool(() => {
    expect run_scene(scene) == "Likely clogs cover 0.39 square mm.\nLoose specks: 1.\n"
    expect fingerprints("ppm") == ["9d35da225a4782ae", "34bc7d2c4b5daea9"]
  })
}
