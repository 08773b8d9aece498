// Tests of which scenes are refused, and of the messages and exit codes.
import server/scenarios { read_file, read_file_bytes, run_command, write_file }
import ../main { with_tool }
import ./runs { fingerprints, one_ball, refusal, run_scene }

test "each failure has its message and exit code" with scenarios {
  with_tool(() => {
    expect run_command("wrong.txt a.ppm p.ppm")
      == refusal(1, "wrong.txt:2: 'size' has to be a number from 0.01 to 10000, and not 'big'")
    expect run_command("none.txt a.ppm p.ppm") == refusal(2, "\"none.txt\": no such file or folder")
    expect read_file_bytes("a.ppm") is none
    expect run_command("apple.txt none/a.ppm p.ppm")
      == refusal(3, "\"none/a.ppm\": no such file or folder")
  })
}

test "a label with too many pixels is refused before anything is saved" with scenarios {
  with_tool(() => {
    write_file("huge.txt", "label width 500 height 500\npress line 0.1 gap 0.1\nball\n")
    limit = "the limit is 500,000,000 in all. Its size is in mm"
    expect run_command("huge.txt a.ppm p.ppm")
      == refusal(1, "huge.txt:1: the label is 23623 by 23623 pixels, and {limit}")
    expect read_file_bytes("a.ppm") is none and read_file_bytes("p.ppm") is none
  })
}

test "a press that's typed in microns is refused before anything is saved" with scenarios {
  (scene, place, name, value) = each(
    ("press line 0.1 gap 0.1 dot 150 repair yes\nlabel dpi 50\ntable\napple", 1, "dot", "150"),
    ("press line 40 gap 40\nlabel dpi 50\ntable\napple", 1, "line", "40"),
    (
      "label width 30 height 30 dpi 600\npress line 0.1 gap 0.1 dot 10.01 repair yes\nball size 20",
      2,
      "dot",
      "10.01",
    ),
  )
  with_tool(() => {
    write_file("scene.txt", scene)
    range = "has to be a number from 0.01 to 10, and not '{value}'. It's in mm"
    expect run_command("scene.txt a.ppm p.ppm") == refusal(1, "scene.txt:{place}: '{name}' {range}")
    expect read_file_bytes("a.ppm") is none and read_file_bytes("p.ppm") is none
  })
}

test "a dot of just 10 mm is accepted" with scenarios {
  scene = "label width 20 height 10 dpi 254\npress line 0.2 gap 0.2 dot 10\n"
    + "view above 90 base 5\ntable width 400\n"
  with_tool(() => {
    expect run_scene(scene) == "Likely clogs cover 0.00 square mm.\nLoose specks: 0.\n"
  })
}

test "the least spacing is drawn, and a micron less is refused before anything is saved"
    with scenarios {
  too_tight = "{one_ball} spacing 0.338"
  with_tool(() => {
    write_file("tight.txt", too_tight)
    expect run_command("tight.txt a.ppm p.ppm")
      == refusal(1, "tight.txt:3: 'spacing' has to be at least 0.339 to hold a line and a gap")
    expect read_file_bytes("a.ppm") is none and read_file_bytes("p.ppm") is none
    expect read_file("tight.txt") == too_tight

    expect run_scene("{one_ball} spacing 0.339") == "Likely clogs cover 0.39 square mm.\n"
    expect fingerprints("ppm") == ["c4b65015e7327125", "09ef4ebbfe527fc3"]
  })
}

test "a repair that's neither yes nor no is a mistake, and nothing is saved" with scenarios {
  with_tool(() => {
    write_file(
      "scene.txt",
      "label width 30 height 30 dpi 600\npress line 0.1 gap 0.1 repair maybe\nball size 20\n",
    )
    expect run_command("scene.txt a.ppm p.ppm")
      == refusal(1, "scene.txt:2: 'repair' has to be yes or no, and not 'maybe'")
    expect read_file_bytes("a.ppm") is none and read_file_bytes("p.ppm") is none
  })
}

test "a panel with no height, or a second panel, is a mistake, and nothing is saved"
    with scenarios {
  (panels, message) = each(
    ("panel left 5 top 5 width 20", "4: the panel needs its 'height'"),
    (
      "panel left 1 top 1 width 5 height 2\npanel left 24 top 1 width 5 height 2",
      "5: there's already a line for the panel",
    ),
  )
  with_tool(() => {
    write_file("scene.txt", "{one_ball}\n{panels}\n")
    expect run_command("scene.txt a.ppm p.ppm") == refusal(1, "scene.txt:{message}")
    expect read_file_bytes("a.ppm") is none and read_file_bytes("p.ppm") is none
  })
}
