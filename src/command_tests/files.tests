// Tests of which files are saved, in what format, and which are never touched.
import server/scenarios { read_file, read_file_bytes, run_command, write_file }
import ../engraver
import ../main { apple, with_tool }
import ../scene_file
import ./runs { black, one_ball, pixels_of, refusal, white }

test "every pixel of the engraving is pure ink or pure paper" with scenarios {
  with_tool(() => {
    expect run_command("apple.txt a.ppm p.ppm").exit_code == 0
    (ink, paper) = (pixels_of("a.ppm", black), pixels_of("a.ppm", white))
    expect ink.width == 200 and ink.height() == 237
    expect ink.count() + paper.count() == 200 * 237
    expect ink.count() > 4000 and paper.count() > ink.count()
  })
}

test "each file's name chooses its format" with scenarios {
  with_tool(() => {
    expect run_command("apple.txt a.svg p.png") == refusal(2, "p.png has to end in .svg or .ppm")
    expect read_file("a.svg") is none
    expect run_command("apple.txt a.svg p.SVG").exit_code == 0
    expect read_file("a.svg") is some(engraving)
      and engraving.contains("width='25.4000mm'")
      and engraving.count("<path") == 1
    expect read_file("p.SVG") is some(marked) and marked.contains("<path fill='#dc0000' d='M")

    expect run_command("apple.txt b.svg q.ppm").exit_code == 0
    expect read_file("b.svg") == read_file("a.svg")
    expect read_file_bytes("q.ppm") is some(pixels) and pixels.starts_with("P6")
  })
}

test "the scene is never written over" with scenarios {
  with_tool(() => {
    expect run_command("apple.txt ./apple.txt p.ppm")
      == refusal(2, "apple.txt and ./apple.txt are the same file")
    expect run_command("apple.txt a.ppm apple.txt")
      == refusal(2, "apple.txt and apple.txt are the same file")
    expect read_file("apple.txt") == apple
  })
}

test "the proof never replaces the engraving" with scenarios {
  with_tool(() => {
    expect run_command("apple.txt a.ppm p.ppm").exit_code == 0
    expect run_command("apple.txt b.ppm ./b.ppm")
      == refusal(2, "b.ppm and ./b.ppm are the same file")
    expect read_file_bytes("b.ppm") == read_file_bytes("a.ppm")

    // A file that's already there is left as it was.
    write_file("c.ppm", "old")
    expect run_command("apple.txt c.ppm c.ppm") == refusal(2, "c.ppm and c.ppm are the same file")
    expect read_file("c.ppm") == "old"
  })
}

test "a wrong name for either picture saves nothing, and leaves the scene as it was"
    with scenarios {
  (names, message) = each(
    ("a.png p.ppm", "a.png has to end in .svg or .ppm"),
    ("a.ppm ./scene.txt", "scene.txt and ./scene.txt are the same file"),
  )
  with_tool(() => {
    write_file("scene.txt", one_ball)
    expect run_command("scene.txt {names}") == refusal(2, message)
    for name in ["a.png", "a.ppm", "p.ppm"] { expect read_file_bytes(name) is none }
    expect read_file("scene.txt") == one_ball
  })
}

test "the new engraving stays if the proof can't be saved" with scenarios {
  with_tool(() => {
    expect run_command("apple.txt a.ppm none/p.ppm")
      == refusal(3, "\"none/p.ppm\": no such file or folder")
    expect pixels_of("a.ppm", black) == engraver.engrave(scene_file.parse(apple))
    expect read_file_bytes("none/p.ppm") is none
  })
}
