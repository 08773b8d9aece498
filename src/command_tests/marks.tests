// Tests of what the proof shows, and in which colors.
import server/scenarios { read_file, read_file_bytes, run_command, write_file }
import ../bitmap { Bitmap }
import ../brush { Brush }
import ../clogs
import ../main { apple, with_tool }
import ../specks
import ./runs { amber, black, gray, pixels_of, red, run_scene, yellow }

test "the proof shows the saved engraving, and its clogs at the press's gap" with scenarios {
  (press, line, gap) = each(("line 0.2 gap 0.5", 2, 4), ("line 0.5 gap 0.2", 4, 2))
  with_tool(() => {
    write_file("press.txt", apple.replace("line 0.2 gap 0.2", press))
    expect run_command("press.txt a.ppm p.ppm").exit_code == 0
    (ink, marked) = (pixels_of("a.ppm", black), pixels_of("p.ppm", red))
    expect marked == clogs.find(ink, gap) and marked != clogs.find(ink, line)

    (faded, flagged) = (pixels_of("p.ppm", gray), pixels_of("p.ppm", amber))
    patches = Brush.round(4 * gap + 1).paint_around(marked)
    expect faded == Bitmap.filled_by(200, 237, (x, y) => ink.has(x, y) and not patches.has(x, y))
    expect flagged == Bitmap.filled_by(200, 237, (x, y) => ink.has(x, y) and patches.has(x, y))
    expect pixels_of("p.ppm", yellow) == Bitmap.filled_by(
      200,
      237,
      (x, y) => patches.has(x, y) and not ink.has(x, y) and not marked.has(x, y),
    )
    expect 2 * faded.count() > ink.count()
  })
}

test "the lines that pinch show in amber, in both formats" with scenarios {
  with_tool(() => {
    press = "label width 20 height 20 dpi 600\npress line 0.1 gap 0.1 spacing 0.5\n"
    write_file("dark.txt", press + "view above 90 base 10\ntable width 22 tone 0.8\n")
    expect run_command("dark.txt a.ppm p.ppm").stdout == "Likely clogs cover 0.02 square mm.\n"
    expect run_command("dark.txt a.svg p.svg").exit_code == 0
    for color in [red, yellow, amber, gray] {
      shown = pixels_of("p.ppm", color)
      expect shown.width == 473 and shown.height() == 473 and not shown.is_blank()
      expect read_file("p.svg") is some(paths) and paths.contains("<path fill='#{color}' d='M")
    }
  })
}

test "with a dot, specks are counted and marked, and the engraving is the same" with scenarios {
  with_tool(() => {
    write_file("dot.txt", apple.replace("gap 0.2", "gap 0.2 dot 1.2"))
    (plain, dotted) = (run_command("apple.txt a.ppm p.ppm"), run_command("dot.txt b.ppm q.ppm"))
    expect read_file_bytes("b.ppm") == read_file_bytes("a.ppm")

    loose = specks.find(pixels_of("b.ppm", black), 10)
    expect loose.size > 0 and dotted.stdout == "{plain.stdout}Loose specks: {loose.size}.\n"
    flagged = pixels_of("q.ppm", amber)
    expect loose.all(speck => speck.pixels().all(((x, y)) => flagged.has(x, y)))
  })
}

test "an SVG proof only has a blue path if some ink was removed" with scenarios {
  (settings, paths) = each(("", 0), ("dot 1.2", 0), ("dot 1.2 repair yes", 1))
  with_tool(() => {
    write_file("scene.txt", apple.replace("gap 0.2", "gap 0.2 {settings}"))
    expect run_command("scene.txt a.svg p.svg").exit_code == 0
    expect read_file("p.svg") is some(marked)
      and marked.count("<path") == 4 + paths
      and marked.count("<path fill='#006ee6' d='M") == paths
  })
}

test "a clog that can't be repaired stays in the engraving, and is red in the proof"
    with scenarios {
  scene = "label width 30 height 30 dpi 600\npress line 0.3 gap 0.3 dot 0.5 repair yes\n"
    + "view base 5\npear size 14\nball size 3 x 1.65 y -6 lift 15.7\n"
  with_tool(() => {
    expect run_scene(scene)
      == "Likely clogs cover 0.46 square mm.\nLoose specks: 0.\nSome are left. See the proof.\n"
    left = clogs.find(pixels_of("a.ppm", black), 8)
    expect not left.is_blank() and pixels_of("p.ppm", red) == left
  })
}
