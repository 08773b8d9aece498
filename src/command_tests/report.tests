// Tests of the area of clogs and the count of specks that are printed.
import server/scenarios { CommandResult, read_file_bytes, run_command, write_file }
import ../bitmap { Bitmap }
import ../clogs
import ../main { with_tool }
import ./runs { pixels_of, red, run_scene }

type Microns = Int where 10 <= it <= 1000
type Dpi = Int where 10 <= it <= 2600

// Returns whether the thinnest slot that a picture can have, walled in by ink, is found to clog.
fn could_find_clog(gap: Microns, dpi: Int) -> Bool {
  slot = Bitmap.filled_by(3, 3, (x, y) => x != 1 or y != 1)
  clogs.find(slot, (gap * dpi).ceil_div(25_400)).count() > 0
}

test "the proof marks as much paper as is reported" with scenarios {
  with_tool(() => {
    report = run_command("apple.txt a.ppm p.ppm")
    marked = pixels_of("p.ppm", red)
    expect marked.width == 200 and marked.height() == 237 and not marked.is_blank()
    area = F64(marked.count()) * 0.127 * 0.127
    expect report == CommandResult { stdout: "Likely clogs cover {area.to_fixed(2)} square mm.\n" }
  })
}

test "a clog of a few pixels isn't printed as none" with scenarios {
  with_tool(() => {
    expect run_scene("label width 20 height 20\npress line 0.1 gap 0.1\nball size 2\n")
      == "Likely clogs cover less than 0.01 square mm.\n"
    expect pixels_of("p.ppm", red).count() == 9
  })
}

test "where the gap is one pixel, both pictures are saved with advice and no area" with scenarios {
  (dpi, press, least) = each((300, "line 0.08 gap 0.08", 318), (254, "line 0.2 gap 0.1", 255))
  with_tool(() => {
    write_file("draft.txt", "label width 30 height 30 dpi {dpi}\npress {press}\nball size 20\n")
    expect run_command("draft.txt a.ppm p.ppm")
      == CommandResult { stdout: "Clogs can't be found at this dpi. Use {least} or more.\n" }
    expect read_file_bytes("a.ppm") is not none and read_file_bytes("p.ppm") is not none
  })
}

test "an area is only reported if a clog could be found, and otherwise the least dpi for that is" (
  gap: Microns,
  drawn_dpi: Dpi,
) with scenarios {
  var least = 10
  while not could_find_clog(gap, least) { least += 1 }

  dpi = each(drawn_dpi, least - 1, least)
  with_tool(() => {
    press = "press line 0.05 gap {F64(gap) / 1000.0}"
    write_file("bare.txt", "label width 1.1 height 1.1 dpi {dpi}\n{press}")
    expect run_command("bare.txt a.ppm p.ppm").stdout
      == if could_find_clog(gap, dpi) {
        "Likely clogs cover 0.00 square mm.\n"
      } else {
        "Clogs can't be found at this dpi. Use {least} or more.\n"
      }
  })
}

test "a slim bottle's top isn't a speck" with scenarios {
  scene = "label width 30 height 25\npress line 0.3 gap 0.02 dot 1\nview base 4\n"
    + "bottle size 20 stretch 0.15\n"
  with_tool(() => {
    expect run_scene(scene)
      == "Clogs can't be found at this dpi. Use 1271 or more.\nLoose specks: 0.\n"
  })
}
