// `with_tool` runs the real main on a simulated machine. The tests that use it are in
// command_tests/, by subject.
import server/scenarios

pub const apple =
  "label width 25.4 height 30 dpi 200\npress line 0.2 gap 0.2\ntable\napple size 16\n"

type FineDpi = Int where 100 <= it <= 10_000

pub fn with_tool(commands: fn()) {
  files = [("apple.txt", apple), ("wrong.txt", "\napple size big")]
  scenarios.run(main, autostart: false, files: files.map(x => (x.0, x.1.bytes)), commands)
}

test "0.00 is printed only for no clog, and any other area is true to a hundredth" (
  dpi: FineDpi,
  drawn: u16,
) {
  scene = scene_file.parse("label width 10 height 10 dpi {dpi}\npress line 1 gap 1")
  pixel = (25.4 / F64(dpi)).powi(2)

  // The last two are on each side of half of a hundredth.
  half = (0.005 / pixel).floor().to_int() else panic("it's finite")
  pixels = each(Int(drawn), 0, 1, half, half + 1)
  area = F64(pixels) * pixel
  told = clog_report(scene, pixels).trim_prefix("Likely clogs cover ").trim_suffix(" square mm.")
  expect (told == "0.00") == (pixels == 0)
  expect if 0.0 < area < 0.005 {
    told == "less than 0.01"
  } else {
    told.to_float() is some(number) and number.is_near(area, 0.005001)
  }
}
