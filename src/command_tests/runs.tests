// Helpers for the tests in this folder, which run the whole command by main.tests' `with_tool`.
import codec
import sha256
import server/scenarios { CommandResult, read_file_bytes, run_command, write_file }
import ../bitmap { Bitmap }
import ../clogs
import ../engraver
import ../scene_file
import ../specks

pub const one_ball = "label width 30 height 30 dpi 600\nball size 20\npress line 0.1 gap 0.1"

// These are spelled out, and not taken from the program.
pub const black = "000000"
pub const white = "ffffff"
pub const gray = "828282"
pub const yellow = "ffe046"
pub const amber = "966400"
pub const red = "dc0000"
pub const blue = "006ee6"

pub fn refusal(exit_code: u8, message: Str) -> CommandResult {
  CommandResult { exit_code, stderr: "engrave: {message}\n" }
}

// Saves a.ppm and p.ppm, and returns what's printed.
pub fn run_scene(scene: Str) -> Text {
  write_file("scene.txt", scene)
  outcome = run_command("scene.txt a.ppm p.ppm")
  expect outcome.exit_code == 0 and outcome.stderr == ""
  outcome.stdout
}

// Returns the pixels of one color in a PPM.
pub fn pixels_of(name: Str, color: Str) -> Bitmap {
  file = read_file_bytes(name) else panic("it's saved")
  [width, height, ..] =
    file[..16].words().filter_map(word => word.to_int()) else panic("it has a size")
  pixels = file.strip_prefix("P6\n{width} {height}\n255\n") else panic("it has a header")
  expect pixels.size == 3 * width * height

  channels = codec.from_hex(color) else panic("it's hex")
  Bitmap.filled_by(width, height, (x, y) => pixels[3 * (width * y + x)..].starts_with(channels))
}

// The saved engraving has no fault, and its proof shows it and exactly what the repair changed.
pub fn expect_clean(text: Str) {
  scene = scene_file.parse(text)
  (drawn, ink) = (engraver.engrave(scene), pixels_of("a.ppm", black))
  expect clogs.find(ink, scene.sizes().gap).is_blank()
    and specks.find(ink, scene.sizes().dot).is_empty()
  for (color, was_ink, is_ink) in [
    (gray, true, true),
    (amber, false, true),
    (blue, true, false),
    (white, false, false),
  ] {
    expected = Bitmap.filled_by(
      ink.width,
      ink.height(),
      (x, y) => drawn.has(x, y) == was_ink and ink.has(x, y) == is_ink,
    )
    expect pixels_of("p.ppm", color) == expected
  }
}

// Returns the first 16 hex digits of the SHA-256 of the saved engraving, and of its proof.
//
// A fingerprint only shows that a picture has changed. If you meant it to, run that test's scene
// through tmp/main, and look at both pictures. If they're right, copy in the two values that the
// failed test prints on its left, and say why in the commit. `sha256sum` gives the same digits.
pub fn fingerprints(format: Str) -> List<Text> {
  ["a.{format}", "p.{format}"].map(name => {
    codec.hex(sha256.sha256(read_file_bytes(name) else panic("it's saved"))[..8])
  })
}
