import cli
import io
import system
import ./artwork { Artwork }
import ./picture { Picture }
import ./ppm
import ./scene { Label, Scene }
import ./scene_file
import ./svg

// Draws a still life in engraved lines, for printing in one ink.
data Options {
  scene: cli.File,      // the solids, the light and the press's limits
  engraving: cli.File,  // where to save the engraving, as .svg or .ppm
  proof: cli.File,      // where to save the proof, which marks likely clogs in red
}

Options is cli.Cli { scene as "SCENE", engraving as "ENGRAVING", proof as "PROOF" }

// Each case holds the message for the user.
type Failure = bad_scene(Text) | bad_files(Text) | write_failed(Text)

fn read_scene(file: cli.File) -> Scene {
  text = io.read_text(file.path()) catch e { fail Failure.bad_files("{e}") }
  scene_file.parse(text) catch e {
    line = if e.line_number is some(number) { ":{number}" } else { "" }
    fail Failure.bad_scene("{file.text()}{line}: {e.message}")
  }
}

fn refuse_same_file(first: cli.File, second: cli.File) {
  claim if succeeds { io.is_same_file(first.path(), second.path()) returned false }

  is_same = io.is_same_file(first.path(), second.path()) catch e { fail Failure.bad_files("{e}") }
  if is_same {
    fail Failure.bad_files("{first.text()} and {second.text()} are the same file")
  }
}

type Format = svg | ppm

fn format_of(file: cli.File) -> Format {
  name = file.text().lower_ascii()
  Format.all.first_where(format => name.ends_with(".{format.name}"))
    else fail Failure.bad_files("{file.text()} has to end in .svg or .ppm")
}

fn save(file: cli.File, format: Format, picture: Picture, label: Label) {
  // `save_with` replaces a file whole or not at all.
  claim never uses files except [io.save_with]
  claim before io.save_with(path) { path == file.path() }
  claim if succeeds { io.save_with returned _ }

  io.save_with(file.path(), add => match format {
    :svg => svg.write(picture, label.pixel_size(), add)
    :ppm => ppm.write(picture, add)
  }) catch e {
    fail Failure.write_failed("{e}")
  }
}

fn clog_report(scene: Scene, clogged_pixels: Int) -> Text {
  if scene.label.can_find_clogs(scene.press.gap) {
    rounded = (F64(clogged_pixels) * scene.label.pixel_size().powi(2)).to_fixed(2)
    area = if clogged_pixels > 0 and rounded == "0.00" { "less than 0.01" } else { rounded }
    return "Likely clogs cover {area} square mm."
  }

  var dpi = scene.label.dpi.ceil()
  while not (Label { ..scene.label, dpi }).can_find_clogs(scene.press.gap) { dpi += 1.0 }
  "Clogs can't be found at this dpi. Use {dpi} or more."
}

fn report(scene: Scene, art: Artwork) -> Text {
  var lines = clog_report(scene, art.found.clogged_pixels)
  if scene.press.dot is not none { lines.add("\nLoose specks: {art.found.specks}.") }
  if art.verdict is some(verdict) { lines.add("\n{verdict.message}") }
  lines
}

// Nothing is written but by `run`, so its claims cover the whole program.
claim never uses files except [files.read, save]
claim never uses save except [run]

fn run(options: Options) {
  claim before save(file) { refuse_same_file(options.scene, file) returned _ }
  claim if succeeds { save.calls.size == 2 and save never failed }

  // The first picture is the scene's engraving, and the second is its proof for the scene's press.
  claim before save(file, _, picture, label) {
    any read_scene(source) returned scene {
      art = artwork.prepare(scene)
      source == options.scene
        and identical(label, scene.label)
        and if save never called {
          file == options.engraving and picture == Picture.engraving(art.ink)
        } else {
          file == options.proof and picture == art.proof(scene.sizes().gap)
        }
    }
  }

  // A picture's file is compared with an earlier picture's, once that one exists.
  claim before save(file) {
    after save(earlier) returned _ { refuse_same_file(earlier, file) returned _ }
  }

  scene = read_scene(options.scene)
  refuse_same_file(options.scene, options.engraving)
  refuse_same_file(options.scene, options.proof)
  refuse_same_file(options.engraving, options.proof)
  (engraving_format, proof_format) = (format_of(options.engraving), format_of(options.proof))

  art = artwork.prepare(scene)
  save(options.engraving, engraving_format, Picture.engraving(art.ink), scene.label)

  // Two names for a new file can only be seen to be the same once it exists.
  refuse_same_file(options.engraving, options.proof)
  save(options.proof, proof_format, art.proof(scene.sizes().gap), scene.label)
  Console.print(report(scene, art))
}

// The proof that `run` saves shows every inked pixel, and nothing else in it looks like ink.
pub proof fn proof_shows_all_ink(scene: Scene, gap: Size, x: Int, y: Int) {
  claim if artwork.prepare(scene) returns art and art.proof(gap) returns picture {
    (picture.color_at(x, y) is :faded_ink | :warning_ink) == art.ink.has(x, y)
  }
}

// The engraving that `run` saves is bare paper all over the panel.
pub proof fn panel_is_bare(scene: Scene, x: Int, y: Int) {
  claim if artwork.prepare(scene) returns art and Picture.engraving(art.ink) returns picture {
    if scene.panel_window().has(x, y) { picture.color_at(x, y) is :paper }
  }
}

fn report_error(exit_code: u8, message: Str) -> u8 {
  io.report(exit_code, "engrave: {system.unquoted_line(message)}")
}

fn main() -> u8 {
  options = cli.read<Options>("engrave") catch e { return cli.report(e) }
  run(options) catch failure {
    return match failure {
      :bad_scene(message) => report_error(1, message)
      :bad_files(message) => report_error(2, message)
      :write_failed(message) => report_error(3, message)
    }
  }

  0
}
