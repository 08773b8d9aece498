import cli
import io
import system
import ./bitmap { Bitmap }
import ./clogs
import ./engraver
import ./picture { Picture }
import ./ppm
import ./scene { Label, Scene }
import ./scene_file
import ./specks
import ./svg

// Draws a still life in engraved lines, for printing in one ink.
data Options {
  scene: cli.File,      // the solids, the light and the press's limits
  engraving: cli.File,  // where to save the engraving, as .svg or .ppm
  proof: cli.File,      // where to save the proof, which marks likely clogs in red
}

Options is cli.Cli { scene as "SCENE", engraving as "ENGRAVING", proof as "PROOF" }

// Each case holds the message for the user.
type Failure = bad_scene(Text) | bad_files(Text) | write_failed(Text)

fn read_scene(file: cli.File) -> Scene {
  text = io.read_text(file.path()) catch e { fail Failure.bad_files("{e}") }
  scene_file.parse(text) catch e {
    line = if e.line_number is some(number) { ":{number}" } else { "" }
    fail Failure.bad_scene("{file.text()}{line}: {e.message}")
  }
}

fn refuse_same_file(first: cli.File, second: cli.File) {
  claim if succeeds { io.is_same_file(first.path(), second.path()) returned false }

  is_same = io.is_same_file(first.path(), second.path()) catch e { fail Failure.bad_files("{e}") }
  if is_same {
    fail Failure.bad_files("{first.text()} and {second.text()} are the same file")
  }
}

type Format = svg | ppm

fn format_of(file: cli.File) -> Format {
  name = file.text().lower_ascii()
  Format.all.first_where(format => name.ends_with(".{format.name}"))
    else fail Failure.bad_files("{file.text()} has to end in .svg or .ppm")
}

fn save(file: cli.File, format: Format, picture: Picture, label: Label) {
  // `save_with` replaces a file whole or not at all.
  claim never uses files except [io.save_with]
  claim before io.save_with(path) { path == file.path() }
  claim if succeeds { io.save_with returned _ }

  io.save_with(file.path(), add => match format {
    :svg => svg.write(picture, label.pixel_size(), add)
    :ppm => ppm.write(picture, add)
  }) catch e {
    fail Failure.write_failed("{e}")
  }
}

// No paper is narrower than a pixel, so a clog can only show if the gap is wider than that.
fn can_find_clogs(label: Label, gap: F64) -> Bool { label.pixels(gap) > 1 }

fn clog_report(scene: Scene, clogged: Bitmap) -> Text {
  if can_find_clogs(scene.label, scene.press.gap) {
    area = F64(clogged.count()) * scene.label.pixel_size().powi(2)
    return "Likely clogs cover {area.to_fixed(2)} square mm."
  }

  var dpi = scene.label.dpi.ceil()
  while not can_find_clogs(Label { ..scene.label, dpi }, scene.press.gap) { dpi += 1.0 }
  "Clogs can't be found at this dpi. Use {dpi} or more."
}

// Nothing is written but by `run`, so its claims cover the whole program.
claim never uses files except [files.read, save]
claim never uses save except [run]

fn run(options: Options) {
  claim before save(file) { refuse_same_file(options.scene, file) returned _ }
  claim if succeeds { save.calls.size == 2 and save never failed }

  // The first picture is the scene's engraving, and the second is its proof for the scene's press.
  claim before save(file, _, picture, label) {
    any read_scene(source) returned scene {
      (ink, gap) = (engraver.engrave(scene), scene.label.pixels(scene.press.gap))
      source == options.scene
        and identical(label, scene.label)
        and if save never called {
          file == options.engraving and picture == Picture.engraving(ink)
        } else {
          file == options.proof
            and gap >= 0
            and picture == Picture.proof(
              ink,
              clogs.find(ink, gap),
              specks.draw(specks.find(ink, scene.dot_in_pixels()), ink),
              gap,
            )
        }
    }
  }

  // A picture's file is compared with an earlier picture's, once that one exists.
  claim before save(file) {
    after save(earlier) returned _ { refuse_same_file(earlier, file) returned _ }
  }

  scene = read_scene(options.scene)
  refuse_same_file(options.scene, options.engraving)
  refuse_same_file(options.scene, options.proof)
  refuse_same_file(options.engraving, options.proof)
  (engraving_format, proof_format) = (format_of(options.engraving), format_of(options.proof))

  ink = engraver.engrave(scene)
  gap = scene.label.pixels(scene.press.gap)
  clogged = clogs.find(ink, gap)
  loose = specks.find(ink, scene.dot_in_pixels())
  var report = clog_report(scene, clogged)
  if scene.press.dot is not none { report.add("\nLoose specks: {loose.size}.") }

  save(options.engraving, engraving_format, Picture.engraving(ink), scene.label)

  // Two names for a new file can only be seen to be the same once it exists.
  refuse_same_file(options.engraving, options.proof)
  save(
    options.proof,
    proof_format,
    Picture.proof(ink, clogged, specks.draw(loose, ink), gap),
    scene.label,
  )
  Console.print(report)
}

// The proof that `run` saves shows every inked pixel, and nothing else in it looks like ink.
pub proof fn proof_shows_all_ink(ink: Bitmap, loose: Bitmap, gap: Size, x: Int, y: Int) {
  claim if clogs.find(ink, gap) returns clogged
      and Picture.proof(ink, clogged, loose, gap) returns picture {
    (picture.color_at(x, y) is :faded_ink | :warning_ink) == ink.has(x, y)
  }
}

fn report_error(exit_code: u8, message: Str) -> u8 {
  io.report(exit_code, "engrave: {system.unquoted_line(message)}")
}

fn main() -> u8 {
  options = cli.read<Options>("engrave") catch e { return cli.report(e) }
  run(options) catch failure {
    return match failure {
      :bad_scene(message) => report_error(1, message)
      :bad_files(message) => report_error(2, message)
      :write_failed(message) => report_error(3, message)
    }
  }

  0
}
