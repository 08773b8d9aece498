// Reads a scene from text. Each line is a subject and then its settings, as in
// `apple x 10 size 25`, and `#` starts a comment.
import ./scene { Label, Light, Panel, Press, Scene, Solid, Stripes, Tabletop, View }
import ./shapes { Shape }

pub data Mistake { line_number: Int?, message: Text }

// Each setting is removed as it's read, so any that are left over are unknown.
type Statement { line_number: Int?, subject: Text, settings: Map<Text, Text> }

// Lengths stay in a range where the geometry's rounding is far below a pixel.
const shortest = 0.01
const longest = 10_000.0

// A press's line, gap or dot that's larger than this was probably stated in microns.
const coarsest = 10.0

// Each takes about 15 bytes while it's drawn.
const most_pixels = 500_000_000

pub fn parse(text: Str) -> Scene {
  claim if succeeds {
    label = result.label
    label.pixels(label.width) * label.pixels(label.height) <= 500_000_000
  }

  // A press that's typed in microns never gets through.
  claim if succeeds {
    press = result.press
    press.line <= 10.0 and press.gap <= 10.0 and (press.dot else 0.0) <= 10.0
  }

  var general = Map<Text, Statement>(), solids = List<Solid>()
  for index, line in text.trim_prefix("\u{feff}").lines() {
    var statement = parse_statement(line, index + 1) else continue
    if Shape.from_name(statement.subject) is some(shape) {
      solids.push(read_solid(shape, edit statement))
      statement.finish()
    } else if not subjects.has(statement.subject) {
      known = subjects.join(", ") + ", " + Shape.all.map(shape => shape.name).join(", ")
      fail statement.mistake("'{statement.subject}' isn't one of {known}")
    } else if general.has(statement.subject) {
      fail statement.mistake("there's already a line for the {statement.subject}")
    } else {
      general[copy statement.subject] = statement
    }
  }

  scene = read_scene(edit general, solids)
  for _, statement in general { statement.finish() }

  label = scene.label
  (width, height) = (label.pixels(label.width), label.pixels(label.height))
  if width * height > most_pixels {
    limit = "the limit is {most_pixels.with_commas()} in all. Its size is in mm"
    fail general["label"].mistake("the label is {width} by {height} pixels, and {limit}")
  }

  scene
}

const subjects: List<Text> = ["label", "press", "view", "light", "table", "panel"]

fn parse_statement(line: Str, line_number: Int) -> Statement? {
  words = line.cut('#').0.words().list()
  var statement = Statement { line_number, subject: try words.first(), settings: Map() }
  for at in 1..words.size by 2 {
    name = words[at]
    value = words.get(at + 1) else fail statement.mistake("'{name}' needs a value after it")
    if statement.settings.has(name) { fail statement.mistake("'{name}' is given twice") }
    statement.settings[name] = value
  }

  statement
}

fn Statement.mistake(self, take message: Text) -> Mistake {
  Mistake { line_number: @line_number, message }
}

fn Statement.missing(self, name: Str) -> Mistake { @mistake("the {@subject} needs its '{name}'") }

fn Statement.number(edit self, name: Str, low: F64, high: F64) -> F64? {
  claim if succeeds and result is some(given) { low <= given <= high }

  word = try @settings.swap_remove(name)
  if word.to_float() is some(number) and low <= number <= high { return number }
  fail @mistake("'{name}' has to be a number from {low} to {high}, and not '{word}'")
}

fn Statement.length(edit self, name: Str) -> F64? { @number(name, shortest, longest) }
fn Statement.position(edit self, name: Str) -> F64? { @number(name, -longest, longest) }
fn Statement.angle(edit self, name: Str) -> F64? { @number(name, -360.0, 360.0) }
fn Statement.share(edit self, name: Str) -> F64? { @number(name, 0.0, 1.0) }

fn Statement.press_size(edit self, name: Str) -> F64? {
  @number(name, shortest, coarsest) catch e { fail @mistake("{e.message}. It's in mm") }
}

fn Statement.finish(self) {
  for name, _ in @settings { fail @mistake("'{name}' isn't a setting of the {@subject}") }
}

fn read_solid(shape: Shape, edit line: Statement) -> Solid {
  stripes = line.settings.swap_remove("stripes") else "around"
  Solid {
    shape,
    x: line.position("x") else 0.0,
    y: line.position("y") else 0.0,
    lift: line.number("lift", 0.0, longest) else 0.0,
    size: line.length("size") else shape.size,
    stretch: line.number("stretch", 0.1, 10.0) else 1.0,
    tilt: line.angle("tilt") else 0.0,
    turn: line.angle("turn") else 0.0,
    tone: line.share("tone") else shape.tone,
    gloss: line.share("gloss") else shape.gloss,
    stripes: Stripes.from_name(stripes)
      else fail line.mistake("'stripes' has to be around or along, and not '{stripes}'"),
  }
}

// Returns the subject's line, or an empty one if the scene has none.
fn line_for(edit general: Map<Text, Statement>, subject: Str) -> edit Statement {
  general.get_or_insert(subject, Statement { line_number: none, subject, settings: Map() })
}

fn read_scene(edit general: Map<Text, Statement>, take solids: List<Solid>) -> Scene {
  label = read_label(edit line_for(edit general, "label"))
  scene = Scene {
    label,
    press: read_press(edit line_for(edit general, "press"), label),
    view: read_view(edit line_for(edit general, "view"), label),
    light: read_light(edit line_for(edit general, "light")),
    tabletop: if edit general.get("table") is some(line) {
      read_table(edit line, label)
    } else {
      none
    },
    solids,
    panel: if edit general.get("panel") is some(line) { read_panel(edit line) } else { none },
  }

  tightest = F64(scene.sizes().tightest_spacing())
  if scene.spacing() < tightest {
    least = ((tightest * label.pixel_size() * 1000.0).floor() + 1.0) / 1000.0
    fail general["press"].mistake("'spacing' has to be at least {least} to hold a line and a gap")
  }

  scene
}

fn read_label(edit line: Statement) -> Label {
  Label {
    width: line.length("width") else 100.0,
    height: line.length("height") else 100.0,
    dpi: line.number("dpi", 10.0, 10_000.0) else 1200.0,
  }
}

// These have no defaults, since a guess about someone's press could spoil a print run.
fn read_press(edit line: Statement, label: Label) -> Press {
  // This mistake comes first, though either of the two may also be out of its range.
  if ["line", "gap"].filter_map(name => line.settings.get(name)?.to_float()) is [first, second]
      and first + second > min(label.width, label.height) {
    fail line.mistake("a line and a gap don't fit on the label. They're in mm")
  }

  (some(thinnest), some(gap)) = (line.press_size("line"), line.press_size("gap"))
    else fail line.mistake("state the thinnest line and gap, as in 'press line 0.1 gap 0.1'")

  repair = line.settings.swap_remove("repair") else "no"
  if repair != "yes" and repair != "no" {
    fail line.mistake("'repair' has to be yes or no, and not '{repair}'")
  }

  Press {
    line: thinnest,
    gap,
    spacing: line.length("spacing"),
    dot: line.press_size("dot"),
    repair: repair == "yes",
  }
}

fn read_view(edit line: Statement, label: Label) -> View {
  View {
    above: line.number("above", 1.0, 90.0) else 20.0,
    base: line.position("base") else label.height / 5.0,
  }
}

fn read_light(edit line: Statement) -> Light {
  Light {
    around: line.angle("around") else -55.0,
    above: line.number("above", 0.0, 90.0) else 40.0,
    softness: line.share("softness") else 0.3,
  }
}

fn read_table(edit line: Statement, label: Label) -> Tabletop {
  width = line.length("width") else label.width
  Tabletop { width, depth: line.length("depth") else width, tone: line.share("tone") else 0.15 }
}

fn read_panel(edit line: Statement) -> Panel {
  Panel {
    left: line.position("left") else fail line.missing("left"),
    top: line.position("top") else fail line.missing("top"),
    width: line.length("width") else fail line.missing("width"),
    height: line.length("height") else fail line.missing("height"),
  }
}
