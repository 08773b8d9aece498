const press_line = "press line 0.1 gap 0.12\n"

fn complaint(text: Str) -> Text {
  _ = parse(text) catch e { return "{e.line_number else 0}: {e.message}" }
  "accepted"
}

test "every setting is read" {
  text = """
    # A comment, and then a blank line.

    label width 60 height 40 dpi 600
    press gap 0.2 line 0.1 spacing 0.9 dot 0.3 repair yes  # in any order
    view above 30 base 5
    light around 10 above 20 softness 0
    table width 50 depth 30 tone 0.4
    pear x -1 y 2 lift 3 size 4 stretch 5 tilt 6 turn 7 tone 0.8 gloss 0.9 stripes along
    panel left -2 top 7 width 6 height 1.5
    """
  expect parse(text) == Scene {
    label: Label { width: 60.0, height: 40.0, dpi: 600.0 },
    press: Press { line: 0.1, gap: 0.2, spacing: 0.9, dot: 0.3, repair: true },
    view: View { above: 30.0, base: 5.0 },
    light: Light { around: 10.0, above: 20.0, softness: 0.0 },
    tabletop: Tabletop { width: 50.0, depth: 30.0, tone: 0.4 },
    solids: [
      Solid {
        shape: :pear,
        x: -1.0,
        y: 2.0,
        lift: 3.0,
        size: 4.0,
        stretch: 5.0,
        tilt: 6.0,
        turn: 7.0,
        tone: 0.8,
        gloss: 0.9,
        stripes: :along,
      },
    ],
    panel: Panel { left: -2.0, top: 7.0, width: 6.0, height: 1.5 },
  }
}

test "only the press has to be stated" {
  scene = parse("\u{feff}press line 0.1 gap 0.1\r\napple\r\napple\r\n")
  expect scene.solids.size == 2 and scene.tabletop is none and scene.panel is none
  advice = "state the thinnest line and gap, as in 'press line 0.1 gap 0.1'"
  expect complaint("apple") == "0: {advice}"
  expect complaint("apple\npress line 0.1") == "2: {advice}"
}

test "the defaults are those in the README" {
  stated = """
    label width 100 height 100 dpi 1200
    view above 20 base 20
    light around -55 above 40 softness 0.3
    table width 100 depth 100 tone 0.15
    pear x 0 y 0 lift 0 stretch 1 tilt 0 turn 0 stripes around
    """
  expect parse(press_line + "table\npear") == parse(press_line + stated)
  expect parse(press_line) == parse("press line 0.1 gap 0.12 repair no")

  small = press_line + "label width 60 height 40\n"
  expect parse(small + "table") == parse(small + "view base 8\ntable width 60 depth 60")
  expect parse(small + "table width 9") == parse(small + "table width 9 depth 9")
}

test "a mistake is named, with its line" {
  expect complaint(press_line + "plum").starts_with("2: 'plum' isn't one of label, press,")
  expect complaint(press_line + "apple x") == "2: 'x' needs a value after it"
  expect complaint(press_line + "apple x 1 x 2") == "2: 'x' is given twice"
  expect complaint(press_line + "apple hue 1") == "2: 'hue' isn't a setting of the apple"
  expect complaint(press_line + "light x 1") == "2: 'x' isn't a setting of the light"
  expect complaint(press_line + press_line) == "2: there's already a line for the press"
  expect complaint(press_line + "bowl stripes up")
    == "2: 'stripes' has to be around or along, and not 'up'"
}

test "a number has to be in its range" {
  word = each("-0.1", "1.1", "nan", "inf", "1e999", "half")
  expect complaint(press_line + "apple tone {word}")
    == "2: 'tone' has to be a number from 0 to 1, and not '{word}'"
}

test "stripes that the press can't hold are refused, and the advice is accepted" {
  expect complaint("press line 0.1 gap 0.12 spacing 0.25")
    == "1: 'spacing' has to be at least 0.276 to hold a line and a gap"
  expect complaint("press line 0.1 gap 0.12 spacing 0.276") == "accepted"
}

test "damaged text is read or refused, and never panics" (position: u16, damage: Text) {
  text = "label width 60\npress line 0.1 gap 0.1 spacing 1\ntable\npear x 1 stripes along"
  at = Int(position) % text.size
  _ = complaint("{text[..at]}{damage}{text[at + 1..]}")
}

test "a press that's coarser than the whole label is refused" {
  expect complaint("press line 100 gap 80")
    == "1: a line and a gap don't fit on the label. They're in mm"
}

type Hundredths = Int where 1 <= it <= 2_000_000

test "a line, a gap or a dot is accepted up to 10 mm, and past that the mistake is named" (
  drawn: Hundredths,
) {
  (name, hundredths) = (each("line", "gap", "dot"), each(drawn, 1000, 1001, 9900, 9901))
  size = "{F64(hundredths) / 100.0}"
  expect complaint("press line 1 gap 1 dot 1".replace("{name} 1", "{name} {size}"))
    == if hundredths <= 1000 {
      "accepted"
    } else if name != "dot" and hundredths > 9900 {
      "1: a line and a gap don't fit on the label. They're in mm"
    } else {
      "1: '{name}' has to be a number from 0.01 to 10, and not '{size}'. It's in mm"
    }
}

test "a label of more than 500,000,000 pixels is refused, and one of just that many isn't" {
  expect complaint(press_line + "label width 2500 height 2000 dpi 254") == "accepted"
  expect complaint(press_line + "label width 2500 height 2000.01 dpi 254")
    == "2: the label is 25000 by 20001 pixels, and the limit is 500,000,000 in all. Its size is in mm"
  expect complaint("label width 1200 height 1100\n" + press_line)
    .starts_with("1: the label is 56693 by 51969 pixels")
}

const panel_line = "panel left 1 top 1 width 1 height 1\n"

test "a panel's missing setting is named" {
  name = each("left", "top", "width", "height")
  expect complaint(press_line + panel_line.replace(" {name} 1", ""))
    == "2: the panel needs its '{name}'"
}

test "a panel is placed by two positions and two lengths, and has no other setting" {
  (name, least, too_low) = each(
    ("left", "-10000", "-10001"),
    ("top", "-10000", "-10001"),
    ("width", "0.01", "0"),
    ("height", "0.01", "0"),
  )
  for value in [least, "10000"] {
    expect complaint(press_line + panel_line.replace("{name} 1", "{name} {value}")) == "accepted"
  }

  for value in [too_low, "10001"] {
    expect complaint(press_line + panel_line.replace("{name} 1", "{name} {value}"))
      == "2: '{name}' has to be a number from {least} to 10000, and not '{value}'"
  }

  expect complaint(press_line + panel_line.replace("top", "tone 1 top"))
    == "2: 'tone' isn't a setting of the panel"
}

test "an unknown subject is refused with a list of every subject" {
  expect complaint(press_line + "pannel left 1")
    == "2: 'pannel' isn't one of label, press, view, light, table, panel, ball, apple, pear, lemon, bottle, bowl, goblet"
}
