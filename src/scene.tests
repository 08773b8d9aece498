import ./scene_file

type Position = Int where -10_000_000 <= it <= 10_000_000  // in microns
type Microns = Int where 10 <= it <= 10_000_000
type Dpi = Int where 10 <= it <= 10_000

fn label_at(dpi: Dpi) -> Label { Label { width: 100.0, height: 100.0, dpi: F64(dpi) } }

test "a length is rounded up to whole pixels" (length: Microns, dpi: Dpi) {
  exact = (length * dpi).ceil_div(25_400)
  expect label_at(dpi).pixels(F64(length) / 1000.0) == exact

  // A line or a gap is drawn with one more.
  scene = scene_file.parse("press line 1 gap 1")
  press = Press { ..scene.press, line: F64(length) / 1000.0, gap: F64(length) / 1000.0 }
  sizes = Scene { ..scene, label: label_at(dpi), press }.sizes()
  expect sizes.drawn_line() == exact + 1 and sizes.drawn_gap() == exact + 1
}

test "a whole number of pixels gains none, and a micron more gains one" {
  dpi = each(10, 100, 127, 200, 254, 635, 1270, 2540, 5080)
  for count in 1..=3000 {
    microns = count * 25_400 / dpi
    expect label_at(dpi).pixels(F64(microns) / 1000.0) == count
    expect label_at(dpi).pixels(F64(microns + 1) / 1000.0) == count + 1
  }
}

// The settings are in microns.
fn panel_at(dpi: Dpi, left: Int, top: Int, width: Int, height: Int) -> Window {
  panel = Panel {
    left: F64(left) / 1000.0,
    top: F64(top) / 1000.0,
    width: F64(width) / 1000.0,
    height: F64(height) / 1000.0,
  }

  Scene { ..scene_file.parse("press line 1 gap 1"), label: label_at(dpi), panel }.panel_window()
}

test "a panel takes every pixel that it covers, even partly" (
  left: Position,
  top: Position,
  width: Microns,
  height: Microns,
  dpi: Dpi,
) {
  expect panel_at(dpi, left, top, width, height) == Window {
    left: (left * dpi).floor_div(25_400),
    top: (top * dpi).floor_div(25_400),
    right: ((left + width) * dpi).ceil_div(25_400),
    bottom: ((top + height) * dpi).ceil_div(25_400),
  }
}

test "a panel takes no pixel that it only borders, and a micron more takes it" {
  dpi = each(10, 100, 254, 635, 2540)
  pixel = 25_400 / dpi
  for at in -500..=500 {
    expect panel_at(dpi, at * pixel, -at * pixel, pixel, pixel) == Window.of_pixel(at, -at)
    expect panel_at(dpi, at * pixel - 1, -at * pixel - 1, pixel + 2, pixel + 2)
      == Window.of_pixel(at, -at).grown(1)
  }
}
