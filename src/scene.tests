type Microns = Int where 10 <= it <= 10_000_000
type Dpi = Int where 10 <= it <= 10_000

fn label_at(dpi: Dpi) -> Label { Label { width: 100.0, height: 100.0, dpi: F64(dpi) } }

test "a length is rounded up to whole pixels" (length: Microns, dpi: Dpi) {
  exact = (length * dpi).ceil_div(25_400)
  expect label_at(dpi).pixels(F64(length) / 1000.0) == exact
  expect label_at(dpi).pixels_to_hold(F64(length) / 1000.0) == exact + 1
}

test "a whole number of pixels gains none, and a micron more gains one" {
  dpi = each(10, 100, 127, 200, 254, 635, 1270, 2540, 5080)
  for count in 1..=3000 {
    microns = count * 25_400 / dpi
    expect label_at(dpi).pixels(F64(microns) / 1000.0) == count
    expect label_at(dpi).pixels(F64(microns + 1) / 1000.0) == count + 1
  }
}
