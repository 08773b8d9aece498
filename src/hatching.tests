// These are drawn as a line of 10 pixels and a gap of 12, and a pair of stripes takes 120.
const press = Sizes { line: 9, gap: 11, dot: 0 }

fn place_at(offset: Int, strength: Tone = black) -> Place {
  Place {
    period: 120 * span_per_pixel,
    offset: min(offset, 120 - offset) * span_per_pixel,
    strength,
  }
}

// Counts each kind of mark over one whole cell of the two sets of stripes.
fn count_marks(tone: Tone, strength: Tone, kind: Mark) -> Int {
  var count = 0
  for x in 0..120 {
    for y in 0..120 {
      if mark(tone, place_at(x, strength), place_at(y), press) == kind { count += 1 }
    }
  }

  count
}

// Returns the widths of a pair's lasting and fading lines. These and the ink are in pixels.
fn widths(ink: Int, strength: Tone = black) -> [F64; 2] {
  pair = share_ink(ink * span_per_pixel, place_at(0, strength), press)
  [F64(pair.lasting) / F64(span_per_pixel), F64(pair.fading) / F64(span_per_pixel)]
}

test "lines swell with the tone, and fading ones give their ink to the rest" {
  expect widths(4) == [0.0, 0.0]
  expect widths(6) == [10.0, 0.0]
  expect widths(60) == [30.0, 30.0]
  expect widths(60, 500) == [45.0, 15.0]
  expect widths(60, 0) == [60.0, 0.0]
  expect widths(120) == [48.0, 48.0]
}

test "the ink covers as much paper as the tone asks for" {
  tone = 50 * each(0..=18)
  covered = black - count_marks(tone, each(0, 400, black), :paper) * black / (120 * 120)
  expect (covered - tone).abs() <= 45
}

test "crosshatching starts once the gaps are as thin as they may be" {
  // Two gaps of 12 in a period of 120 allow a tone of 800.
  expect count_marks(each(0, 400, 800), black, :cross_line) == 0
  expect count_marks(each(820, 900, black), black, :cross_line) > 0
}

test "even black leaves some paper open" { expect count_marks(black, black, :paper) > 0 }
