const limits = Limits { line: 10, gap: 12 }

fn place_at(offset: Int, strength: Tone = black) -> Place {
  Place { period: 120, offset: min(offset, 120 - offset), strength }
}

// Counts each kind of mark over one whole cell of the two sets of stripes.
fn count_marks(tone: Tone, strength: Tone, kind: Mark) -> Int {
  var count = 0
  for x in 0..120 {
    for y in 0..120 {
      if mark(tone, place_at(x, strength), place_at(y), limits) == kind { count += 1 }
    }
  }

  count
}

test "lines swell with the tone, and fading ones give their ink to the rest" {
  expect share_ink(4, place_at(0), limits) == Pair { lasting: 0, fading: 0 }
  expect share_ink(6, place_at(0), limits) == Pair { lasting: 10, fading: 0 }
  expect share_ink(60, place_at(0), limits) == Pair { lasting: 30, fading: 30 }
  expect share_ink(60, place_at(0, 500), limits) == Pair { lasting: 45, fading: 15 }
  expect share_ink(60, place_at(0, 0), limits) == Pair { lasting: 60, fading: 0 }
  expect share_ink(120, place_at(0), limits) == Pair { lasting: 48, fading: 48 }
}

test "the ink covers as much paper as the tone asks for" {
  tone = 50 * each(0..=18)
  covered = black - count_marks(tone, each(0, 400, black), :paper) * black / (120 * 120)
  expect (covered - tone).abs() <= 45
}

test "crosshatching starts once the gaps are as thin as they may be" {
  // Two gaps of 12 in a period of 120 allow a tone of 800.
  expect count_marks(each(0, 400, 800), black, :cross_line) == 0
  expect count_marks(each(820, 900, black), black, :cross_line) > 0
}

test "even black leaves some paper open" { expect count_marks(black, black, :paper) > 0 }
