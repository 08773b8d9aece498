// Decides how wide the lines are at one pixel, and whether that pixel is on one. It works in whole
// numbers, so that the press's limits are kept exactly.
import ./sizes { Sizes }

// A distance on the plate, in 256ths of a pixel.
pub type Span = Int where 0 <= it <= 1 << 40
pub const span_per_pixel = 256

// How much of the paper should be covered, in thousandths.
pub type Tone = Int where 0 <= it <= 1000
pub const black = 1000

// The thinnest line and the thinnest gap that may be cut are the press's own, and one pixel more.
spec fn thinnest_line(sizes: Sizes) -> Int { (sizes.line + 1) * span_per_pixel }
spec fn thinnest_gap(sizes: Sizes) -> Int { (sizes.gap + 1) * span_per_pixel }

// Where a pixel lies in a set of stripes. Stripes come in pairs: a lasting one, and a fading one
// halfway to the next, which is dropped where the surface turns away and crowds them.
pub data Place {
  period: Span,    // from one lasting stripe to the next
  offset: Span,    // from the pixel to the middle of the nearest lasting stripe
  strength: Tone,  // `black` gives the fading stripe half of the pair's ink, and 0 gives it none
} where period > 0 and 2 * offset <= period

// The widths of a pair's lines. A line of width 0 isn't cut.
data Pair { lasting: Span, fading: Span }

// The lines that are cut at one pixel.
data Hatching { main: Pair, cross: Pair }

pub type Mark = paper | line | cross_line

fn Pair.ink(self) -> Int { @lasting + @fading }

// Each line is absent or wide enough to print, and each gap beside one is wide enough to stay open.
spec fn is_printable(pair: Pair, period: Int, sizes: Sizes) -> Bool {
  paper = period - pair.lasting - pair.fading
  if pair.fading > 0 {
    pair.lasting >= thinnest_line(sizes)
      and pair.fading >= thinnest_line(sizes)
      and paper >= 2 * thinnest_gap(sizes)
  } else {
    pair.lasting == 0 or (pair.lasting >= thinnest_line(sizes) and paper >= thinnest_gap(sizes))
  }
}

// Widening the pair's lines until they reach the tone would leave their gaps too thin.
spec fn would_close(pair: Pair, period: Int, tone: Int, sizes: Sizes) -> Bool {
  gaps = if pair.fading > 0 { 2 } else { 1 }
  (1000 - tone) * period < 1000 * gaps * thinnest_gap(sizes)
}

// The pair's gaps are as thin as they may be.
spec fn is_full(pair: Pair, period: Int, sizes: Sizes) -> Bool {
  period - pair.lasting - pair.fading == thinnest_gap(sizes) * if pair.fading > 0 { 2 } else { 1 }
}

// Shares `ink` between a pair's lines, as nearly as the limits allow.
fn share_ink(ink: Span, place: Place, sizes: Sizes) -> Pair {
  claim is_printable(result, place.period, sizes)

  (line, gap) = (sizes.drawn_line() * span_per_pixel, sizes.drawn_gap() * span_per_pixel)
  if 2 * ink < line or place.period < line + gap { return Pair { lasting: 0, fading: 0 } }

  // A line that's nearly wide enough is widened, so that the tone is rounded and not cut short.
  fading_ink = ink * place.strength / (2 * black)
  if 4 * fading_ink < 3 * line or place.period < 2 * (line + gap) {
    return Pair { lasting: ink.clamp(line, place.period - gap), fading: 0 }
  }

  total = ink.clamp(2 * line, place.period - 2 * gap)
  fading = max(total * place.strength / (2 * black), line)
  Pair { lasting: total - fading, fading }
}

fn single_set(tone: Tone, place: Place, sizes: Sizes) -> Pair {
  share_ink(tone * place.period / black, place, sizes)
}

fn hatch(tone: Tone, main: Place, cross: Place, sizes: Sizes) -> Hatching {
  claim is_printable(result.main, main.period, sizes)
  claim is_printable(result.cross, cross.period, sizes)
  claim if result.cross.ink() > 0 { would_close(result.main, main.period, tone, sizes) }

  // The harm would be a second set where the first had room to swell, or is missing altogether.
  claim if result.cross.ink() > 0 {
    result.main.lasting > 0 and is_full(result.main, main.period, sizes)
  }

  // The first set follows the tone to within half of the thinnest line, until it's full.
  claim if main.period >= thinnest_line(sizes) + thinnest_gap(sizes) {
    error = result.main.ink() - tone * main.period / 1000
    2 * error <= thinnest_line(sizes)
      and (-2 * error <= thinnest_line(sizes) or is_full(result.main, main.period, sizes))
  }

  wanted = tone * main.period / black
  first = single_set(tone, main, sizes)
  if first.lasting == 0 or first.ink() >= wanted {
    return Hatching { main: first, cross: Pair { lasting: 0, fading: 0 } }
  }

  // The second set only darkens the paper that the first has left.
  rest = (wanted - first.ink()) * black / (main.period - first.ink())
  Hatching { main: first, cross: share_ink(rest * cross.period / black, cross, sizes) }
}

fn Pair.covers(self, place: Place) -> Bool {
  2 * place.offset < @lasting or place.period - 2 * place.offset < @fading
}

// The pixel would be inked if there were only this one set of lines.
pub spec fn is_on_single_set(tone: Tone, place: Place, sizes: Sizes) -> Bool {
  single_set(tone, place, sizes).covers(place)
}

// One set of lines has swollen until its gaps are as thin as they may be, and is still too light.
pub spec fn needs_second_set(tone: Tone, place: Place, sizes: Sizes) -> Bool {
  pair = single_set(tone, place, sizes)
  pair.lasting > 0
    and is_full(pair, place.period, sizes)
    and would_close(pair, place.period, tone, sizes)
}

// Returns what's cut at a pixel of this tone, given its place in each set of stripes.
pub fn mark(tone: Tone, main: Place, cross: Place, sizes: Sizes) -> Mark {
  claim if result is :cross_line {
    would_close(hatch(tone, main, cross, sizes).main, main.period, tone, sizes)
  }

  claim if result is :cross_line { needs_second_set(tone, main, sizes) }
  claim (result is :line) == is_on_single_set(tone, main, sizes)
  claim if tone == 0 { result is :paper }

  hatching = hatch(tone, main, cross, sizes)
  if hatching.main.covers(main) { return :line }
  if hatching.cross.covers(cross) { :cross_line } else { :paper }
}

// This says the same of what's drawn, with no mention of widths. Where there's crosshatching, two
// points in one gap of the first set are never farther apart than the thinnest gap.
pub proof fn crosshatched_gaps_are_thinnest(
  tone: Tone,
  a: Place,
  b: Place,
  cross: Place,
  sizes: Sizes,
) {
  require a.period == b.period, a.strength == b.strength
  claim if mark(tone, a, cross, sizes) is :cross_line and mark(tone, b, cross, sizes) is not :line {
    // With no fading line, the gap goes on past the halfway point, as far as `a`'s mirror image.
    is_halfway = b.offset == b.period / 2
    (a.offset - b.offset).abs() <= thinnest_gap(sizes)
      and (not is_halfway or a.period - 2 * a.offset <= thinnest_gap(sizes))
  }
}
