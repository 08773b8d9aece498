// Finds a pixel's place among stripes that are painted on a surface. Where the surface crowds them
// on the plate, every other stripe is dropped, and where it spreads them, more are put between.
import ./hatching { Place, black, span_per_pixel }

// A quantity that varies over a surface, with a stripe at each whole number.
pub data Ruling {
  value: F64,
  rate: F64,  // its change per pixel, straight across the stripes
}

// A stripe starts to fade when it's within this factor of being dropped.
const fade_factor = 1.25

// `closest` is the least distance between stripes, in pixels. They are never twice as far apart.
pub fn place(ruling: Ruling, closest: F64) -> Place {
  require ruling.rate > 0.0, closest >= 1.0

  // Steps are powers of two, so a stripe that's kept stays where it was.
  (fraction, exponent) = (closest * ruling.rate).frexp()
  spacing = closest / fraction
  pairs = ruling.value.ldexp(-exponent - 1)

  period = whole(2.0 * spacing * F64(span_per_pixel))
  strength = min((spacing / closest - 1.0) / (fade_factor - 1.0), 1.0)
  Place {
    period,
    offset: whole((pairs - pairs.round()).abs() * F64(period)),
    strength: whole(strength * F64(black)),
  }
}

fn whole(number: F64) -> Int {
  number.floor().to_int() else panic("a stripe's place isn't finite")
}
