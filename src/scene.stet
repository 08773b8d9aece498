// What the designer asks for. Lengths are in millimeters on the printed label, and angles are in
// degrees. On the table, x runs to the right, y away from the viewer and z up.
import ./bitmap { Window }
import ./shapes { Shape }
import ./sizes { Sizes }

pub data Scene {
  label: Label,
  press: Press,
  view: View,
  light: Light,
  tabletop: Tabletop?,
  solids: List<Solid>,
  panel: Panel?,
}

pub data Label { width: F64, height: F64, dpi: F64 }

// The thinnest line and gap that the press can hold, and how far apart to draw the stripes.
pub data Press {
  line: F64,
  gap: F64,
  spacing: F64?,
  dot: F64?,  // the smallest loose mark that the plate holds
  repair: Bool,
}

// `base` is the height of the table's middle above the label's bottom edge.
pub data View { above: F64, base: F64 }

// `around` is 0 for a light behind the viewer, and 90 for one on the right.
pub data Light { around: F64, above: F64, softness: F64 }

// An oval of level lines that takes the solids' shadows, and fades out at its edge.
pub data Tabletop { width: F64, depth: F64, tone: F64 }

// A rectangle of bare paper for lettering. It's placed from the label's left and top edges.
pub data Panel { left: F64, top: F64, width: F64, height: F64 }

pub type Stripes = around | along

pub data Solid {
  shape: Shape,
  x: F64,
  y: F64,
  lift: F64,     // from the table to its lowest point
  size: F64,     // along its axis
  stretch: F64,  // widens it
  tilt: F64,     // leans its top to the right
  turn: F64,     // then swings its top toward the viewer
  tone: F64,
  gloss: F64,
  stripes: Stripes,
}

const mm_per_inch = 25.4

pub fn Label.pixel_size(self) -> F64 { mm_per_inch / @dpi }

// Returns the fewest whole pixels that cover a length.
pub fn Label.pixels(self, length: F64) -> Int {
  // Rounding mustn't add a pixel to a length that's a whole number of them.
  (length / @pixel_size() - 1e-6).ceil().to_int() else panic("a scene's lengths have ranges")
}

// No paper is narrower than a pixel, so a clog can only show if the gap is wider than that.
pub fn Label.can_find_clogs(self, gap: F64) -> Bool { @pixels(gap) > 1 }

// Returns every pixel that the panel covers, even partly. With no panel, the window is empty.
pub fn Scene.panel_window(self) -> Window {
  panel = @panel else return Window.empty()

  // `pixels` rounds up, so the near edges are mirrored to round them down.
  Window {
    left: -@label.pixels(-panel.left),
    top: -@label.pixels(-panel.top),
    right: @label.pixels(panel.left + panel.width),
    bottom: @label.pixels(panel.top + panel.height),
  }
}

pub fn Scene.sizes(self) -> Sizes {
  Sizes {
    line: @label.pixels(@press.line),
    gap: @label.pixels(@press.gap),
    dot: @press.dot.map(dot => @label.pixels(dot)) else 0,
  }
}

// Returns the distance between stripes on a surface that faces the viewer, in pixels.
pub fn Scene.spacing(self) -> F64 {
  if @press.spacing is some(mm) { return mm / @label.pixel_size() }
  2.2 * F64(@sizes().tightest_spacing())
}
