// The press's sizes, and each length that's worked out from them. All are in whole pixels.
//
// The running code takes these lengths from here. The claims behind README.md spell them out again
// on purpose, so that a slip here can't change both.

// This is far more than a scene can ask for. It lets the lengths below be worked out for every
// pixel with no test for overflow.
pub type Width = Int where 0 <= it <= 1 << 30

// What the press can hold, rounded up. With no `dot`, that's 0, and no mark is smaller.
pub data Sizes { line: Width, gap: Width, dot: Width }

// A line or a gap is drawn one pixel wider, to make up for the steps in a slanted edge.
pub fn Sizes.drawn_line(self) -> Size { @line + 1 }
pub fn Sizes.drawn_gap(self) -> Size { @gap + 1 }

// Returns the least distance between stripes, which has room for a drawn line and a drawn gap.
pub fn Sizes.tightest_spacing(self) -> Size { @drawn_line() + @drawn_gap() }

// A mark that's narrower than this leaves no trace. Marks are trimmed by a brush of whole pixels,
// which can fit in up to two less than its own width.
pub fn Sizes.vanishing_width(self) -> Int { @line - 2 }

// A contour swells in shadow, but never to more than this.
pub fn Sizes.widest_contour(self) -> Size { 2 * @drawn_line() }

// What's behind an edge is cleared where it's nearer than this. It's measured from the edge's own
// pixel, so it leaves a drawn gap of paper.
pub fn Sizes.margin(self) -> Size { @drawn_gap() + 1 }

// Returns how far from an edge its margin can still touch another body's contour.
pub fn Sizes.cutting_reach(self) -> Size { @margin() + @widest_contour() }

// Returns how far from an edge another body's outline has to be, for a line of the press's width to
// fit between that outline and the margin.
pub fn Sizes.crowding_reach(self) -> Size { @margin() + @line }

// Returns how far a mend's ink may go from the edge whose margin cut the line.
pub fn Sizes.mending_reach(self) -> Size { 2 * @drawn_line() + 2 * @drawn_gap() }

// Returns how far from a clog a repair may go.
pub fn Sizes.repair_reach(self) -> Size { 2 * @drawn_line() + 2 * @drawn_gap() }
