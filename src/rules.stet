// Which pixels a repair may change.
import ./bitmap { Bitmap }
import ./brush
import ./faults { Faults }
import ./layout { Layout }
import ./sizes { Sizes }

pub type Rules {
  pub readonly sizes: Sizes,
  pub readonly layout: Layout,
  near_clogs: Bitmap,
  specks: Bitmap,
}

pub fn Rules.new(found: Faults, take layout: Layout, sizes: Sizes) -> Rules {
  claim result.sizes == sizes and result.layout == old layout
  claim every x: Int, y: Int {
    if result.is_by_fault(x, y) {
      found.clogs.is_near(x, y, sizes.repair_reach()) or found.speck_pixels().is_set(x, y)
    }
  }

  near_clogs = brush.spread(found.clogs, sizes.repair_reach())
  Rules { sizes, layout, near_clogs, specks: found.speck_pixels() }
}

pub spec fn Rules.is_by_fault(self, x: Int, y: Int) -> Bool {
  @near_clogs.is_set(x, y) or @specks.is_set(x, y)
}

// Judges a pixel that has been changed to what it now is.
pub fn Rules.may_have_changed(self, ink: Bitmap, x: Int, y: Int) -> Bool {
  if ink.has(x, y) { @may_ink(ink, x, y) } else { @may_clear(x, y) }
}

pub fn Rules.may_ink(self, ink: Bitmap, x: Int, y: Int) -> Bool {
  @near_clogs.has(x, y) and not @layout.panel.has(x, y) and not @layout.touches_other(ink, x, y)
}

pub fn Rules.may_clear(self, x: Int, y: Int) -> Bool { @specks.has(x, y) or @near_clogs.has(x, y) }

// A tiny solid that's a speck has no contour to keep.
pub fn Rules.contours_to_keep(self) -> Bitmap {
  contours = @layout.contours
  Bitmap.filled_by(
    contours.width,
    contours.height(),
    (x, y) => contours.has(x, y) and not @specks.has(x, y),
  )
}
