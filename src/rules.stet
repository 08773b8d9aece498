// Which pixels a repair may change.
import ./bitmap { Bitmap }
import ./brush
import ./faults { Faults }
import ./layout { Layout }
import ./scene { Sizes }
import ./specks

pub type Rules {
  pub readonly sizes: Sizes,
  pub readonly layout: Layout,
  near_clogs: Bitmap,
  specks: Bitmap,
}

pub fn Rules.new(found: Faults, take layout: Layout, sizes: Sizes) -> Rules {
  near_clogs = brush.spread(found.clogs, sizes.reach())
  Rules { sizes, layout, near_clogs, specks: specks.draw(found.specks, found.clogs) }
}

pub fn Rules.may_ink(self, ink: Bitmap, x: Int, y: Int) -> Bool {
  @near_clogs.has(x, y) and not @layout.touches_other(ink, x, y)
}

pub fn Rules.may_clear(self, x: Int, y: Int) -> Bool { @specks.has(x, y) or @near_clogs.has(x, y) }

// A tiny solid that's a speck has no contour to keep.
pub fn Rules.contours_to_keep(self) -> Bitmap {
  contours = @layout.contours
  Bitmap.filled_by(
    contours.width,
    contours.height(),
    (x, y) => contours.has(x, y) and not @specks.has(x, y),
  )
}
