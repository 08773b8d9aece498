// What wouldn't print as it's drawn.
import ./bitmap { Bitmap }
import ./clogs
import ./pieces { Piece }
import ./sizes { Sizes }
import ./specks

pub data Faults { clogs: Bitmap, specks: List<Piece> }

pub fn find(ink: Bitmap, sizes: Sizes) -> Faults {
  Faults { clogs: clogs.find(ink, sizes.gap), specks: specks.find(ink, sizes.dot) }
}

pub fn Faults.is_clean(self) -> Bool { @clogs.is_blank() and @specks.is_empty() }

pub fn Faults.speck_pixels(self) -> Bitmap { specks.draw(@specks, @clogs) }

pub data Tally { clogged_pixels: Int, specks: Int }

pub fn Faults.tally(self) -> Tally {
  Tally { clogged_pixels: @clogs.count(), specks: @specks.size }
}
