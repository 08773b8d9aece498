// What's written to a file: flat colors on white paper.
import ./bitmap { Bitmap }
import ./brush { Brush }

pub table Color | red: u8 | green: u8 | blue: u8 {
  paper         | 255     | 255       | 255
  ink           | 0       | 0         | 0
  faded_ink     | 130     | 130       | 130
  warning       | 255     | 224       | 70
  warning_ink   | 150     | 100       | 0
  clog          | 220     | 0         | 0
}

pub data Layer { color: Color, shape: Bitmap }

// Later layers cover earlier ones.
pub data Picture { width: Size, height: Size, layers: List<Layer> }

pub fn Picture.color_at(self, x: Int, y: Int) -> Color {
  @layers.last_where(layer => layer.shape.has(x, y))?.color else :paper
}

pub fn Picture.engraving(take ink: Bitmap) -> Picture {
  claim result.width == (old ink).width and result.height == (old ink).height()
  claim every x: Int, y: Int {
    result.color_at(x, y) == if (old ink).has(x, y) { Color.ink } else { Color.paper }
  }

  Picture { width: ink.width, height: ink.height(), layers: [Layer { color: :ink, shape: ink }] }
}

// Shows clogs in red on a gray engraving. They're tiny, so each gets a yellow patch to catch the
// eye, where the ink is amber. So does each speck.
pub fn Picture.proof(take ink: Bitmap, take clogs: Bitmap, specks: Bitmap, gap: Size) -> Picture {
  claim result.width == (old ink).width and result.height == (old ink).height()
  claim every x: Int, y: Int { (result.color_at(x, y) is :clog) == (old clogs).has(x, y) }

  // A patch hides no ink, and nothing else looks like ink.
  claim every x: Int, y: Int {
    if not (old clogs).has(x, y) {
      (result.color_at(x, y) is :faded_ink | :warning_ink) == (old ink).has(x, y)
    }
  }

  // Away from the clogs and specks, it shows all of the engraving and nothing else.
  claim every x: Int, y: Int {
    if not (old clogs).is_near(x, y, 2 * gap) and not specks.is_near(x, y, 2 * gap) {
      result.color_at(x, y) == if (old ink).has(x, y) { Color.faded_ink } else { Color.paper }
    }
  }

  faults = Bitmap.filled_by(ink.width, ink.height(), (x, y) => clogs.has(x, y) or specks.has(x, y))
  patches = Brush.round(4 * gap + 1).paint_around(faults)
  patched_ink =
    Bitmap.filled_by(ink.width, ink.height(), (x, y) => ink.has(x, y) and patches.has(x, y))
  Picture {
    width: ink.width,
    height: ink.height(),
    layers: [
      Layer { color: :faded_ink, shape: ink },
      Layer { color: :warning, shape: patches },
      Layer { color: :warning_ink, shape: patched_ink },
      Layer { color: :clog, shape: clogs },
    ],
  }
}
