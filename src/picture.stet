// What's written to a file: flat colors on white paper.
import ./bitmap { Bitmap }
import ./brush { Brush }

pub table Color | red: u8 | green: u8 | blue: u8 {
  paper         | 255     | 255       | 255
  ink           | 0       | 0         | 0
  faded_ink     | 130     | 130       | 130
  warning       | 255     | 224       | 70
  warning_ink   | 150     | 100       | 0
  clog          | 220     | 0         | 0
  removed_ink   | 0       | 110       | 230
}

pub data Layer { color: Color, shape: Bitmap }

// Later layers cover earlier ones.
pub data Picture { width: Size, height: Size, layers: List<Layer> }

pub fn Picture.color_at(self, x: Int, y: Int) -> Color {
  @layers.last_where(layer => layer.shape.has(x, y))?.color else :paper
}

pub fn Picture.engraving(take ink: Bitmap) -> Picture {
  claim result.width == (old ink).width and result.height == (old ink).height()
  claim every x: Int, y: Int {
    result.color_at(x, y) == if (old ink).has(x, y) { Color.ink } else { Color.paper }
  }

  Picture { width: ink.width, height: ink.height(), layers: [Layer { color: :ink, shape: ink }] }
}

spec fn unmarked_color(is_ink: Bool, is_changed: Bool) -> Color {
  match (is_ink, is_changed) {
    (true, true) => :warning_ink
    (true, false) => :faded_ink
    (false, true) => :removed_ink
    (false, false) => :paper
  }
}

// Shows clogs in red on a gray engraving. They're tiny, so each gets a yellow patch to catch the
// eye, where the ink is amber. So does each speck. Under those marks, the ink that a repair has
// added is amber, and what it has removed is blue.
pub fn Picture.proof(
  take ink: Bitmap,
  take clogs: Bitmap,
  specks: Bitmap,
  changed: Bitmap,
  gap: Size,
) -> Picture {
  claim result.width == (old ink).width and result.height == (old ink).height()
  claim every x: Int, y: Int { (result.color_at(x, y) is :clog) == (old clogs).has(x, y) }

  // A patch hides no ink, and nothing else looks like ink.
  claim every x: Int, y: Int {
    if not (old clogs).has(x, y) {
      (result.color_at(x, y) is :faded_ink | :warning_ink) == (old ink).has(x, y)
    }
  }

  // Only a mark for what's left can cover a change.
  claim every x: Int, y: Int {
    if changed.has(x, y) and not (old clogs).has(x, y) {
      if (old ink).has(x, y) {
        result.color_at(x, y) is :warning_ink
      } else {
        result.color_at(x, y) is :removed_ink | :warning
      }
    }
  }

  // Away from the clogs and specks, it shows all of the engraving, each change, and nothing else.
  claim every x: Int, y: Int {
    if not (old clogs).is_near(x, y, 2 * gap) and not specks.is_near(x, y, 2 * gap) {
      result.color_at(x, y) == unmarked_color((old ink).has(x, y), changed.has(x, y))
    }
  }

  (width, height) = (ink.width, ink.height())
  faults = Bitmap.filled_by(width, height, (x, y) => clogs.has(x, y) or specks.has(x, y))
  patches = Brush.round(4 * gap + 1).paint_around(faults)
  amber = Bitmap.filled_by(
    width,
    height,
    (x, y) => ink.has(x, y) and (patches.has(x, y) or changed.has(x, y)),
  )
  removed = Bitmap.filled_by(
    changed.width,
    changed.height(),
    (x, y) => changed.has(x, y) and not ink.has(x, y),
  )
  var layers: List<Layer> = [Layer { color: :faded_ink, shape: ink }]

  // Even an empty layer would be a path in an SVG.
  if not removed.is_blank() { layers.push(Layer { color: :removed_ink, shape: removed }) }
  layers.push(Layer { color: :warning, shape: patches })
  layers.push(Layer { color: :warning_ink, shape: amber })
  layers.push(Layer { color: :clog, shape: clogs })
  Picture { width, height, layers }
}
