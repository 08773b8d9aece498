// A last look at the whole of a repaired engraving. The plate judges each retouch through a small
// window, so this is what the claims about a repair rest on.
import ./bitmap { Bitmap }
import ./brush { Brush }
import ./layout
import ./rules { Rules }
import ./sizes { Sizes }

pub spec fn has_no_thin_mark(ink: Bitmap, line: Size) -> Bool {
  every y in 0..ink.rows.size, x in 0..ink.width {
    if ink.rows[y][x] { Brush.round(line).can_paint(ink, x, y) }
  }
}

// No ink that was added touches another owner's, even at a corner.
pub spec fn joins_no_bodies(drawn: Bitmap, ink: Bitmap, owners: [List<i32>]) -> Bool {
  every x: Int, y: Int, column: Int, row: Int {
    if ink.is_set(x, y)
        and not drawn.is_set(x, y)
        and ink.is_set(column, row)
        and (column - x).abs() <= 1
        and (row - y).abs() <= 1 {
      layout.is_same_owner(owners, x, y, column, row)
    }
  }
}

// Each change is on a speck, or within two drawn lines and two drawn gaps of a clog.
pub spec fn changes_only_faults(
  drawn: Bitmap,
  ink: Bitmap,
  clogs: Bitmap,
  specks: Bitmap,
  sizes: Sizes,
) -> Bool {
  every x: Int, y: Int {
    if ink.is_set(x, y) != drawn.is_set(x, y) {
      specks.is_set(x, y) or clogs.is_near(x, y, 2 * (sizes.line + 1) + 2 * (sizes.gap + 1))
    }
  }
}

pub fn passes(drawn: Bitmap, ink: Bitmap, rules: Rules) -> Bool {
  claim if result {
    ink.width == drawn.width and ink.rows.size == drawn.rows.size
  }

  claim if result { has_no_thin_mark(ink, rules.sizes.line) }
  claim if result { joins_no_bodies(drawn, ink, rules.layout.owners) }
  claim if result and drawn.is_blank_in(rules.layout.panel) { ink.is_blank_in(rules.layout.panel) }
  claim every x: Int, y: Int {
    if result and ink.is_set(x, y) != drawn.is_set(x, y) { rules.is_by_fault(x, y) }
  }

  if ink.window() != drawn.window() { return false }

  wrong = Bitmap.filled_by(ink.width, ink.height(), (x, y) => {
    ink.has(x, y) != drawn.has(x, y) and not rules.may_have_changed(ink, x, y)
  })

  wrong.is_blank() and Brush.round(rules.sizes.line).paint_within(ink) == ink
}
