import ./engraver
import ./scene_file

// The ball's edge is 30 pixels from the middle of the label.
const ball = "label width 8 height 8 dpi 254\npress line 0.2 gap 0.2\nview above 90 base 4\n"
  + "table width 99\nball size 6"

test "a layout has each pixel's owner, and a thread along the contour" {
  scene = scene_file.parse(ball)
  (ink, layout) = engraver.engrave_with_layout(scene)
  expect ink == engraver.engrave(scene)
  expect layout.owners[40] == List.filled_by(80, x => i32(if 10 <= x < 70 { 0 } else { -1 }))
  expect layout.contours.rows[40] == List.filled_by(80, x => x is 9..=11 | 68..=70)
}

test "ink touches another owner's at a side or a corner" {
  owners =
    List.filled_by(5, y => List.filled_by(5, x => i32(if x >= 2 and y >= 2 { 1 } else { 0 })))
  layout = Layout { owners, contours: Bitmap.blank(5, 5) }
  ink = Bitmap.filled_by(5, 5, (x, y) => x == 2 and y == 2)
  expect layout.touches_other(ink, 1, 1) and layout.touches_other(ink, 2, 1)
  expect not layout.touches_other(ink, 3, 3) and not layout.touches_other(ink, 0, 2)
}

test "the thread runs along a panel that hides the edge, unless it hides the whole contour" {
  (inset, has_thread) = each((12, true), (20, false))
  (near, far) = (F64(inset) / 10.0, F64(80 - inset) / 10.0)
  (panel, x, y) = each(
    ("left 0 top 0 width {near} height 8", inset, 40),
    ("left {far} top 0 width 8 height 8", 79 - inset, 40),
    ("left 0 top 0 width 8 height {near}", 40, inset),
    ("left 0 top {far} width 8 height 8", 40, 79 - inset),
  )
  (_, layout) = engraver.engrave_with_layout(scene_file.parse("{ball}\npanel {panel}"))
  expect layout.contours.has(x, y) == has_thread
}
