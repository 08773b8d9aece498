// Tests of whole pictures in which fruit comes close behind the near rim of a bowl or a goblet.
import vectors { vec3 }
import ./bitmap { Bitmap, Pixel, Window }
import ./brush { Brush }
import ./lathe { Vector }
import ./scene { Solid }
import ./scene_file
import ./stage { Stage }
import ./views { both, inks_of_body, is_joined, pixel_of, pixels_of_body }

// Returns points along the inner edge of the near half of an upright vessel's rim.
fn near_rim(solid: Solid) -> List<Vector> {
  (radius, height) = if solid.shape is :bowl { (1.36, 0.98) } else { (0.245, 1.0) }
  List.filled_by(361, step => {
    angle = (F64(step) / 2.0).to_radians()
    vec3(solid.x, solid.y, 0.0)
      + vec3(-radius * angle.cos(), -radius * angle.sin(), height) * solid.size
  })
}

// Returns whether one line follows these places, straying by at most `slack` pixels.
fn has_line_along(ink: Bitmap, places: [Pixel], line: Int, slack: Int) -> Bool {
  var path = Bitmap.blank(ink.width, ink.height())
  path.set_all(places, true)
  is_joined(both(ink, brush.spread(path, line + slack)), places, slack)
}

test "the near rim's line is whole below a ball that rests in a bowl" {
  (gap, above) = each((0.2, 33.0), (0.2, 31.0), (0.02, 32.9))

  // This is a strip of a label that's 50 by 36, with its base at 8.
  stage = Stage(
    scene_file.parse(
      "label width 12.01 height 5 \npress line 0.2 gap {gap} dot 0.5 repair yes\n"
        + "view base -0.0645 above {above}\nbowl size 14\nball size 14 lift 2.8"
    )
  )
  rim = near_rim(stage.scene.solids[0])[150..=210].map(point => pixel_of(stage, point))
  for ink in inks_of_body(stage, 0) { expect has_line_along(ink, rim, 10, 8) }
}

test "the near rim's line is whole where a ball leans on it, whichever is listed first" {
  (bowl, ball) = ("bowl size 8\n", "ball size 5 y -8.5 lift 6.3\n")
  (solids, place) = each((bowl + ball, 0), (ball + bowl, 1))
  setup = "label width 12 height 6 dpi 254\npress line 0.2 gap 0.3\nview above 20 base -0.5\n"
  stage = Stage(scene_file.parse(setup + solids))
  rim = near_rim(stage.scene.solids[place])[130..=230].map(point => pixel_of(stage, point))
  expect has_line_along(inks_of_body(stage, place)[0], rim, 2, 2)
}
