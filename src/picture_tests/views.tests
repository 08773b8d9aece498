// Helpers for tests that ask where a point or a body is seen, and then tests of those helpers.
import vectors { vec3 }
import ../artwork
import ../bitmap { Bitmap, Pixel }
import ../engraver
import ../lathe { Vector }
import ../scene_file
import ../stage { Stage, front_hit }

pub fn pixel_of(stage: Stage, point: Vector) -> Pixel {
  corner = stage.sight(0, 0).origin
  [x, y] = [stage.sight(1, 0), stage.sight(0, 1)].map(next => {
    step = next.origin - corner
    ((point - corner).dot(step) / step.dot(step)).round().to_int() else panic("it's finite")
  }) else panic("there are two")

  (x, y)
}

pub fn pixels_of_body(stage: Stage, body: Int) -> Bitmap {
  Bitmap.filled_by(stage.width, stage.height, (x, y) => {
    front_hit(stage.bodies, stage.sight(x, y))?.body == body
  })
}

pub fn both(a: Bitmap, b: Bitmap) -> Bitmap {
  Bitmap.filled_by(a.width, a.height(), (x, y) => a.has(x, y) and b.has(x, y))
}

// Returns one body's ink as it's drawn.
pub fn ink_of_body(stage: Stage, body: Int) -> Bitmap {
  both(engraver.engrave(stage.scene), pixels_of_body(stage, body))
}

// Returns one body's ink as it's drawn, and then as it's saved after any repair.
pub fn drawn_and_saved(stage: Stage, body: Int) -> List<Bitmap> {
  own = pixels_of_body(stage, body)
  art = artwork.prepare(stage.scene)
  [both(art.ink.difference(art.changed), own), both(art.ink, own)]
}

// These are seen from above, at ten pixels to the mm. The one on the right is a speck.
fn two_balls() -> Stage {
  setup = "label width 10 height 4 dpi 254\npress line 0.3 gap 0.3 dot 1 repair yes\n"
  Stage(scene_file.parse("{setup}view above 90 base 2\nball x -2 size 3\nball x 2 size 0.7"))
}

test "a point and a body are found where they're seen" {
  stage = two_balls()
  expect pixel_of(stage, vec3(2.05, 0.95, each(0.0, 7.0))) == (70, 10)
  expect pixels_of_body(stage, 0).rows[20] == List.filled_by(100, x => 15 <= x < 45)
}

test "each body's ink is told from the other's, as it's drawn and as it's saved" {
  stage = two_balls()
  (large, small) = (ink_of_body(stage, 0), ink_of_body(stage, 1))
  expect large.has(15, 20) and small.has(70, 20) and both(large, small).is_blank()
  expect large.difference(small) == engraver.engrave(stage.scene)
  expect drawn_and_saved(stage, 1) == [small, Bitmap.blank(100, 40)]
}
