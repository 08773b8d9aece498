// Helpers for tests that ask where a point of a scene is seen, and whether ink joins such places.
import ./artwork
import ./bitmap { Bitmap, Pixel }
import ./lathe { Vector }
import ./pieces
import ./stage { Stage, front_hit }

pub fn pixel_of(stage: Stage, point: Vector) -> Pixel {
  corner = stage.sight(0, 0).origin
  [x, y] = [stage.sight(1, 0), stage.sight(0, 1)].map(next => {
    step = next.origin - corner
    ((point - corner).dot(step) / step.dot(step)).round().to_int() else panic("it's finite")
  }) else panic("there are two")

  (x, y)
}

pub fn pixels_of_body(stage: Stage, body: Int) -> Bitmap {
  Bitmap.filled_by(stage.width, stage.height, (x, y) => {
    front_hit(stage.bodies, stage.sight(x, y))?.body == body
  })
}

pub fn both(a: Bitmap, b: Bitmap) -> Bitmap {
  Bitmap.filled_by(a.width, a.height(), (x, y) => a.has(x, y) and b.has(x, y))
}

// Returns one body's ink as it's drawn, and then as it's saved after any repair.
pub fn inks_of_body(stage: Stage, body: Int) -> List<Bitmap> {
  own = pixels_of_body(stage, body)
  art = artwork.prepare(stage.scene)
  [both(art.ink.difference(art.changed), own), both(art.ink, own)]
}

// Returns whether a single piece of the ink comes within `reach` of all of these places.
pub fn is_joined(ink: Bitmap, places: [Pixel], reach: Int) -> Bool {
  pieces.split(ink).any(piece => {
    pixels = piece.pixels()
    places.all(((x, y)) => pixels.any(((column, row)) => {
      (column - x).abs() <= reach and (row - y).abs() <= reach
    }))
  })
}
