// Tests of whole pictures in which another solid grazes a stalk, a stem or a neck.
import random
import ../bitmap { Bitmap, neighbors }
import ../brush
import ../engraver { engrave }
import ../faults
import ../lathe { Vector }
import ../pieces
import ../scene_file
import ../stage { Stage, front_hit }
import ./regions { is_joined }
import ./sitters { Narrow, Sitter, any_sitter, ray_across, seen_across, spine_of }
import ./views { both, drawn_and_saved, ink_of_body, pixel_of, pixels_of_body }

// Returns the widest stretch of a body that's in view along a line across it, in mm. That's endless
// if no other body hides it there, or comes within a pixel and a half.
fn width_in_view(stage: Stage, body: Int, middle: Vector, across: Vector) -> F64 {
  seen = seen_across(stage, body, middle, across)
  (some(first), some(last)) = (
    seen.find_where(own => own is not none),
    seen.find_last_where(own => own is not none),
  ) else return F64.infinity()
  is_grazed = List.filled_by(last - first + 13, step => first - 6 + step).any(step => {
    front_hit(stage.bodies, ray_across(stage, middle, across, step)) is some(hit)
      and hit.body != body
  })

  if not is_grazed { return F64.infinity() }
  0.025 * F64(seen.split_where(is_own => is_own != true).map(run => run.size).max() else 0)
}

// Returns the pixels of a shape that have a side on its border.
fn border_of(shape: Bitmap) -> Bitmap {
  Bitmap.filled_by(shape.width, shape.height(), (x, y) => {
    shape.has(x, y) and neighbors(x, y).any(((column, row)) => not shape.has(column, row))
  })
}

// Returns the border of the first solid, and that of its narrow part, wherever they're in view.
fn outline_in_view(stage: Stage) -> Bitmap {
  body = stage.bodies[0]
  [whole, narrow] = [false, true].map(is_narrow => {
    border_of(Bitmap.filled_by(stage.width, stage.height, (x, y) => {
      body.first_contact(stage.sight(x, y)) is some(contact)
        and (not is_narrow or body.is_on_narrow_part(contact.segment))
    }))
  }) else panic("there are two")

  seen = pixels_of_body(stage, 0)
  Bitmap.filled_by(
    seen.width,
    seen.height(),
    (x, y) => seen.has(x, y) and (whole.has(x, y) or narrow.has(x, y)),
  )
}

test "a stalk or a stem that a ball grazes stays in one piece with its solid" {
  (solids, height) = each(
    ("pear size 14\nball size 3 x 1.75 y -6 lift 15.7", 1.17 * 14.0),
    ("goblet size 15\nball size 4 x 2 y -6 lift 4.7", 15.0),
  )
  setup = "label width 12 height 19 dpi 600\nview base 2\npress line 0.3 gap 0.3 dot 0.5 repair yes"
  stage = Stage(scene_file.parse("{setup}\n{solids}"))
  spine = spine_of(stage.bodies[0], height)
  ends = [spine[0], spine[100]].map(point => pixel_of(stage, point))
  for ink in drawn_and_saved(stage, 0) { expect is_joined(ink, ends, 32) }
}

test "a grazed stalk runs right to the label's edge" {
  stage = Stage(
    scene_file.parse(
      "label width 30 height 11.6 dpi 600\npress line 0.3 gap 0.3 dot 1\nview base -13.4\n"
        + "pear size 14\nball size 3 x 1.75 y -6 lift 15.7\npanel left 15.2 top 0 width 15 height 12"
    )
  )
  ink = engrave(stage.scene)
  expect pieces.split(ink) is [stalk] and stalk.bounds.top == 227 and stalk.bounds.bottom == 275
  expect faults.find(ink, stage.scene.sizes()).is_clean()
}

test "a narrow part grazed on one side is whole where a drawn line and a pixel show" (seed: u32) {
  set_time_limit(120s)
  var rng = random.new(Int(seed))
  sitter = any_sitter(edit rng, each(Narrow.all), 9.0)
  Sitter { narrow, setup, solid, alone, spine, across, width, drawn_line } = sitter

  // Any second ball is on the same side.
  count = 1 + rng.below(2)
  var balls = ""
  for _ in 0..count {
    (share, hidden) = (rng.float(), (width - drawn_line + 0.3) * rng.float() - 0.2)
    balls.add(sitter.any_ball(edit rng, share, 1.0, hidden, 20.0))
  }

  place = count * rng.below(2)
  stage = Stage(scene_file.parse(setup + if place == 0 { solid + balls } else { balls + solid }))
  if spine.any(point => width_in_view(stage, place, point, across) < drawn_line + 0.1) { return }

  // The ink at its tip is joined to the ink at its foot. A goblet's are far from its axis.
  (foot, tip) = (pixel_of(stage, spine[0]), pixel_of(stage, spine[100]))
  reach = if narrow is :goblet { 15 } else { 2 * stage.scene.sizes().line + 6 }
  if not is_joined(engrave(alone.scene), [foot, tip], reach - 3) { return }
  for ink in drawn_and_saved(stage, place) { expect is_joined(ink, [foot, tip], reach) }
}

test "a solid gains no ink from others in front of it, except along its outline" (seed: u32) {
  set_time_limit(120s)
  var rng = random.new(Int(seed))
  sitter = any_sitter(edit rng, each(Narrow.all), 18.0)

  // From this far in front, the balls cast no shadow on it.
  var balls = ""
  for side in [1.0, -1.0, 1.0][..1 + rng.below(3)] {
    (share, hidden) = (rng.float(), 0.6 * sitter.width * rng.float())
    balls.add(sitter.any_ball(edit rng, share, side, hidden, 300.0))
  }

  stage = Stage(scene_file.parse(sitter.setup + sitter.solid + balls))
  ink = ink_of_body(stage, 0)
  gained = both(ink, ink.difference(engrave(sitter.alone.scene)))
  along = brush.spread(outline_in_view(stage), stage.scene.sizes().line + 1)
  expect both(gained, along) == gained
}

test "a repair doesn't shave a grazed neck away from its tip" {
  text = """
    label width 16 height 10 dpi 254
    press line 0.1 gap 0.75 dot 0.3 repair yes
    light around 66
    view above 9.637 base -39.628
    bottle size 16.61 stretch 0.11 tilt 12 turn -13 x 0.06 lift 30
    ball size 5.56 x 4.575 y -29.3 lift 47.74
    ball size 2.88 x -0.06 y -29.15 lift 49.78
    """
  for ink in drawn_and_saved(Stage(scene_file.parse(text)), 0) {
    expect is_joined(ink, [(97, 41), (87, 89)], 2)
  }
}

test "a ball that touches one side of a stem two pixels wide doesn't hide the other" {
  text = """
    label width 15 height 15 dpi 254
    press line 0.1 gap 0.4 dot 0.3 repair yes
    light around 176
    view above 24 base -23.9595
    goblet size 9 stretch 0.23033 tilt 17 turn -4 x 0.03737 lift 30
    ball size 2.4961 x 0.92689 y -18.47205 lift 39.62728
    """
  stage = Stage(scene_file.parse(text))
  spine = spine_of(stage.bodies[0], 9.0)
  ends = [spine[0], spine[100]].map(point => pixel_of(stage, point))
  for ink in drawn_and_saved(stage, 0) { expect is_joined(ink, ends, 15) }
}

test "a grazed stalk keeps its tip where that's turned a little away from the viewer" {
  text = """
    label width 15 height 15 dpi 254
    press line 0.1 gap 0.6 dot 0.3 repair yes
    light around 78
    view above 12 base -26.95045
    apple size 9 stretch 0.7266 tilt 172 turn 13 x 0.05641 lift 30
    ball size 1.44365 x -0.36298 y -19.72733 lift 34.23982
    ball size 5.69187 x -2.39567 y -19.80382 lift 31.332
    """
  stage = Stage(scene_file.parse(text))
  spine = spine_of(stage.bodies[0], 1.17 * 9.0)
  ends = [spine[0], spine[100]].map(point => pixel_of(stage, point))
  for ink in drawn_and_saved(stage, 0) { expect is_joined(ink, ends, 8) }
}
