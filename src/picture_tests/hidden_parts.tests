// Tests of whole pictures in which other solids hide both sides of a stalk, a stem or a neck.
import random
import ../bitmap { Bitmap, neighbors }
import ../brush { Brush }
import ../scene_file
import ../stage { Stage, front_hit }
import ./sitters { Narrow, any_sitter, coarse_press, seen_across }
import ./views { both, ink_of_body, pixels_of_body }

// Returns whether the first solid's ink stays a gap from wherever another starts to hide it.
fn stops_a_gap_short(stage: Stage) -> Bool {
  own = pixels_of_body(stage, 0)
  hiding = Bitmap.filled_by(own.width, own.height(), (x, y) => {
    not own.has(x, y)
      and neighbors(x, y).any(((column, row)) => own.has(column, row))
      and front_hit(stage.bodies, stage.sight(x, y)) is not none
  })

  margin = Brush.round(2 * stage.scene.sizes().gap + 1).paint_around(hiding)
  both(ink_of_body(stage, 0), margin).is_blank()
}

test "a stalk, stem or neck that's hidden right across stops a gap short" {
  (solid, lift) = each(("pear size 40", 42.7), ("goblet size 40", 5.3), ("bottle size 40", 31.0))
  setup = "label width 8 height 8 dpi 254\npress line 0.2 gap 0.4\nview above 1 base {2.0 - lift}\n"
  stage =
    Stage(scene_file.parse("{setup}{solid}\nlemon size 12 stretch 0.2 tilt 90 y -20 lift {lift}"))
  ink = ink_of_body(stage, 0)
  margin = Brush.round(9)
    .paint_around(both(pixels_of_body(stage, 1), brush.spread(pixels_of_body(stage, 0), 1)))
  expect ink.count() > 100 and both(ink, margin).is_blank()
}

test "a solid stops a gap short of any balls that hide both sides of its narrow part" (seed: u32) {
  set_time_limit(120s)
  var rng = random.new(Int(seed))
  sitter = any_sitter(edit rng, each(Narrow.all), 9.0)

  // One ball lies right across it, or two each hide a side at the same height.
  (count, share) = (1 + rng.below(2), 0.8 * rng.float())
  var balls = ""
  for side in [1.0, -1.0][..count] {
    hidden = 0.2 + sitter.width * if count == 1 { 1.0 + rng.float() } else { 0.4 * rng.float() }
    balls.add(sitter.any_ball(edit rng, share, side, hidden, 20.0))
  }

  // A small ball may miss a side, and an apple may show all around its stalk.
  stage = Stage(scene_file.parse(sitter.setup + sitter.solid + balls))
  seen = seen_across(stage, 0, sitter.point_at(share), sitter.across).filter_map(is_seen => is_seen)
  if seen.first_items(4).has(true) or seen.last_items(4).has(true) { return }

  expect stops_a_gap_short(stage)
}

test "no stub rises to a stalk of which only a sliver shows" {
  scene = "label width 6 height 6 dpi 600\n{coarse_press}view base -10\n"
    + "pear size 14\nball size 3 x 1.45 y -6 lift 15"
  expect stops_a_gap_short(Stage(scene_file.parse(scene)))
}
