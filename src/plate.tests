import random
import ./faults { Faults }
import ./layout { Layout }
import ./sizes { Sizes }

// The plate is 40 pixels square, and all of it counts as near a clog. Row 3 is a contour, and a
// second body starts at column 34.
fn rules_for(sizes: Sizes) -> Rules {
  layout = Layout {
    owners: List.filled(40, List.filled_by(40, x => i32(x / 34))),
    contours: Bitmap.filled_by(40, 40, (_, y) => y == 3),
  }

  Rules(Faults { clogs: Bitmap.filled_by(40, 40, (_, _) => true), specks: [] }, layout, sizes)
}

fn any_block(edit rng: random.Rng, longest: Int) -> Window {
  (left, top) = (rng.below(40), rng.below(40))
  Window { left, top, right: left + 1 + rng.below(longest), bottom: top + 1 + rng.below(longest) }
}

test "a retouch is judged as it would be by looking at the whole plate" (seed: u32) {
  var rng = random.new(Int(seed))
  sizes = Sizes { line: 1 + rng.below(4), gap: 2 + rng.below(3), dot: rng.below(7) }
  (rules, brush) = (rules_for(sizes), Brush.round(sizes.line))
  blocks = List.filled_by(30, _ => any_block(edit rng, 16))
  drawn =
    brush.paint_within(Bitmap.filled_by(40, 40, (x, y) => blocks.any(block => block.has(x, y))))
  var plate = Plate(drawn.difference(specks.draw(specks.find(drawn, sizes.dot), drawn)), rules)

  for _ in 0..20 {
    (before, block, is_ink) = (copy plate.ink, any_block(edit rng, 7), rng.below(2) == 0)
    after =
      Bitmap.filled_by(40, 40, (x, y) => if block.has(x, y) { is_ink } else { before.has(x, y) })
    (flips, left) = (after.difference(before).pixels(), faults.find(after, sizes))
    is_fair = brush.paint_within(after) == after
      and left.specks.is_empty()
      and left.clogs.pixels().all(((x, y)) => plate.clogs.has(x, y))
      and if is_ink {
        flips.all(((x, y)) => not rules.layout.touches_other(after, x, y))
      } else {
        flips.all(((x, y)) => not plate.contours.has(x, y))
          or plate.can_shave(flips, before.window())
      }

    expect (plate.retouch(Set.of(flips)) is none) == is_fair
    expect plate.ink == if is_fair { after } else { before }
    expect plate.clogs == clogs.find(plate.ink, sizes.gap)
  }
}

test "a repair reaches two drawn lines and two drawn gaps from a clog, across and down" {
  sizes = Sizes { line: 1, gap: 2, dot: 0 }
  clog = Bitmap.filled_by(40, 40, (x, y) => x == 15 and y == 20)
  (rules, bare) = (
    Rules(Faults { clogs: clog, specks: [] }, rules_for(sizes).layout, sizes),
    Bitmap.blank(40, 40),
  )
  square = Bitmap.filled_by(40, 40, (x, y) => 5 <= x <= 25 and 10 <= y <= 30)
  expect Bitmap.filled_by(40, 40, (x, y) => rules.may_clear(x, y)) == square
  expect Bitmap.filled_by(40, 40, (x, y) => rules.may_ink(bare, x, y)) == square
}

test "a contour can't be cut by shaving it again and again" {
  rules = rules_for(Sizes { line: 1, gap: 2, dot: 0 })
  var plate = Plate(Bitmap.filled_by(30, 40, (_, y) => 3 <= y <= 5), rules)
  for y in 3..=5 {
    refusal = plate.retouch(Set.of(List.filled_by(10, x => (10 + x, y))))
    expect if y < 5 { refusal is none } else { refusal is some(:cuts_contour) }
  }
}
