// The margin around a body can cut a line that's in plain view, or leave it too thin to print. This
// puts back those that have to stay whole, at the cost of narrower paper.
import ./bitmap { Pixel, Window, neighbors }
import ./cutters { Cutters }
import ./grazes
import ./outline { Edge, Spot, background, is_border }
import ./patch { Mend, Patch }
import ./rims
import ./stage { Stage }

// This pixel is on one body, and another is seen at most `reach` away, both across and down.
pub spec fn is_by_other_body(spots: [List<Spot>], reach: Int, x: Int, y: Int) -> Bool {
  outline.is_within(spots, x, y) and spots[y][x].owner != background and any column: Int, row: Int {
    outline.is_within(spots, column, row)
      and spots[row][column].owner != background
      and spots[row][column].owner != spots[y][x].owner
      and (column - x).abs() <= reach
      and (row - y).abs() <= reach
  }
}

// No body's ink lies side by side with another's, or the table's.
pub spec fn are_apart(spots: [List<Spot>]) -> Bool {
  every x: Int, y: Int, column: Int, row: Int {
    if is_border(spots, x, y, column, row) {
      not (spots[y][x].is_ink and spots[row][column].is_ink)
    }
  }
}

// No pixel has changed its owner, and any new ink is near another body, but not against its ink.
pub spec fn adds_only_mends(before: [List<Spot>], after: [List<Spot>], reach: Int) -> Bool {
  (are_apart(after) or not are_apart(before))
    and after.size == before.size
    and every y in 0..before.size {
      after[y].size == before[y].size and every x in 0..before[y].size {
        after[y][x].owner == before[y][x].owner
          and (after[y][x].is_ink == before[y][x].is_ink
            or (after[y][x].is_ink and is_by_other_body(before, reach, x, y)))
      }
    }
}

pub fn mend(edit spots: List<List<Spot>>, edges: [Edge], stage: Stage) -> List<Mend> {
  claim adds_only_mends(old spots, spots, stage.scene.sizes().reach())

  sizes = stage.scene.sizes()
  (cutters, reach) = (Cutters(edges, sizes), sizes.reach())
  var mends = List<Mend>()
  for owner, own in edges.group_by(edge => edge.owner) {
    invariant adds_only_mends(old spots, spots, reach)

    cutting = cutters.on(owner)
    if cutting.is_empty() { continue }

    // A long rim is taken a square at a time, since the work grows with the area around it.
    (in_front, side) = (rims.in_front(spots, own, cutters, stage), 16 * reach)
    for _, rim in in_front.group_by(((x, y)) => (x / side, y / side)) {
      window = Window.around(rim)?.grown(reach) else panic("a group isn't empty")
      whole_rim = rims.propose(Patch(spots, owner, window, cutting, sizes), rim)
      add_ink(edit spots, whole_rim.ink, cutting, reach)
      mends.push(whole_rim)
    }

    if grazes.propose(spots, owner, own, cutters, stage) is some(whole_stem) {
      add_ink(edit spots, whole_stem.ink, cutting, reach)
      mends.push(whole_stem)
    }
  }

  mends
}

// Each pixel is checked here, so the claims don't rest on the code that proposes it.
fn add_ink(edit spots: List<List<Spot>>, pixels: [Pixel], cutters: [Edge], reach: Int) {
  claim adds_only_mends(old spots, spots, reach)

  for (x, y) in pixels {
    invariant adds_only_mends(old spots, spots, reach)

    if spots[y][x].is_ink { continue }
    if is_against_other_ink(spots, x, y) or not is_by_cutter(spots, cutters, reach, x, y) {
      panic("a mend breaks a rule")
    }

    spots[y][x].is_ink = true
  }
}

fn is_against_other_ink(spots: [List<Spot>], x: Int, y: Int) -> Bool {
  claim result or every column: Int, row: Int {
    if is_border(spots, x, y, column, row) { not spots[row][column].is_ink }
  }

  neighbors(x, y).any(((column, row)) => {
    spots.get(row)?.get(column) is some(beside)
      and beside.is_ink
      and beside.owner != spots[y][x].owner
  })
}

fn is_by_cutter(spots: [List<Spot>], cutters: [Edge], reach: Int, x: Int, y: Int) -> Bool {
  claim if result { is_by_other_body(spots, reach, x, y) }

  owner = spots[y][x].owner
  for cutter in cutters {
    if not cutter.is_near(x, y, reach) { continue }
    other = spots[cutter.y][cutter.x].owner
    prove outline.is_within(spots, cutter.x, cutter.y)
    return owner != background and other != background and other != owner
  }

  false
}
