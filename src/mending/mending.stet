// The margin around a body can cut a line that's in plain view, or leave it too thin to print. A
// mend puts back one that has to stay whole, at the cost of narrower paper. There are two kinds:
// the line of a rim or a fold, and a narrow part, which is a stalk, a stem or a neck.
//
// `mend` runs after the contours and their margins are drawn, and before thin marks are trimmed. It
// finds the cutters, which are the edges that cleared those margins (cutters.stet), and then takes
// each body that's cut through these steps:
//
// 1. rims.stet finds where its rim or fold is in front of a cutter, and proposes to draw it again.
// 2. grazes.stet finds whether a cutter comes near its narrow part. If so, guides.stet chooses the
//    stretches of outline that new ink may follow, posts.stet decides how far the line has to run
//    toward each end, and bridging.stet proposes the cheapest line that does both.
//
// Each proposal is worked out on a Site (site.stet), which says where ink may go and at what price.
// Only this module changes the picture. It inks each proposal at once, so the next one sees it, and
// returns them all, so that a repair won't cut them (layout.stet).
import ../bitmap { Pixel, Window, is_near, neighbors }
import ../contours { Edge, Spot, are_apart, is_border }
import ../stage { Stage }
import ./cutters { Cutters }
import ./grazes
import ./rims
import ./site { Site }

pub data Mend {
  ink: List<Pixel>,
  thread: List<Pixel>,  // through the line that's kept whole
  ends: List<Pixel>,    // of that thread, where nothing else holds it
}

// No pixel has changed its owner or lost its ink. Any new ink is where `is_allowed` says, and not
// against another body's ink.
spec fn only_adds_ink(
  before: [List<Spot>],
  after: [List<Spot>],
  is_allowed: fn(Int, Int, i32) -> Bool,
) -> Bool {
  (are_apart(after) or not are_apart(before))
    and after.size == before.size
    and every y in 0..before.size {
      after[y].size == before[y].size and every x in 0..before[y].size {
        after[y][x].owner == before[y][x].owner
          and (after[y][x].is_ink == before[y][x].is_ink
            or (after[y][x].is_ink and is_allowed(x, y, before[y][x].owner)))
      }
    }
}

// Any new ink is near one of these edges that's its own body's.
pub spec fn adds_only_mends(
  before: [List<Spot>],
  after: [List<Spot>],
  edges: [Edge],
  reach: Int,
) -> Bool {
  only_adds_ink(before, after, (x, y, owner) => {
    any edge in edges {
      edge.owner == owner and is_near((edge.x, edge.y), (x, y), reach)
    }
  })
}

pub fn mend(edit spots: List<List<Spot>>, edges: [Edge], stage: Stage) -> List<Mend> {
  require stage.sizes.line >= 1
  spec two_lines = 2 * (stage.sizes.line + 1)
  claim adds_only_mends(old spots, spots, edges, two_lines)

  sizes = stage.sizes
  (cutters, reach) = (Cutters(edges, sizes), sizes.mending_reach())
  var mends = List<Mend>()
  for owner, own in edges.group_by(edge => edge.owner) {
    invariant adds_only_mends(old spots, spots, edges, two_lines)

    prove every edge in own {
      edge.owner == owner and any same in edges { identical(same, edge) }
    }

    cutting = cutters.on(owner)
    if cutting.is_empty() { continue }

    // A long rim is taken a square at a time, since the work grows with the area around it.
    in_front = rims.in_front(spots, own, cutters, stage)
    for rim in in_squares(in_front, 16 * reach) {
      window = Window.around(rim)?.grown(reach) else panic("a group isn't empty")
      whole_rim = rims.propose(Site(spots, owner, window, cutting, sizes), rim)
      prove contours.are_along(rim, own, 1)
      prove contours.are_along(whole_rim.ink, own, two_lines)
      add_ink(edit spots, whole_rim.ink, owner)
      mends.push(whole_rim)
    }

    if grazes.propose(spots, owner, own, cutters, stage) is some(whole_part) {
      add_ink(edit spots, whole_part.ink, owner)
      mends.push(whole_part)
    }
  }

  mends
}

// Groups pixels by the squares of a grid.
fn in_squares(pixels: [Pixel], side: Int) -> List<List<Pixel>> {
  claim every group in result {
    every pixel in group { pixels.has(pixel) }
  }

  pixels.group_by(((x, y)) => (x / side, y / side)).values()
}

// Inks these pixels, but only where `owner` is what's seen.
fn add_ink(edit spots: List<List<Spot>>, pixels: [Pixel], owner: i32) {
  claim inks_only(old spots, spots, pixels, owner)

  for (x, y) in pixels {
    invariant inks_only(old spots, spots, pixels, owner)

    if spots[y][x].owner != owner or spots[y][x].is_ink { continue }
    if is_against_other_ink(spots, x, y) { panic("a mend touches another body's ink") }
    spots[y][x].is_ink = true
  }
}

spec fn inks_only(before: [List<Spot>], after: [List<Spot>], pixels: [Pixel], owner: i32) -> Bool {
  only_adds_ink(before, after, (x, y, seen) => seen == owner and pixels.has((x, y)))
}

fn is_against_other_ink(spots: [List<Spot>], x: Int, y: Int) -> Bool {
  claim result or every column: Int, row: Int {
    if is_border(spots, x, y, column, row) { not spots[row][column].is_ink }
  }

  neighbors(x, y).any(((column, row)) => {
    spots.get(row)?.get(column) is some(beside)
      and beside.is_ink
      and beside.owner != spots[y][x].owner
  })
}
