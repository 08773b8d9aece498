// The line at a rim or a fold lies half on the surface behind it, where the margin of a fruit can
// take that half, and leave the rest too thin to print. This proposes to draw it in again.
import ../bitmap { Pixel, Window, neighbors }
import ../brush { Brush }
import ../contours { Edge, Spot }
import ../dabs
import ../stage { Stage }
import ./cutters { Cutters }
import ./mending { Mend }
import ./site { Site }

// Returns the near side of each of these edges that's in front of one of its cutters.
internal fn in_front(
  spots: [List<Spot>],
  edges: [Edge],
  cutters: Cutters,
  stage: Stage,
) -> List<Pixel> {
  claim contours.are_along(result, edges, 1)

  edges.filter_map(edge => {
    near = cutters.near(edge)
    if near.is_empty() { return none }

    (x, y) = try own_sides(spots, edge.x, edge.y).min_by(((x, y)) => spots[y][x].depth)
    depth = spots[y][x].depth
    leaps = own_sides(spots, x, y).map(((column, row)) => spots[row][column].depth - depth)
    is_fold = leaps.any(leap => leap >= contours.touching)

    // Seen from high above, a rim hides nothing, so it has no leap in depth to pass.
    is_in_front = if stage.is_by_rim(Int(edge.owner), stage.point_at(x, y, depth)) {
      near.any(cutter => depth < cutter.depth)
    } else {
      is_fold and near.any(cutter => contours.passes_in_front(spots, cutter, x, y))
    }

    if is_in_front { (x, y) } else { none }
  })
}

// Returns a pixel, and those beside it that have the same owner.
fn own_sides(spots: [List<Spot>], x: Int, y: Int) -> List<Pixel> {
  claim every side in result { bitmap.is_near((x, y), side, 1) }

  var sides = neighbors(x, y)
    .filter(((column, row)) => spots.get(row)?.get(column)?.owner == spots[y][x].owner)
  sides.insert(0, (x, y))
  sides
}

internal fn propose(site: Site, rim: [Pixel]) -> Mend {
  claim bitmap.are_near(result.ink, rim, site.sizes.line + 2)

  thread = rim.flat_map(pixel => thread_at(site, site.window.to_crop(pixel.0, pixel.1)))
  prove every at in thread {
    any (x, y) in rim {
      bitmap.is_near((x - site.window.left, y - site.window.top), at, 2)
    }
  }

  // It's a drawn line wide if there's room, but only a dab of the press's line is sure to print.
  line = site.sizes.line
  held = Brush.round(line).paint_within(site.ink)
  bare = thread.filter(((x, y)) => not held.has(x, y))
  drawn =
    Set.of(dabs.cover(Brush.round(site.sizes.drawn_line()), bare, (x, y) => price(site, x, y)))
  sure = dabs.cover(Brush.round(line), bare, (x, y) => {
    if drawn.has((x, y)) { 0 } else { price(site, x, y) }
  })

  ink = drawn.keys() + sure
  prove bitmap.are_near(ink, thread, line)
  site.mend(ink, thread)
}

// Where the line can't lie on the very edge, it runs just beside it.
fn thread_at(site: Site, edge: Pixel) -> List<Pixel> {
  claim every pixel in result { bitmap.is_near(edge, pixel, 2) }

  if price(site, edge.0, edge.1) is not none { return [edge] }
  beside = Window.of_pixel(edge.0, edge.1).grown(2).pixels()
  beside.filter(((x, y)) => price(site, x, y) is not none)
}

// There's room on the rim's other side, so its new ink needn't touch a fruit's even at a corner.
fn price(site: Site, x: Int, y: Int) -> Int? {
  if site.ink.has(x, y) { return 0 }

  corners = [(x - 1, y - 1), (x + 1, y - 1), (x - 1, y + 1), (x + 1, y + 1)]
  touches = corners.any(((column, row)) => site.other_ink.has(column, row))
  if site.free.has(x, y) and not touches { site.price(x, y) } else { none }
}
