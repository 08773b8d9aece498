// Proposes to keep a narrow part whole, by sliding a brush along it that's as wide as the press's
// line. The brush follows the ink that's there if it can, and then adds none. Elsewhere it has to
// touch a guide, which is an edge on the body's outline.
import ../bitmap { Bitmap, Pixel, Window }
import ../brush { Brush }
import ../contours { Edge }
import ../distances { diagonal_step, side_step }
import ../pieces
import ./mending { Mend }
import ./posts { Post, Stop }
import ./site { Site }

// Where the brush can go. A position is the top left corner of its square.
type Track {
  site: read Site,
  brush: Brush,
  room: Bitmap,   // the positions that are inked, or free and on a guide
  inked: Bitmap,  // the positions at which all of the brush is on ink
}

internal fn propose(site: Site, guides: [Edge], course: [Post]) -> Mend {
  claim contours.are_along(result.ink, guides, site.sizes.line + 1)

  brush = Brush.round(site.sizes.line)
  (guided, inked) = (positions_along(guides, site, brush), brush.positions_in(site.ink))
  room =
    Bitmap.filled_by(inked.width, inked.height(), (x, y) => inked.has(x, y) or guided.has(x, y))
  track = Track { site, brush, room, inked }

  stops = course.filter_map(post => track.stop_at(post)).group_by(stop => stop.position)

  // Where the part is hidden, the stretches on each side of that are separate.
  var added = Bitmap.blank(site.ink.width, site.ink.height())
  var thread = List<Pixel>(), ends = List<Pixel>()
  for stretch in pieces.split(track.room) {
    invariant every x: Int, y: Int {
      if added.is_set(x, y) { guided.is_set(x, y) }
    }

    way = track.way_along(stretch.pixels().filter_map(pixel => copy stops.get(pixel)).join([]))
    if way.is_empty() { continue }

    added.set_all(way.filter(((x, y)) => guided.has(x, y) and not track.inked.has(x, y)), true)
    thread.append(way.map(position => track.middle(position)))
    ends.extend([track.middle(way[0]), track.middle(way[way.size - 1])])
  }

  site.mend(track.brush.paint_at(added).pixels(), thread, ends)
}

// Returns the free positions at which the brush is on a guide, or a pixel from one.
fn positions_along(guides: [Edge], site: Site, brush: Brush) -> Bitmap {
  claim every x: Int, y: Int {
    if result.is_set(x, y) {
      any guide in guides {
        -2 <= guide.x - site.window.left - x <= brush.size() + 1
          and -2 <= guide.y - site.window.top - y <= brush.size() + 1
      }
    }
  }

  var marks = Bitmap.blank(site.ink.width, site.ink.height())
  marks.set_all(guides.map(guide => site.window.to_crop(guide.x, guide.y)), true)
  prove every x: Int, y: Int {
    if marks.is_set(x, y) {
      any guide in guides {
        guide.x == site.window.left + x and guide.y == site.window.top + y
      }
    }
  }

  (middles, half) = (Brush.round(brush.size() + 2).paint_around(marks), (brush.size() - 1) / 2)
  free = brush.positions_in(site.free)
  Bitmap.filled_by(
    free.width,
    free.height(),
    (x, y) => free.has(x, y) and middles.has(x + half, y + half),
  )
}

fn Track.is_inked(self, position: Pixel) -> Bool { @inked.has(position.0, position.1) }

fn Track.middle(self, position: Pixel) -> Pixel {
  (position.0 + @brush.size() / 2, position.1 + @brush.size() / 2)
}

// Finds a position whose square has the post, which is an inked one if possible. Off the narrow
// part, it has to be.
fn Track.stop_at(self, post: Post) -> Stop? {
  ((x, y), size) = (@site.window.to_crop(post.pixel.0, post.pixel.1), @brush.size())
  positions = Window { left: x + 1 - size, top: y + 1 - size, right: x + 1, bottom: y + 1 }
  position = try positions.pixels()
    .filter(at => if post.is_on_narrow_part() { @room.has(at.0, at.1) } else { @is_inked(at) })
    .min_by(at => (not @is_inked(at), (@middle(at).0 - x).pow(2) + (@middle(at).1 - y).pow(2)))
  Stop { post, position, is_inked: @is_inked(position) }
}

fn Track.way_along(self, stops: [Stop]) -> List<Pixel> {
  bottom = posts.last_positions(stops, :bottom, @site.sizes) else return []
  top = posts.last_positions(stops, :top, @site.sizes) else return []
  way = @cheapest_way(bottom, top)

  // A mere glimpse of a narrow part isn't worth a new speck.
  if way.size <= @brush.size() and not way.any(at => @is_inked(at)) { [] } else { way }
}

// Any way over ink is cheaper than one new dab, so the ink that's added counts first.
data Step { added: Int, length: Int, to: Pixel, from: Pixel? }

fn is_cheaper(a: Step, b: Step) -> Bool { (a.added, a.length) < (b.added, b.length) }

fn Track.price(self, position: Pixel) -> Int {
  (x, y) = @middle(position)
  if @is_inked(position) { 0 } else { @site.price(x, y) }
}

fn Track.cheapest_way(self, starts: Set<Pixel>, ends: Set<Pixel>) -> List<Pixel> {
  var waiting =
    Heap.of(starts.map(to => Step { added: @price(to), length: 0, to, from: none }), is_cheaper)
  var came_from = Map<Pixel, Pixel?>()
  loop {
    step = waiting.pop(is_cheaper) else panic("a stretch is all one piece")
    if came_from.has(step.to) { continue }
    came_from[step.to] = step.from
    if ends.has(step.to) {
      var way: List<Pixel> = [step.to]
      while came_from[way[way.size - 1]] is some(before) { way.push(before) }
      return way
    }

    for to in Window.of_pixel(step.to.0, step.to.1).grown(1).pixels() {
      if not @room.has(to.0, to.1) or came_from.has(to) { continue }
      stride = if to.0 == step.to.0 or to.1 == step.to.1 { side_step } else { diagonal_step }
      (added, length) = (step.added + stride * @price(to), step.length + stride)
      waiting.push(Step { added, length, to, from: step.to }, is_cheaper)
    }
  }
}
