// Proposes to keep a narrow part whole, by sliding a brush along it that's as wide as the press's
// line. The brush follows the ink that's there if it can, and then adds none. Elsewhere it has to
// touch a guide, which is an edge on the body's outline.
import ../bitmap { Bitmap, Pixel, Window }
import ../brush { Brush }
import ../contours { Edge }
import ../distances { diagonal_step, side_step }
import ../pieces
import ./mending { Mend }
import ./site { Site }

// A place on a contour, and how far up the narrow part that is, in pixels.
internal data Post { pixel: Pixel, height: F64, is_on_narrow_part: Bool }

// A position is the top left corner of the brush's square.
type Track { site: read Site, brush: Brush, room: Bitmap, inked: Bitmap }

internal fn propose(site: Site, guides: [Edge], posts: [Post], tip: F64) -> Mend {
  claim contours.are_along(result.ink, guides, site.sizes.line + 1)

  brush = Brush.round(site.sizes.line)
  (guided, inked) = (positions_along(guides, site, brush), brush.positions_in(site.ink))
  room =
    Bitmap.filled_by(inked.width, inked.height(), (x, y) => inked.has(x, y) or guided.has(x, y))
  track = Track { site, brush, room, inked }

  stops = posts.filter_map(post => track.stop_at(post)).group_by(stop => stop.pixel)

  // Where the part is hidden, the stretches on each side of that are separate.
  var added = Bitmap.blank(site.ink.width, site.ink.height())
  var thread = List<Pixel>(), ends = List<Pixel>()
  for stretch in pieces.split(track.room) {
    invariant every x: Int, y: Int {
      if added.is_set(x, y) { guided.is_set(x, y) }
    }

    way = track.way_along(stretch.pixels().filter_map(pixel => copy stops.get(pixel)).join([]), tip)
    if way.is_empty() { continue }

    added.set_all(way.filter(((x, y)) => guided.has(x, y) and not track.inked.has(x, y)), true)
    thread.append(way.map(position => track.middle(position)))
    ends.extend([track.middle(way[0]), track.middle(way[way.size - 1])])
  }

  site.mend(track.brush.paint_at(added).pixels(), thread, ends)
}

// Returns the free positions at which the brush is on a guide, or a pixel from one.
fn positions_along(guides: [Edge], site: Site, brush: Brush) -> Bitmap {
  claim every x: Int, y: Int {
    if result.is_set(x, y) {
      any guide in guides {
        -2 <= guide.x - site.window.left - x <= brush.size() + 1
          and -2 <= guide.y - site.window.top - y <= brush.size() + 1
      }
    }
  }

  var marks = Bitmap.blank(site.ink.width, site.ink.height())
  marks.set_all(guides.map(guide => site.window.to_crop(guide.x, guide.y)), true)
  prove every x: Int, y: Int {
    if marks.is_set(x, y) {
      any guide in guides {
        guide.x == site.window.left + x and guide.y == site.window.top + y
      }
    }
  }

  (middles, half) = (Brush.round(brush.size() + 2).paint_around(marks), (brush.size() - 1) / 2)
  free = brush.positions_in(site.free)
  Bitmap.filled_by(
    free.width,
    free.height(),
    (x, y) => free.has(x, y) and middles.has(x + half, y + half),
  )
}

fn Track.is_inked(self, position: Pixel) -> Bool { @inked.has(position.0, position.1) }

fn Track.middle(self, position: Pixel) -> Pixel {
  (position.0 + @brush.size() / 2, position.1 + @brush.size() / 2)
}

// Moves a post to a position whose square has it, which is an inked one if possible. Off the narrow
// part, it has to be.
fn Track.stop_at(self, post: Post) -> Post? {
  ((x, y), size) = (@site.window.to_crop(post.pixel.0, post.pixel.1), @brush.size())
  positions = Window { left: x + 1 - size, top: y + 1 - size, right: x + 1, bottom: y + 1 }
  pixel = try positions.pixels()
    .filter(at => if post.is_on_narrow_part { @room.has(at.0, at.1) } else { @is_inked(at) })
    .min_by(at => (not @is_inked(at), (@middle(at).0 - x).pow(2) + (@middle(at).1 - y).pow(2)))
  Post { ..post, pixel }
}

fn Track.way_along(self, stops: [Post], tip: F64) -> List<Pixel> {
  upside_down = stops.map(stop => Post { ..stop, height: -stop.height })
  bottom = @top_end(upside_down, F64.infinity()) else return []
  top = @top_end(stops, tip) else return []
  way = @cheapest_way(bottom, top)

  // A mere glimpse of a narrow part isn't worth a new speck.
  if way.size <= @brush.size() and not way.any(at => @is_inked(at)) { [] } else { way }
}

// The line has to reach the last ink, and the tip, whose very top may be turned out of view.
fn Track.must_reach(self, stop: Post, tip: F64) -> Bool {
  @is_inked(stop.pixel) or stop.height >= tip - F64(@site.sizes.drawn_line())
}

// Before a hidden place, the line stops a gap short. Returns none if that leaves none of the part.
fn Track.top_end(self, stops: [Post], tip: F64) -> Set<Pixel>? {
  (line, crowding) = (F64(@site.sizes.line), F64(@site.sizes.crowding_reach()))
  var least = -F64.infinity()
  for stop in stops {
    least = max(least, stop.height - if @must_reach(stop, tip) { line } else { crowding })
  }

  if not stops.any(
    stop => stop.is_on_narrow_part and (stop.height < least or @must_reach(stop, tip))
  ) {
    return none
  }

  Set.of(stops.filter(stop => stop.height >= least).map(stop => stop.pixel))
}

// Any way over ink is cheaper than one new dab, so the ink that's added counts first.
data Step { added: Int, length: Int, to: Pixel, from: Pixel? }

fn is_cheaper(a: Step, b: Step) -> Bool { (a.added, a.length) < (b.added, b.length) }

fn Track.price(self, position: Pixel) -> Int {
  (x, y) = @middle(position)
  if @is_inked(position) { 0 } else { @site.price(x, y) }
}

fn Track.cheapest_way(self, starts: Set<Pixel>, ends: Set<Pixel>) -> List<Pixel> {
  var waiting =
    Heap.of(starts.map(to => Step { added: @price(to), length: 0, to, from: none }), is_cheaper)
  var came_from = Map<Pixel, Pixel?>()
  loop {
    step = waiting.pop(is_cheaper) else panic("a stretch is all one piece")
    if came_from.has(step.to) { continue }
    came_from[step.to] = step.from
    if ends.has(step.to) {
      var way: List<Pixel> = [step.to]
      while came_from[way[way.size - 1]] is some(before) { way.push(before) }
      return way
    }

    for to in Window.of_pixel(step.to.0, step.to.1).grown(1).pixels() {
      if not @room.has(to.0, to.1) or came_from.has(to) { continue }
      stride = if to.0 == step.to.0 or to.1 == step.to.1 { side_step } else { diagonal_step }
      (added, length) = (step.added + stride * @price(to), step.length + stride)
      waiting.push(Step { added, length, to, from: step.to }, is_cheaper)
    }
  }
}
