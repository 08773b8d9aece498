// Retouches an engraving, so that it's ready for the plate.
import ./audit
import ./bitmap { Bitmap, Pixel, Window, neighbors }
import ./faults { Faults }
import ./filling
import ./layout { Layout }
import ./opening { Spare }
import ./pieces { Piece }
import ./plate { Plate }
import ./rules { Rules }
import ./sizes { Sizes }
import ./specks

type Way = fill | open(Spare)

pub fn repaired(drawn: Bitmap, found: Faults, take layout: Layout, sizes: Sizes) -> Bitmap {
  claim result.width == drawn.width and result.rows.size == drawn.rows.size
  claim audit.has_no_thin_mark(result, sizes.line)
  claim audit.joins_no_bodies(drawn, result, (old layout).owners)
  claim audit.changes_only_faults(drawn, result, found.clogs, found.speck_pixels(), sizes)
  claim if drawn.is_blank_in((old layout).panel) { result.is_blank_in((old layout).panel) }

  rules = Rules(found, layout, sizes)
  ink = retouched(drawn, found, rules)
  if not audit.passes(drawn, ink, rules) { panic("the plate allowed a retouch that breaks a rule") }
  ink
}

fn retouched(drawn: Bitmap, found: Faults, rules: Rules) -> Bitmap {
  var plate = without_specks(drawn, found.specks, rules)
  open_long_clogs(edit plate, found.clogs)

  // One retouch can make way for another.
  loop {
    clogged = plate.clogs.count()
    for clog in pieces.split(plate.clogs) { repair_any_way(edit plate, clog.pixels()) }
    if plate.clogs.count() == clogged { break }
  }

  part_bodies(edit plate)
  plate.ink
}

// Bodies that pass through each other can be drawn with their ink touching at a corner.
fn part_bodies(edit plate: Plate) {
  contacts =
    Bitmap.filled_by(plate.ink.width, plate.ink.height(), (x, y) => is_contact(plate, x, y))
  for (x, y) in contacts.pixels() {
    if is_contact(plate, x, y) { _ = plate.retouch(Set.of(opening.nick(plate, x, y))) }
  }
}

fn is_contact(plate: Plate, x: Int, y: Int) -> Bool {
  plate.ink.has(x, y) and plate.rules.layout.touches_other(plate.ink, x, y)
}

// A speck in a tight spot would leave a new clog in its place, so it only goes if that can be
// opened.
fn without_specks(drawn: Bitmap, found: [Piece], rules: Rules) -> Plate {
  var free = copy found, tight = List<Piece>()
  loop {
    var plate = Plate(drawn.difference(specks.draw(free, drawn)), rules)
    clogging = free.filter(speck => has_clog(plate, speck))
    if clogging.is_empty() {
      for speck in tight {
        _ = try_repair(edit plate, [], :open(:only_contours), speck.pixels())
      }

      return plate
    }

    tight.append(clogging)
    free.retain(speck => not has_clog(plate, speck))
  }
}

fn has_clog(plate: Plate, speck: Piece) -> Bool {
  not still_clogged(plate, speck.pixels()).is_empty()
}

// These start with the gentlest.
const openings: List<Way> = Spare.all.map(spare => Way.open(spare))

// Filled, a long clog would turn two lines into a black band.
fn open_long_clogs(edit plate: Plate, clogs: Bitmap) {
  long = pieces.split(clogs)
    .map(clog => clog.pixels())
    .filter(clog => length_of(clog, clogs) > 10 * plate.rules.sizes.gap)
  for clog in long { repair_in_parts(edit plate, clog, openings[0]) }
  for way in openings[1..] {
    for clog in long { repair_in_parts(edit plate, still_clogged(plate, clog), way) }
  }
}

// This is half of a clog's perimeter, which is never too little, however it curves.
fn length_of(clog: [Pixel], clogs: Bitmap) -> Int {
  clog.sum(((x, y)) => neighbors(x, y).count(((column, row)) => not clogs.has(column, row))) / 2
}

fn still_clogged(plate: Plate, pixels: [Pixel]) -> List<Pixel> {
  pixels.filter(((x, y)) => plate.clogs.has(x, y))
}

fn propose(plate: Plate, clog: [Pixel], way: Way) -> List<Pixel> {
  match way {
    :fill => filling.propose(plate, clog)
    :open(spare) => opening.propose(plate, clog, spare)
  }
}

// Starts with whichever of filling and gentle opening changes less.
fn repair_any_way(edit plate: Plate, pixels: [Pixel]) {
  clog = still_clogged(plate, pixels)
  var ways = [Way.fill] + openings
  if propose(plate, clog, ways[1]).size < propose(plate, clog, ways[0]).size { ways.swap(0, 1) }
  for way in ways { _ = try_repair(edit plate, still_clogged(plate, clog), way) }
  for way in ways { repair_in_parts(edit plate, still_clogged(plate, clog), way) }
  widen_mouths(edit plate, still_clogged(plate, clog))
}

// A pinch that can't be opened may still be made too short to clog.
fn widen_mouths(edit plate: Plate, clog: [Pixel]) {
  var paper = Set.of(clog)
  for _ in 0..plate.rules.sizes.gap {
    for (x, y) in paper.keys() {
      paper.extend(neighbors(x, y).filter(((column, row)) => not plate.ink.has(column, row)))
    }
  }

  _ = plate.retouch(Set.of(opening.propose(plate, paper.keys(), :only_far_sides)), must_help: true)
}

// Halves a clog that's refused, so that one bad spot doesn't hold up the rest. A very long one is
// halved anyway, since the work grows with the area around it.
fn repair_in_parts(edit plate: Plate, clog: [Pixel], way: Way) {
  bounds = Window.around(clog) else return
  (extent, sizes) = (max(bounds.width(), bounds.height()), plate.rules.sizes)
  if extent <= 16 * sizes.repair_reach() and try_repair(edit plate, clog, way) { return }
  if extent <= sizes.gap { return }

  sorted = clog.sorted_by(((x, y)) => if extent == bounds.width() { x } else { y })
  repair_in_parts(edit plate, sorted[..sorted.size / 2], way)
  repair_in_parts(edit plate, sorted[sorted.size / 2..], way)
}

const most_tries = 6

// Returns false if it's refused. A clog or a speck that one try would make is taken into the next.
fn try_repair(edit plate: Plate, clog: [Pixel], way: Way, speck: [Pixel] = []) -> Bool {
  var targets = copy clog, loose = speck.filter(((x, y)) => plate.ink.has(x, y))
  for _ in 0..most_tries {
    var flips = Set.of(propose(plate, targets, way))
    flips.extend(loose)
    refusal = plate.retouch(flips) else return true
    match refusal {
      :would_clog(pinched) => targets.extend(pinched)
      :would_loosen(crumbs) => loose.extend(crumbs)
      :forbidden | :too_thin | :cuts_contour | :no_help => break
    }
  }

  false
}
