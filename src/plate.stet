// An engraving that's being repaired. It refuses any retouch that breaks a rule, so the code that
// proposes one doesn't have to be right.
import ./bitmap { Bitmap, Pixel, Window }
import ./brush { Brush }
import ./clogs
import ./rules { Rules }
import ./shaving
import ./specks

pub type Plate {
  pub readonly ink: Bitmap,
  pub readonly clogs: Bitmap,
  pub readonly contours: Bitmap,
  pub readonly rules: read Rules,
}

pub fn Plate.new(take ink: Bitmap, rules: Rules) -> Plate {
  Plate { clogs: clogs.find(ink, rules.sizes.gap), ink, contours: rules.contours_to_keep(), rules }
}

pub type Refusal =
  | forbidden
  | too_thin
  | cuts_contour
  | no_help  // it had to clear some of a clog
  | would_clog(List<Pixel>)
  | would_loosen(List<Pixel>)  // these would be specks

// Turns each of these pixels from ink to paper or the other way. If that's refused, nothing
// changes.
pub fn Plate.retouch(edit self, flips: Set<Pixel>, must_help: Bool = false) -> Refusal? {
  area = try Window.around(flips.keys())

  removed = flips.keys().filter(((x, y)) => @ink.has(x, y))
  moves_contour = removed.any(((x, y)) => @contours.has(x, y))
  if moves_contour and not @can_shave(removed, area.grown(1)) { return :cuts_contour }

  // A pin on a speck holds nothing, since that has no contour to keep.
  if removed.any(((x, y)) => @contours.has(x, y) and @rules.layout.pins.has((x, y))) {
    return :cuts_contour
  }

  // A pixel can decide whether paper clogs up to two gaps away.
  reach = 2 * @rules.sizes.gap
  affected = area.grown(reach).within(@ink.window())
  @flip(flips)
  clogged = @clogs_in(affected, reach)
  were_clogged = @clogs.crop(affected).pixels_from(affected)
  refusal: Refusal? = if must_help and clogged == were_clogged {
    :no_help
  } else {
    @refusal(flips, area, clogged)
  }

  if refusal is not none {
    @flip(flips)
    return refusal
  }

  @clogs.set_all(were_clogged, false)
  @clogs.set_all(clogged, true)
  if moves_contour { shaving.reroute(edit @contours, @ink, removed) }
  none
}

// Each body's ink is judged alone, since parting it from another's breaks no contour.
fn Plate.can_shave(self, pixels: [Pixel], window: Window) -> Bool {
  owners = @rules.layout.owners
  pixels.group_by(((x, y)) => owners[y][x]).all((owner, own) => {
    ink = Bitmap.filled_over(window, (x, y) => @ink.has(x, y) and owners[y][x] == owner)
    shaving.can_shave(ink, window.all_to_crop(own))
  })
}

fn Plate.flip(edit self, flips: Set<Pixel>) {
  for (x, y) in flips { @ink.set(x, y, not @ink.has(x, y)) }
}

fn Plate.clogs_in(self, area: Window, reach: Int) -> List<Pixel> {
  window = area.grown(reach).within(@ink.window())
  clogs.find(@ink.crop(window), @rules.sizes.gap)
    .pixels_from(window)
    .filter(((x, y)) => area.has(x, y))
}

// Judges flips that have just been made within `area`.
fn Plate.refusal(self, flips: Set<Pixel>, area: Window, clogged: [Pixel]) -> Refusal? {
  for (x, y) in flips {
    if not @rules.may_have_changed(@ink, x, y) { return :forbidden }
  }

  fresh = clogged.filter(((x, y)) => not @clogs.has(x, y))
  if not fresh.is_empty() { return :would_clog(fresh) }
  if @has_thin_mark_by(area) { return :too_thin }

  loose = @specks_by(area)
  if loose.is_empty() { none } else { :would_loosen(loose) }
}

fn Plate.has_thin_mark_by(self, area: Window) -> Bool {
  line = @rules.sizes.line
  (affected, window) = (area.grown(line), area.grown(2 * line).within(@ink.window()))
  ink = @ink.crop(window)
  thin = ink.difference(Brush.round(line).paint_within(ink))
  thin.pixels_from(window).any(((x, y)) => affected.has(x, y))
}

// A piece that reaches from beside the area to the window's edge is too large to be a speck.
fn Plate.specks_by(self, area: Window) -> List<Pixel> {
  (beside, window) = (area.grown(1), area.grown(@rules.sizes.dot).within(@ink.window()))
  specks.find(@ink.crop(window), @rules.sizes.dot)
    .map(speck => window.all_from_crop(speck.pixels()))
    .filter(pixels => pixels.any(((x, y)) => beside.has(x, y)))
    .join([])
}
