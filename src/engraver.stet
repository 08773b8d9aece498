// Turns a scene into ink.
import parallel
import ./bitmap { Bitmap, neighbors }
import ./body { Body, Field, Surface }
import ./brush { Brush }
import ./contours { Feature, Spot, background }
import ./hatching { Place, Tone, black }
import ./lathe { Ray, Vector }
import ./layout { Layout }
import ./lighting { Lamp }
import ./mending/mending { Mend }
import ./scene { Scene }
import ./sizes { Sizes }
import ./stage { Hit, Stage, front_hit }
import ./stripes

type Engraver {
  stage: Stage,
  lamp: Lamp,
  closest: F64,  // the spacing at which a stripe is dropped, in pixels
}
  // The claims on hatching and contours are about these sizes, which are the press's own.
  claim @stage.sizes.line == @stage.scene.label.pixels(@stage.scene.press.line)
  claim @stage.sizes.gap == @stage.scene.label.pixels(@stage.scene.press.gap)

  // A stripe is dropped before it's too close to the next to hold a line and a gap.
  claim not (@closest < F64(@stage.sizes.line + 1 + @stage.sizes.gap + 1))

fn Engraver.new(scene: Scene) -> Engraver {
  claim identical(result.stage.scene, scene)

  Engraver {
    stage: Stage(scene),
    lamp: Lamp(scene.light),
    closest: max(0.56 * scene.spacing(), F64(scene.sizes().tightest_spacing())),
  }
}

fn Engraver.place(self, field: Field, normal: Vector) -> Place {
  stripes.place(@stage.project(field, normal), @closest)
}

fn thousandths(tone: F64) -> Tone {
  (tone * F64(black)).round().to_int() else panic("a tone is from 0 to 1")
}

fn Engraver.is_on_line(self, surface: Surface, tone: F64) -> Bool {
  // The surface's main lines are always inked, and any other ink has to be needed.
  spec stripe = @place(surface.main, surface.normal)
  claim if hatching.is_on_single_set(thousandths(tone), stripe, @stage.sizes) {
    result
  } else {
    not result or hatching.needs_second_set(thousandths(tone), stripe, @stage.sizes)
  }

  (main, cross) = (@place(surface.main, surface.normal), @place(surface.cross, surface.normal))
  hatching.mark(thousandths(tone), main, cross, @stage.sizes) is not :paper
}

fn Engraver.is_table_ink(self, ray: Ray) -> Bool {
  tabletop = @stage.scene.tabletop else return false
  surface = @stage.table_surface(ray)
  @is_on_line(surface, @lamp.table_tone(@stage, tabletop, surface))
}

// This takes in a stalk, stem or neck, and as much of its solid as a margin on each side could cut
// through.
fn Engraver.is_slender(self, body: Body, point: Vector) -> Bool {
  reach = F64(contours.touching) + F64(@stage.sizes.drawn_line() + @stage.sizes.drawn_gap())
  body.solid.shape.has_narrow_part()
    and body.distance_from_axis(point) < reach * @stage.scene.label.pixel_size()
}

// Returns whether a vessel's rim would have a line at this pixel, if it stood alone.
fn Engraver.is_on_rim_line(self, hit: Hit, x: Int, y: Int) -> Bool {
  (body, pixel) = (@stage.bodies[hit.body], @stage.scene.label.pixel_size())
  @stage.is_by_rim(hit.body, @stage.sight(x, y).at(hit.depth))
    and neighbors(x, y).any(((column, row)) => {
      beside = body.first_contact(@stage.sight(column, row)) else return true
      body.segment(beside.segment).part != body.segment(hit.segment).part
        or beside.depth - hit.depth >= F64(contours.touching) * pixel
    })
}

fn Engraver.feature(self, hit: Hit, point: Vector, x: Int, y: Int) -> Feature {
  if @is_slender(@stage.bodies[hit.body], point) { return :slender_part }
  if @is_on_rim_line(hit, x, y) { :rim_line } else { :plain }
}

fn Engraver.spot(self, x: Int, y: Int) -> Spot {
  // A pixel belongs to the body in front. No body goes below the table, so that's always behind.
  claim result.owner == (front_hit(@stage.bodies, @stage.sight(x, y))?.body else background)

  // It's inked by that surface's lines, and by no other's.
  spec sight = @stage.sight(x, y)
  claim result.is_ink
    == if front_hit(@stage.bodies, sight) is some(front) {
      own = @stage.body_surface(sight, front)
      @is_on_line(own, @lamp.body_tone(@stage, front, own))
    } else {
      @is_table_ink(sight)
    }

  ray = @stage.sight(x, y)
  hit = front_hit(@stage.bodies, ray) else return Spot {
    owner: background,
    segment: 0,
    depth: 0.0,
    shade: 0,
    is_ink: @is_table_ink(ray),
  }

  surface = @stage.body_surface(ray, hit)
  tone = @lamp.body_tone(@stage, hit, surface)
  Spot {
    owner: i32(hit.body),
    segment: u8(hit.segment),
    depth: F32(hit.depth / @stage.scene.label.pixel_size()),
    shade: u8((255.0 * tone).to_int_clamped(0, 255)),
    is_ink: @is_on_line(surface, tone),
    feature: @feature(hit, surface.point, x, y),
  }
}

// Returns what's seen at every pixel, before any contour is drawn.
fn Engraver.spots(self) -> List<List<Spot>> {
  claim result.size == @stage.height and every y in 0..result.size {
    result[y].size == @stage.width
      and every x in 0..@stage.width { identical(result[y][x], @spot(x, y)) }
  }

  parallel.filled_by(@stage.height, y => List.filled_by(@stage.width, x => @spot(x, y)))
}

// Each inked pixel is on a line of the surface that's seen there, or by that body's own edge.
spec fn Engraver.has_only_own_ink(self, ink: Bitmap, seen: [List<Spot>]) -> Bool {
  ink.rows.size == seen.size and every y in 0..seen.size {
    ink.width == seen[y].size and every x in 0..ink.width {
      not ink.rows[y][x]
        or seen[y][x].is_ink
        or contours.is_by_own_edge(seen, @stage.bodies, @stage.sizes, x, y)
    }
  }
}

fn Engraver.draw(self, take spots: List<List<Spot>>) -> (Bitmap, List<Mend>) {
  proved require spots.size == @stage.height and every row in spots { row.size == @stage.width }
  claim @has_only_own_ink(result.0, old spots)
  claim contours.keeps_bodies_apart(old spots, (x, y) => result.0.is_set(x, y))
  claim result.0.is_blank_in(@stage.scene.panel_window())

  edges = contours.draw(edit spots, @stage.bodies, @stage.sizes)
  mends = mending.mend(edit spots, edges, @stage)

  // The panel comes after the contours, so that it has none, and no line stops short of it.
  panel = @stage.scene.panel_window()
  ink = Bitmap.filled_by(
    @stage.width,
    @stage.height,
    (x, y) => spots[y][x].is_ink and not panel.has(x, y),
  )

  (ink, mends)
}

// Where a line is cut by an edge or the panel, or a stripe is dropped along its length, a sliver
// can be left. The press wouldn't hold it, so it's trimmed off.
fn trimmed(ink: Bitmap, sizes: Sizes) -> Bitmap { Brush.round(sizes.line).paint_within(ink) }

pub fn engrave(scene: Scene) -> Bitmap {
  claim Engraver(scene).has_only_own_ink(result, Engraver(scene).spots())
  claim contours.keeps_bodies_apart(Engraver(scene).spots(), (x, y) => result.is_set(x, y))
  claim result.is_blank_in(scene.panel_window())
  claim every y in 0..result.rows.size, x in 0..result.width {
    if result.rows[y][x] {
      Brush.round(scene.label.pixels(scene.press.line)).can_paint(result, x, y)
    }
  }

  engraver = Engraver(scene)
  trimmed(engraver.draw(engraver.spots()).0, scene.sizes())
}

// A layout takes five more bytes a pixel, so it's only made for a repair.
pub fn engrave_with_layout(scene: Scene) -> (Bitmap, Layout) {
  claim result.0 == engrave(scene)
  claim result.1.has_owners_of(Engraver(scene).spots()) and result.1.panel == scene.panel_window()

  engraver = Engraver(scene)
  spots = engraver.spots()
  var layout = Layout.of(spots, engraver.stage)
  (ink, mends) = engraver.draw(spots)
  layout.keep(mends)
  (trimmed(ink, scene.sizes()), layout)
}
