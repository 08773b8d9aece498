// Turns a scene into ink.
import ./bitmap { Bitmap }
import ./body { Surface }
import ./hatching { Limits, black, span_per_pixel }
import ./lighting { Lamp }
import ./scene { Scene }
import ./stage { Stage, front_hit }
import ./stripes

type Engraver {
  stage: Stage,
  lamp: Lamp,
  limits: Limits,
  closest: F64,  // the spacing at which a stripe is dropped, in pixels
}

fn Engraver.new(scene: Scene) -> Engraver {
  Engraver {
    stage: Stage(scene),
    lamp: Lamp(scene.light),
    limits: Limits {
      line: scene.label.pixels_to_hold(scene.press.line) * span_per_pixel,
      gap: scene.label.pixels_to_hold(scene.press.gap) * span_per_pixel,
    },
    closest: max(0.56 * scene.spacing(), scene.tightest_spacing()),
  }
}

fn Engraver.is_on_line(self, surface: Surface, tone: F64) -> Bool {
  main = stripes.place(@stage.project(surface.main, surface.normal), @closest)
  cross = stripes.place(@stage.project(surface.cross, surface.normal), @closest)
  thousandths = (tone * F64(black)).round().to_int() else panic("a tone is from 0 to 1")
  hatching.mark(thousandths, main, cross, @limits) is not :paper
}

fn Engraver.is_ink(self, x: Int, y: Int) -> Bool {
  ray = @stage.sight(x, y)
  if front_hit(@stage.bodies, ray) is some(hit) {
    surface = @stage.body_surface(ray, hit)
    return @is_on_line(surface, @lamp.body_tone(@stage, hit, surface))
  }

  tabletop = @stage.scene.tabletop else return false
  surface = @stage.table_surface(ray)
  @is_on_line(surface, @lamp.table_tone(@stage, tabletop, surface))
}

pub fn engrave(scene: Scene) -> Bitmap {
  engraver = Engraver(scene)
  Bitmap.filled_by(engraver.stage.width, engraver.stage.height, (x, y) => engraver.is_ink(x, y))
}
