// Engraves a scene, looks for faults, and repairs them if the scene asks for that.
import ./audit
import ./bitmap { Bitmap }
import ./clogs
import ./engraver
import ./faults { Faults, Tally }
import ./picture { Picture }
import ./repair
import ./scene { Scene }
import ./specks

pub table Verdict | message: Str {
  not_tried       | "Nothing was repaired."
  not_needed      | "Nothing needed repair."
  all_repaired    | "All were repaired."
  some_left       | "Some are left. See the proof."
}

pub data Artwork {
  ink: Bitmap,
  changed: Bitmap,  // the pixels that a repair has inked or cleared
  found: Tally,     // before any repair
  left: Faults,
  verdict: Verdict?,  // if a repair was asked for
}

pub fn prepare(scene: Scene) -> Artwork {
  spec engraved = engraver.engrave(scene)
  spec press = scene.sizes()
  spec before = faults.find(engraved, press)
  claim result.found == before.tally() and result.left == faults.find(result.ink, press)
  claim if not scene.press.repair or press.gap <= 1 { result.ink == engraved }

  // The harm would be to send a label to the plate on a false assurance.
  claim if result.verdict is some(:all_repaired | :not_needed) {
    (every mark: Bitmap { not specks.is_loose(mark, result.ink, press.dot) })
      and every x: Int, y: Int { not clogs.find(result.ink, press.gap).is_set(x, y) }
  }

  claim result.ink.is_blank_in(scene.panel_window())
  claim audit.has_no_thin_mark(result.ink, press.line)
  claim if engraver.engrave_with_layout(scene) returns (_, seen) {
    audit.joins_no_bodies(engraved, result.ink, seen.owners)
  }

  claim every x: Int, y: Int {
    result.changed.is_set(x, y) == (result.ink.is_set(x, y) != engraved.is_set(x, y))
  }

  claim audit.changes_only_faults(engraved, result.ink, before.clogs, before.speck_pixels(), press)

  sizes = scene.sizes()
  if not (scene.press.repair and scene.label.can_find_clogs(scene.press.gap)) {
    ink = engraver.engrave(scene)
    left = faults.find(ink, sizes)
    verdict: Verdict? = if scene.press.repair { :not_tried } else { none }
    return Artwork { ink, changed: Bitmap.blank(0, 0), found: left.tally(), left, verdict }
  }

  (drawn, layout) = engraver.engrave_with_layout(scene)
  found = faults.find(drawn, sizes)
  ink = repair.repaired(drawn, found, layout, sizes)
  prove found.speck_pixels() returns _
  left = faults.find(ink, sizes)
  verdict = judge(found, left)
  Artwork { changed: ink.difference(drawn), ink, found: found.tally(), left, verdict }
}

fn judge(found: Faults, left: Faults) -> Verdict {
  if not left.is_clean() { return :some_left }
  if found.is_clean() { :not_needed } else { :all_repaired }
}

pub fn Artwork.proof(self, gap: Size) -> Picture {
  // The claims in main rest on this.
  claim result == Picture.proof(@ink, @left.clogs, @left.speck_pixels(), @changed, gap)

  Picture.proof(@ink, @left.clogs, @left.speck_pixels(), @changed, gap)
}
