// Engraves a scene, looks for faults, and repairs them if the scene asks for that.
import ./bitmap { Bitmap }
import ./engraver
import ./faults { Faults, Tally }
import ./picture { Picture }
import ./repair
import ./scene { Scene }
import ./specks

pub table Verdict | message: Str {
  not_tried       | "Nothing was repaired."
  not_needed      | "Nothing needed repair."
  all_repaired    | "All were repaired."
  some_left       | "Some are left. See the proof."
}

pub data Artwork {
  ink: Bitmap,
  changed: Bitmap,  // the pixels that a repair has inked or cleared
  found: Tally,     // before any repair
  left: Faults,
  verdict: Verdict?,  // if a repair was asked for
}

pub fn prepare(scene: Scene) -> Artwork {
  sizes = scene.sizes()
  if not (scene.press.repair and scene.label.can_find_clogs(scene.press.gap)) {
    ink = engraver.engrave(scene)
    left = faults.find(ink, sizes)
    verdict: Verdict? = if scene.press.repair { :not_tried } else { none }
    return Artwork { ink, changed: Bitmap.blank(0, 0), found: left.tally(), left, verdict }
  }

  (drawn, layout) = engraver.engrave_with_layout(scene)
  found = faults.find(drawn, sizes)
  ink = repair.repaired(drawn, found, layout, sizes)
  left = faults.find(ink, sizes)
  verdict = judge(found.tally(), left.tally())
  Artwork { changed: ink.difference(drawn), ink, found: found.tally(), left, verdict }
}

fn judge(found: Tally, left: Tally) -> Verdict {
  if not left.is_clean() { return :some_left }
  if found.is_clean() { :not_needed } else { :all_repaired }
}

pub fn Artwork.proof(self, gap: Size) -> Picture {
  Picture.proof(@ink, @left.clogs, specks.draw(@left.specks, @ink), @changed, gap)
}
