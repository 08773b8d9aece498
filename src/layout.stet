// What a repair has to know about the scene behind an engraving.
import parallel
import ./bitmap { Bitmap, Pixel, Window, neighbors }
import ./contours { Spot }
import ./mending/mending { Mend }
import ./stage { Stage }

pub data Layout {
  owners: List<List<i32>>,  // the body that's seen at each pixel, or the background
  contours: Bitmap,         // a thread through each contour, a pixel to each side of a body's edge
  panel: Window = Window.empty(),
  // a thread's ends, without which a stalk could be shaved away
  pins: Set<Pixel> = Set(),
}

pub fn Layout.of(spots: [List<Spot>], stage: Stage) -> Layout {
  claim result.has_owners_of(spots) and result.panel == stage.scene.panel_window()

  panel = stage.scene.panel_window()
  var threads = Bitmap.blank(stage.width, spots.size)
  for (x, y) in contours.edge_pixels(spots, stage.bodies) {
    threads.set(x, y, true)
    for (column, row) in neighbors(x, y) {
      if threads.window().has(column, row) { threads.set(column, row, true) }
    }

    // A panel can hide an edge but not all of its contour. The thread then runs along the panel.
    if not panel.has(x, y) { continue }
    for (column, row) in panel.exits(x, y) {
      if max((column - x).abs(), (row - y).abs()) < stage.sizes.widest_contour()
          and spots.get(row)?.get(column)?.owner == spots[y][x].owner {
        threads.set(column, row, true)
      }
    }
  }

  Layout {
    owners: parallel.map(spots, row => row.map(spot => spot.owner)),
    contours: threads,
    panel,
  }
}

// A line that has been mended is kept like a contour.
pub fn Layout.keep(edit self, mends: [Mend]) {
  claim @owners == old @owners and @panel == old @panel

  for mend in mends {
    @contours.set_all(mend.thread, true)
    @pins.extend(mend.ends)
  }
}

pub spec fn Layout.has_owners_of(self, spots: [List<Spot>]) -> Bool {
  @owners.size == spots.size and every y in 0..spots.size {
    @owners[y].size == spots[y].size
      and every x in 0..spots[y].size { @owners[y][x] == spots[y][x].owner }
  }
}

pub spec fn is_same_owner(owners: [List<i32>], x: Int, y: Int, column: Int, row: Int) -> Bool {
  owners.get(y)?.get(x) == owners.get(row)?.get(column)
}

// Returns whether ink at this pixel would touch another owner's, even at a corner.
pub fn Layout.touches_other(self, ink: Bitmap, x: Int, y: Int) -> Bool {
  claim result or every row in y - 1..y + 2, column in x - 1..x + 2 {
    if ink.is_set(column, row) { is_same_owner(@owners, x, y, column, row) }
  }

  for row in y - 1..y + 2 {
    for column in x - 1..x + 2 {
      if ink.has(column, row) and @owners[row][column] != @owners[y][x] { return true }
    }
  }

  false
}
