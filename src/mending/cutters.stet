// A cutter is an edge that clears a margin on another body. This finds those that are near a line.
import ../bitmap { Window }
import ../contours { Edge, background }
import ../sizes { Sizes }

internal type Cutters {
  sizes: Sizes,
  // These are by the body that's cut, and by squares whose side is the cutting reach.
  tiles: Map<(i32, Int, Int), List<Edge>>,
}

internal fn Cutters.new(edges: [Edge], sizes: Sizes) -> Cutters {
  reach = sizes.cutting_reach()
  tiles = edges
    .filter(edge => edge.behind != edge.owner and edge.behind != background)
    .group_by(edge => (edge.behind, edge.x / reach, edge.y / reach))
  Cutters { sizes, tiles }
}

// Returns those that are near enough to cut the line at this edge.
internal fn Cutters.near(self, edge: Edge) -> List<Edge> {
  reach = @sizes.cutting_reach()
  var found = List<Edge>()
  for (column, row) in Window.of_pixel(edge.x / reach, edge.y / reach).grown(1).pixels() {
    tile = @tiles.get((edge.owner, column, row)) else continue
    found.append(tile.filter(cutter => cutter.is_near(edge.x, edge.y, reach)))
  }

  found
}

// Returns all that cut a body.
internal fn Cutters.on(self, owner: i32) -> List<Edge> {
  @tiles.filter_map((key, tile) => if key.0 == owner { copy tile } else { none }).join([])
}
