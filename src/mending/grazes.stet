// Finds where another body grazes a narrow part, and what that part has to reach to be whole.
import ../bitmap { Window }
import ../contours { Edge, Spot }
import ../stage { Stage }
import ./bridging { Post }
import ./cutters { Cutters }
import ./guides
import ./mending { Mend }
import ./site { Site }

// `edges` are the body's own. Returns none if no margin comes near its narrow part.
internal fn propose(
  spots: [List<Spot>],
  owner: i32,
  edges: [Edge],
  cutters: Cutters,
  stage: Stage,
) -> Mend? {
  claim if result is some(mend) {
    contours.are_along(mend.ink, edges, stage.scene.sizes().line + 1)
  }

  body = stage.bodies[Int(owner)]
  narrow = edges.filter(edge => body.is_on_narrow_part(Int(spots[edge.y][edge.x].segment)))
  var grazing = Set<i32>()
  for edge in narrow {
    grazing.extend(cutters.near(edge).map(cutter => cutter.owner))
  }

  if grazing.is_empty() { return none }

  // The way may have to follow the outline for as far as those bodies' margins go.
  (cutting, sizes) = (cutters.on(owner), stage.sizes)
  around = narrow + cutting.filter(cutter => grazing.has(cutter.owner))
  window = try Window.around(around.map(edge => (edge.x, edge.y)))?.grown(2 * sizes.mending_reach())

  // A part that sticks out has to join its body's outline. One that's seen within it needn't.
  var posts = narrow_posts(narrow, stage)
  if narrow.any(edge => edge.behind != owner) {
    outline = edges.filter(edge => {
      edge.behind != owner
        and window.has(edge.x, edge.y)
        and not body.is_on_narrow_part(Int(spots[edge.y][edge.x].segment))
    })

    posts.append(outline.map(edge => outline_post(edge, cutters, stage)))
  }

  tip = body.height() / stage.scene.label.pixel_size()
  site = Site(spots, owner, window, cutting, sizes)
  bridging.propose(site, guides.find(spots, edges, cutters, site, stage), posts, tip)
}

// Returns how far up its body's axis an edge is, in pixels.
fn height_of(edge: Edge, stage: Stage) -> F64 {
  point = stage.point_at(edge.x, edge.y, edge.depth)
  stage.bodies[Int(edge.owner)].height_of(point) / stage.scene.label.pixel_size()
}

// This many pixels is past either end of any narrow part.
const beyond = 1e9

// Where the label crops a narrow part, that's one of its ends.
fn narrow_posts(narrow: [Edge], stage: Stage) -> List<Post> {
  middle = narrow.sum(edge => height_of(edge, stage)) / F64(narrow.size)
  inside = Window { left: 1, top: 1, right: stage.width - 1, bottom: stage.height - 1 }
  narrow.map(edge => {
    height = height_of(edge, stage)
    ranked = if inside.has(edge.x, edge.y) { height } else { beyond.copysign(height - middle) }
    Post { pixel: (edge.x, edge.y), height: ranked, is_on_narrow_part: true }
  })
}

// The outline is wholly below the narrow part, or above it in a cup. A scrap of it that's between
// two margins may float too, so the parts that are clear of them count as farther.
fn outline_post(edge: Edge, cutters: Cutters, stage: Stage) -> Post {
  point = stage.point_at(edge.x, edge.y, edge.depth)
  height = if stage.bodies[Int(edge.owner)].is_above_narrow_part(point) { beyond } else { -beyond }
  is_clear = cutters.near(edge).is_empty()
  Post {
    pixel: (edge.x, edge.y),
    height: if is_clear { height } else { height / 2.0 },
    is_on_narrow_part: false,
  }
}
