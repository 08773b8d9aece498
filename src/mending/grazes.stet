// Finds where another body grazes a narrow part, and gathers what it takes to bridge that place.
import ../bitmap { Window }
import ../contours { Edge, Spot }
import ../stage { Stage }
import ./bridging
import ./cutters { Cutters }
import ./guides
import ./mending { Mend }
import ./posts
import ./site { Site }

// `edges` are the body's own. Returns none if no margin comes near its narrow part.
internal fn propose(
  spots: [List<Spot>],
  owner: i32,
  edges: [Edge],
  cutters: Cutters,
  stage: Stage,
) -> Mend? {
  claim if result is some(mend) { contours.are_along(mend.ink, edges, stage.sizes.line + 1) }

  body = stage.bodies[Int(owner)]
  narrow = edges.filter(edge => body.is_on_narrow_part(Int(spots[edge.y][edge.x].segment)))
  var grazing = Set<i32>()
  for edge in narrow {
    grazing.extend(cutters.near(edge).map(cutter => cutter.owner))
  }

  if grazing.is_empty() { return none }

  // The way may have to follow the outline for as far as those bodies' margins go.
  (cutting, sizes) = (cutters.on(owner), stage.sizes)
  around = narrow + cutting.filter(cutter => grazing.has(cutter.owner))
  window = try Window.around(around.map(edge => (edge.x, edge.y)))?.grown(2 * sizes.mending_reach())

  // A part that sticks out has to join its body's outline. One that's seen within it needn't.
  var course = posts.on_narrow_part(narrow, stage)
  if narrow.any(edge => edge.behind != owner) {
    rest = edges.filter(edge => {
      edge.behind != owner
        and window.has(edge.x, edge.y)
        and not body.is_on_narrow_part(Int(spots[edge.y][edge.x].segment))
    })

    course.append(rest.map(edge => posts.on_outline(edge, cutters, stage)))
  }

  site = Site(spots, owner, window, cutting, sizes)
  bridging.propose(site, guides.find(spots, edges, cutters, site, stage), course)
}
