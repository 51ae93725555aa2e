// The plain version of the search for a spot, which tries every face of every part.
import ./design { Part }
import ./fans
import ./mesh { Mesh, Triangle, Vec }
import ./survey

// A part's points, measured from the balance point, and their heights over the plane that cuts it.
data Slicer { points: List<Vec>, heights: List<F64>, outward: Vec, along: Vec }

// `share` is how far along its side the cut is.
data Cut { at: Vec, side: (u32, u32), share: F64, score: F64 }

// Replaces `best` if the plane cuts this side farther out.
fn Slicer.try_side(self, side: (u32, u32), edit best: Cut?) {
  // The mesh is closed, so each side also comes up the other way round.
  (from, to) = side
  if not (@heights[from] <= 0.0 <= @heights[to]) { return }
  rise = @heights[to] - @heights[from]
  share = if rise > 0.0 { -@heights[from] / rise } else { 0.0 }
  at = @points[from].mix(@points[to], share)

  // Along a flat side, prefer a point that's level with the center.
  score = at.dot(@outward) - 1e-6 * at.dot(@along).abs()
  if score > (best?.score else 0.0) { best = Cut { at, side, share, score } }
}

// Returns the face's best cut if that beats `rival`, and otherwise `rival`.
fn Slicer.try_face(self, surface: Mesh, fan: [Triangle], rival: Cut?) -> Cut? {
  var best = rival
  for [a, b, c] in fan {
    for side in [(a, b), (b, c), (c, a)] { @try_side(side, edit best) }
  }

  if best == rival or fan.size == 1 { return best }
  if best is some(cut) and fans.covers(surface, fan, cut.place_in(surface)) { return best }

  // The fan may stick out there. A flat face reaches just as far at its border as anywhere.
  best = rival
  for side in fans.border(fan) { @try_side(side, edit best) }
  best
}

fn Cut.place_in(self, surface: Mesh) -> Vec {
  surface.points[@side.0].mix(surface.points[@side.1], @share)
}

// Cuts the ship by the plane through `center` that has both directions in it, and returns the point
// of the cut that's farthest `outward`. That has the most leverage, so it needs the least weight.
pub fn farthest_spot(parts: [(Part, Mesh)], center: Vec, outward: Vec, along: Vec) -> (Vec, Size)? {
  normal = outward.cross(along)
  var best: Cut? = none, part: Size = 0
  for index, (placed, surface) in parts {
    points = surface.points.map(point => survey.place_of(placed, point) - center)
    heights = points.map(point => point.dot(normal))
    slicer = Slicer { points, heights, outward, along }
    earlier = best
    for face in 0..surface.face_count() { best = slicer.try_face(surface, surface.fan(face), best) }

    if best != earlier { part = index }
  }

  best.map(cut => (center + cut.at, part))
}
