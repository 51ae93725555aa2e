// Finds a weight, and a spot on the ship for it, that move the balance point onto the line of
// thrust.
import ./body { Body }
import ./fans
import ./figures
import ./flight { Craft }
import ./mesh { Mesh, Triangle, Vec }
import ./survey { Surveyed }

// A point mass. `part` is the position in the ship's list of the part that it's bolted to.
pub data Ballast { mass: F64, at: Vec, part: Size }

// True if the ship holds steady at full power with this weight on it.
pub fn steadies(craft: Craft, weight: Ballast) -> Bool {
  heavier = craft.body.joined(Body.point(weight.mass, weight.at))
  loaded = Craft.of(heavier, craft.nose, craft.thrusters) else return false
  not loaded.spins()
}

data Spot { at: Vec, part: Size }

// A part's points, measured from the balance point, and their heights over the plane that cuts it.
data Slicer { points: List<Vec>, heights: List<F64>, outward: Vec, along: Vec }

// `share` is how far along its side the cut is.
data Cut { at: Vec, side: (u32, u32), share: F64, score: F64 }

// Replaces `best` if the plane cuts this side farther out.
inline fn Slicer.try_side(self, side: (u32, u32), edit best: Cut?) {
  // The mesh is closed, so each side also comes up the other way round.
  (from, to) = side
  if not (@heights[from] <= 0.0 <= @heights[to]) { return }
  rise = @heights[to] - @heights[from]
  share = if rise > 0.0 { -@heights[from] / rise } else { 0.0 }
  at = @points[from].mix(@points[to], share)

  // Along a flat side, prefer a point that's level with the center.
  score = at.dot(@outward) - 1e-6 * at.dot(@along).abs()
  if score > (best?.score else 0.0) { best = Cut { at, side, share, score } }
}

// Returns the face's best cut if that beats `rival`, and otherwise `rival`.
inline fn Slicer.try_face(self, surface: Mesh, fan: [Triangle], rival: Cut?) -> Cut? {
  var best = rival
  for [a, b, c] in fan {
    for side in [(a, b), (b, c), (c, a)] { @try_side(side, edit best) }
  }

  if best == rival or fan.size == 1 { return best }
  if best is some(cut) and fans.covers(surface, fan, cut.place_in(surface)) { return best }

  // The fan may stick out there. A flat face reaches just as far at its border as anywhere.
  best = rival
  for side in fans.border(fan) { @try_side(side, edit best) }
  best
}

fn Cut.place_in(self, surface: Mesh) -> Vec {
  surface.points[@side.0].mix(surface.points[@side.1], @share)
}

// Cuts the ship by the plane through `center` that has both directions in it, and returns the point
// of the cut that's farthest `outward`. That has the most leverage, so it needs the least weight.
fn farthest_spot(parts: [Surveyed], center: Vec, outward: Vec, along: Vec) -> Spot? {
  normal = outward.cross(along)
  var best: Cut? = none, part: Size = 0
  for index, one in parts {
    points = one.surface.points.map(point => survey.place_of(one.part, point) - center)
    heights = points.map(point => point.dot(normal))
    slicer = Slicer { points, heights, outward, along }
    earlier = best
    for face in 0..one.surface.face_count() {
      best = slicer.try_face(one.surface, one.surface.fan(face), best)
    }

    if best != earlier { part = index }
  }

  best.map(cut => Spot { at: center + cut.at, part })
}

// Returns none if the line of thrust is outside the ship, if the weight would outweigh the ship, or
// if the engines twist it about that line. The numbers have as few digits as will work.
pub fn suggest(craft: Craft, parts: [Surveyed]) -> Ballast? {
  claim if result is some(weight) { steadies(craft, weight) }
  claim if result is some(weight) { 0.0 < weight.mass <= craft.body.mass }

  ship = craft.body
  miss = craft.thrust_line_offset()
  outward = try miss.normalize()
  along = try craft.motion(craft.full_power()).force.normalize()
  spot = try farthest_spot(parts, ship.center, outward, along)
  for digits in 4..=16 {
    places = figures.places_for(ship.radius(), digits)
    at = spot.at.map(coordinate => figures.shortened(coordinate, places))
    exact_mass = ship.mass * miss.length() / ((at - ship.center).dot(outward) - miss.length())
    mass = figures.shortened(exact_mass, figures.places_for(exact_mass, digits))
    weight = Ballast { mass, at, part: spot.part }
    if 0.0 < mass <= ship.mass and steadies(craft, weight) { return weight }
  }

  none
}
