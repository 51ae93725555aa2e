// Finds a weight, and a spot on the ship for it, that move the balance point onto the line of
// thrust.
import ./body { Body }
import ./figures
import ./flight { Craft }
import ./mesh { Vec }
import ./survey { Surveyed }

// A point mass. `part` is the position in the ship's list of the part that it's bolted to.
pub data Ballast { mass: F64, at: Vec, part: Size }

// True if the ship holds steady at full power with this weight on it.
pub fn steadies(craft: Craft, weight: Ballast) -> Bool {
  heavier = craft.body.joined(Body.point(weight.mass, weight.at))
  loaded = Craft.of(heavier, craft.nose, craft.thrusters) else return false
  not loaded.spins()
}

data Spot { at: Vec, part: Size }

// Cuts the ship by the plane through `center` that has both directions in it, and returns the point
// of the cut that's farthest `outward`. That has the most leverage, so it needs the least weight.
fn farthest_spot(parts: [Surveyed], center: Vec, outward: Vec, along: Vec) -> Spot? {
  normal = outward.cross(along)
  var best: Spot? = none, best_score = 0.0
  for index, one in parts {
    points = one.surface.points.map(point => survey.place_of(one.part, point) - center)
    heights = points.map(point => point.dot(normal))
    for [a, b, c] in one.surface.triangles {
      for (from, to) in [(a, b), (b, c), (c, a)] {
        // The mesh is closed, so each edge also comes up the other way round.
        if not (heights[from] <= 0.0 <= heights[to]) { continue }
        rise = heights[to] - heights[from]
        cut = points[from].mix(points[to], if rise > 0.0 { -heights[from] / rise } else { 0.0 })

        // Along a flat side, prefer a point that's level with the center.
        score = cut.dot(outward) - 1e-6 * cut.dot(along).abs()
        if score > best_score {
          (best, best_score) = (Spot { at: center + cut, part: index }, score)
        }
      }
    }
  }

  best
}

// Returns none if the line of thrust is outside the ship, if the weight would outweigh the ship, or
// if the engines twist it about that line. The numbers have as few digits as will work.
pub fn suggest(craft: Craft, parts: [Surveyed]) -> Ballast? {
  claim if result is some(weight) { steadies(craft, weight) }
  claim if result is some(weight) { 0.0 < weight.mass <= craft.body.mass }

  ship = craft.body
  miss = craft.thrust_line_offset()
  outward = try miss.normalize()
  along = try craft.motion(craft.full_power()).force.normalize()
  spot = try farthest_spot(parts, ship.center, outward, along)
  for digits in 4..=16 {
    places = figures.places_for(ship.radius(), digits)
    at = spot.at.map(coordinate => figures.shortened(coordinate, places))
    exact_mass = ship.mass * miss.length() / ((at - ship.center).dot(outward) - miss.length())
    mass = figures.shortened(exact_mass, figures.places_for(exact_mass, digits))
    weight = Ballast { mass, at, part: spot.part }
    if 0.0 < mass <= ship.mass and steadies(craft, weight) { return weight }
  }

  none
}
