// Finds a weight, and a spot on the ship for it, that move the balance point onto the line of
// thrust.
import parallel
import vectors { vec3 }
import ./body { Body }
import ./design { Part }
import ./fans
import ./figures
import ./flight { Craft }
import ./mesh { Bounds, Mesh, Vec }
import ./point_store { row_size }
import ./surfaces { Address, Surface, bundle_size }
import ./survey { Surveyed }

// A point mass. `part` is the position in the ship's list of the part that it's bolted to.
pub data Ballast { mass: F64, at: Vec, part: Size }

// The ship with this weight on it, or none if its figures are then out of range.
pub fn load(craft: Craft, weight: Ballast) -> Craft? {
  Craft.of(craft.body.joined(Body.point(weight.mass, weight.at)), craft.nose, craft.thrusters)
}

// True if the ship holds steady at full power with this weight on it.
pub fn steadies(craft: Craft, weight: Ballast) -> Bool {
  loaded = load(craft, weight) else return false
  not loaded.spins()
}

data Spot { at: Vec, part: Size }

// A plane through the balance point, and two directions in it.
data Slicer { center: Vec, normal: Vec, outward: Vec, along: Vec }

// Where a point of the part's mesh is, from the balance point.
inline fn Slicer.offset_of(self, part: Part, point: Vec) -> Vec {
  survey.place_of(part, point) - @center
}

// `at` is from the balance point, and `in_mesh` is the same spot before its part was placed.
data Cut { at: Vec, in_mesh: Vec, score: F64 }

// Replaces `best` if the plane cuts this side farther out.
inline fn Slicer.try_side(self, part: Part, from: Vec, to: Vec, edit best: Cut?) {
  (start, end) = (@offset_of(part, from), @offset_of(part, to))
  (below, above) = (start.dot(@normal), end.dot(@normal))

  // The mesh is closed, so each side also comes up the other way round.
  if not (below <= 0.0 <= above) { return }
  rise = above - below
  share = if rise > 0.0 { -below / rise } else { 0.0 }
  at = start.mix(end, share)

  // Along a flat side, prefer a point that's level with the center.
  score = at.dot(@outward) - 1e-6 * at.dot(@along).abs()
  if score > (best?.score else 0.0) { best = Cut { at, in_mesh: from.mix(to, share), score } }
}

inline fn Slicer.try_triangle(self, part: Part, corners: [Vec; 3], edit best: Cut?) {
  [a, b, c] = corners
  for (from, to) in [(a, b), (b, c), (c, a)] { @try_side(part, from, to, edit best) }
}

// Returns the face's best cut if that beats `rival`, and otherwise `rival`.
fn Slicer.try_face(self, part: Part, face: Mesh, rival: Cut?) -> Cut? {
  var best = rival
  fan = face.triangles
  for triangle in fan { @try_triangle(part, face.corners(triangle), edit best) }
  if best == rival or fan.size == 1 { return best }
  if best is some(cut) and fans.covers(face, fan, cut.in_mesh) { return best }

  // The fan may stick out there. A flat face reaches just as far at its border as anywhere.
  best = rival
  for (from, to) in fans.border(fan) {
    @try_side(part, face.points[from], face.points[to], edit best)
  }

  best
}

// Returns a score that no cut within these bounds can beat, or none if the plane misses them.
// Rounding keeps numbers in order, so no point's height is beyond those of the box's corners.
fn Slicer.ceiling_for(self, part: Part, bounds: Bounds) -> F64? {
  (low, high) = (@offset_of(part, bounds.low), @offset_of(part, bounds.high))
  slack = 1e-12 * (low.abs() + high.abs()).max_abs_component()
  if not (slack < 1e290) { return F64.infinity() }
  if farthest_along(@normal, low, high) < 0.0 or farthest_along(-@normal, low, high) < 0.0 {
    return none
  }

  farthest_along(@outward, low, high) + slack
}

inline fn farthest_along(direction: Vec, low: Vec, high: Vec) -> F64 {
  x = if direction.x > 0.0 { high.x } else { low.x }
  y = if direction.y > 0.0 { high.y } else { low.y }
  z = if direction.z > 0.0 { high.z } else { low.z }
  vec3(x, y, z).dot(direction)
}

// Sets bit 0 of each point's entry if it's at or below the plane, and bit 1 if it's at or above.
simd fn Slicer.mark_sides(self, part: Part, surface: Surface, rail: u32, edit sides: [u32]) {
  surface.points.each_row(rail, sides.size, (at, x, y, z) => {
    edit row = sides[at..at + row_size]
    for k in 0..row_size {
      height = @offset_of(part, vec3(x[k], y[k], z[k])).dot(@normal)
      row[k] |= u32(height <= 0.0) | (u32(height >= 0.0) << 1)
    }
  })
}

// A triangle that the plane cuts. It only has that score if its face covers the cut.
data Lead { part: Size, address: Address, score: F64 }

// One of a part's bundles of strips, and the most that it could score.
data Prospect { part: Size, bundle: Size, ceiling: F64 }

// Returns the bundle's triangles that score at least `floor`, in order.
simd fn Slicer.leads_in(self, parts: [Surveyed], prospect: Prospect, floor: F64) -> List<Lead> {
  Surveyed { part, surface, .. } = parts[prospect.part]
  first = prospect.bundle * bundle_size
  var leads = List<Lead>(), sides = List<u32>()
  for offset, strip in surface.strips[first..].first_items(bundle_size) {
    sides.clear()
    sides.grow_to(Int(strip.triangle_count).ceil_div(2) + 1, if strip.is_long() { 0 } else { 3 })
    if strip.is_long() {
      rails = strip.rails()
      for rail in [rails.up, rails.down] { @mark_sides(part, surface, rail, edit sides) }
    }

    for quad in 0..sides.size - 1 {
      if (sides[quad] | sides[quad + 1]) != 3 { continue }
      for index in 2 * quad..min(2 * quad + 2, strip.triangle_count) {
        var best: Cut? = none
        @try_triangle(part, surface.corners(strip.triangle(index)), edit best)
        if best is some(Cut { score, .. }) and score >= floor {
          leads.push(Lead {
            part: prospect.part,
            address: Address { strip: first + offset, index },
            score,
          })
        }
      }
    }
  }

  leads
}

// Returns the first of the best cuts on these triangles' faces, and its part.
fn Slicer.follow(self, parts: [Surveyed], leads: [Lead]) -> (Cut?, Size) {
  var best: Cut? = none, winner: Size = 0, untried = (0, Address { strip: 0, index: 0 })
  for lead in leads {
    if lead.score <= (best?.score else 0.0) or (lead.part, lead.address) < untried { continue }
    (face, end) = parts[lead.part].surface.face_at(lead.address)
    untried = (lead.part, end)
    cut = @try_face(parts[lead.part].part, face, best)
    if cut != best { (best, winner) = (cut, lead.part) }
  }

  (best, winner)
}

// Cuts the ship by the plane through `center` that has both directions in it, and returns the point
// of the cut that's farthest `outward`. That has the most leverage, so it needs the least weight.
fn farthest_spot(parts: [Surveyed], center: Vec, outward: Vec, along: Vec) -> Spot? {
  slicer = Slicer { center, normal: outward.cross(along), outward, along }
  var prospects = List<Prospect>()
  for part, one in parts {
    for bundle, bounds in one.surface.bundles {
      ceiling = slicer.ceiling_for(one.part, bounds) else continue
      prospects.push(Prospect { part, bundle, ceiling })
    }
  }

  // The likeliest bundle sets a score that rules out most of the others.
  likeliest = try prospects.max_by(prospect => prospect.ceiling)
  floor = slicer.follow(parts, slicer.leads_in(parts, likeliest, 0.0)).0?.score else 0.0
  rivals = prospects.filter(prospect => prospect.ceiling >= floor)
  leads = parallel.map(rivals, prospect => slicer.leads_in(parts, prospect, floor)).flatten()
  (best, part) = slicer.follow(parts, leads)
  best.map(cut => Spot { at: center + cut.at, part })
}

// Returns none if the line of thrust is outside the ship, if the weight would outweigh the ship, or
// if the engines twist it about that line. The numbers have as few digits as will work, and more if
// that makes them work for the `others` too, which are the same ship with more or less fuel.
pub fn suggest(craft: Craft, parts: [Surveyed], others: [Craft] = []) -> Ballast? {
  claim if result is some(weight) { steadies(craft, weight) }
  claim if result is some(weight) { 0.0 < weight.mass <= craft.body.mass }

  ship = craft.body
  miss = craft.thrust_line_offset()
  outward = try miss.normalize()
  along = try craft.motion(craft.full_power()).force.normalize()
  spot = try farthest_spot(parts, ship.center, outward, along)
  var shortest: Ballast? = none
  for digits in 4..=16 {
    places = figures.places_for(ship.radius(), digits)
    at = spot.at.map(coordinate => figures.shortened(coordinate, places))
    exact_mass = ship.mass * miss.length() / ((at - ship.center).dot(outward) - miss.length())
    mass = figures.shortened(exact_mass, figures.places_for(exact_mass, digits))
    weight = Ballast { mass, at, part: spot.part }
    if not (0.0 < mass <= ship.mass and steadies(craft, weight)) { continue }
    if others.all(other => steadies(other, weight)) { return weight }
    if shortest is none { shortest = weight }
  }

  shortest
}
