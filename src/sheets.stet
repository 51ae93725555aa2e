// Finds the pieces of a closed mesh that are only sheets, with faces on both sides. A sheet's two
// sides may be split into triangles differently, and the sums would then measure what lies between.
//
// Thickness can't tell a sheet from foil, but corners can. Where a sheet's faces meet at a point,
// those of its back cancel those of its front. Any solid has a point where they don't.
import vectors { vec3 }
import extra/space
import ./edges
import ./mesh { Builder, Mesh, Vec }
import ./pairing { Side }
import ./pieces
import ./surfaces { Place, Surface, bundle_size }

// Corners cancel if they leave less than this angle, in radians. It allows for a file's rounding.
const negligible_angle = 0.01

// The normal of a face's corner, with the corner's angle as its length.
fn corner_vector(before: Vec, at: Vec, after: Vec) -> Vec? {
  (ahead, behind) = (try (after - at).normalize(), try (before - at).normalize())
  (try ahead.cross(behind).normalize()) * space.angle_between(ahead, behind)
}

// Adds up the corners at each wanted point. The other points get zero.
inline fn corner_sums(surface: Mesh, is_wanted: fn(u32) -> Bool) -> List<Vec> {
  points = surface.points
  var sums = List.filled(points.size, vec3(0.0, 0.0, 0.0))
  var sides = List<Side>(), outline = List<Side>(), kept = List<Side>()
  for face in 0..surface.face_count() {
    fan = surface.fan(face)
    if not fan.any(triangle => triangle.any(is_wanted)) { continue }
    sides.clear()
    edges.add_face(fan, edit sides, edit outline, edit kept)
    for index, (before, at) in sides {
      if not is_wanted(at) { continue }
      after = sides[(index + 1) % sides.size].1
      sums[at] += corner_vector(points[before], points[at], points[after]) else continue
    }
  }

  sums
}

// Returns the rest of the mesh, or none if it has no sheets.
pub fn remove_from(surface: Mesh) -> Mesh? {
  labels = pieces.label_points(surface)
  var firsts = List<Size>()
  for point, piece in labels {
    if piece == firsts.size { firsts.push(point) }
  }

  // One point is enough to rule out nearly any solid, and angles are slow to work out.
  first_sums = corner_sums(surface, point => firsts[labels[point]] == point)
  var is_sheet = firsts.map(point => first_sums[point].length() < negligible_angle)
  if not is_sheet.has(true) { return none }
  for point, sum in corner_sums(surface, point => is_sheet[labels[point]]) {
    if sum.length() >= negligible_angle { is_sheet[labels[point]] = false }
  }

  if not is_sheet.has(true) { return none }
  var rest = Builder()
  for face in 0..surface.face_count() {
    if is_sheet[labels[surface.fan(face)[0][0]]] { continue }
    rest.copy_face(surface, face) catch _ { panic("the whole mesh was built") }
  }

  rest.finish()
}

inline fn each_in_bundle(surface: Surface, bundle: Size, visit: fn(Place, [Vec; 3])) {
  first = bundle * bundle_size
  for offset, strip in surface.strips[first..].first_items(bundle_size) {
    for index in 0..Int(strip.triangle_count) {
      visit(Place { strip: first + offset, index }, surface.corners(strip.triangle(index)))
    }
  }
}

// Tries one point, without joining the others. If it's true, that point's piece is no sheet.
pub fn has_solid_tip(surface: Surface) -> Bool {
  // Few bundles reach as far as the lowest x, so few have to be searched for its faces.
  lowest = surface.bundles.find_min_by(bounds => bounds.low.x) else return false
  var tip = surface.bundles[lowest].high
  each_in_bundle(surface, lowest, (_, corners) => {
    for corner in corners {
      if corner.x <= tip.x { tip = corner }
    }
  })

  var sum = vec3(0.0, 0.0, 0.0), untried = Place { strip: 0, index: 0 }
  for bundle, bounds in surface.bundles {
    if tip.max(bounds.low).min(bounds.high) != tip { continue }
    each_in_bundle(surface, bundle, (place, corners) => {
      if place < untried or not corners.has(tip) { return }
      (face, end) = surface.face_at(place)
      untried = end
      for corner in corner_sums(face, point => face.points[point] == tip) { sum += corner }
    })
  }

  sum.length() >= negligible_angle
}
