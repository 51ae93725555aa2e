// Finds the pieces of a closed mesh that are only sheets, with faces on both sides. A sheet's two
// sides may be split into triangles differently, and the sums would then measure what lies between.
//
// Thickness can't tell a sheet from foil, but corners can. Where a sheet's faces meet at a point,
// those of its back cancel those of its front. Any solid has a point where they don't.
import vectors { vec3 }
import extra/space
import ./joints { Split }
import ./mesh { Vec }
import ./surfaces { Address, Surface, bundle_size }

// Corners cancel if they leave less than this angle, in radians. It allows for a file's rounding.
const negligible_angle = 0.01

// The normal of a face's corner, with the corner's angle as its length.
fn corner_vector(before: Vec, at: Vec, after: Vec) -> Vec? {
  (ahead, behind) = (try (after - at).normalize(), try (before - at).normalize())
  (try ahead.cross(behind).normalize()) * space.angle_between(ahead, behind)
}

// Adds up a face's corners that are in one place. `path` is from `Surface.trace`.
pub fn corners_at(path: [Vec], place: Vec) -> Vec {
  var sum = vec3(0.0, 0.0, 0.0)
  for index in 1..path.size {
    if path[index] != place { continue }
    after = path[index % (path.size - 1) + 1]
    sum += corner_vector(path[index - 1], place, after) else continue
  }

  sum
}

// Takes the sum of a piece's corners at one point. If it's true, that piece is no sheet.
pub fn shows_a_solid(sum: Vec) -> Bool { sum.length() >= negligible_angle }

// Adds up each piece's corners at the points that are wanted of it.
inline fn corner_sums(
  split: Split,
  is_wanted: readonly fn(u32, u32) -> Bool,
) -> Map<(u32, u32), Vec> {
  points = split.whole.points
  var sums = Map<(u32, u32), Vec>()
  split.each_corner(
    face => {
      piece = split.piece_of(face)
      split.whole.fan(face).any(triangle => triangle.any(point => is_wanted(piece, point)))
    },
    (piece, before, at, after) => {
      if not is_wanted(piece, at) { return }
      corner = corner_vector(points[before], points[at], points[after]) else return
      sums.get_or_insert((piece, at), vec3(0.0, 0.0, 0.0)) += corner
    },
  )

  sums
}

// Says of each piece whether it's a sheet.
pub fn find(split: Split) -> List<Bool> {
  var firsts = List<u32>(), is_sheet = List.filled(split.piece_count, true)
  for triangle, piece in split.labels {
    if piece == firsts.size { firsts.push(split.whole.triangles[triangle][0]) }
  }

  // One point is enough to rule out nearly any solid, and angles are slow to work out.
  for (piece, _), sum in corner_sums(split, (piece, point) => firsts[piece] == point) {
    if shows_a_solid(sum) { is_sheet[piece] = false }
  }

  if not is_sheet.has(true) { return is_sheet }
  for (piece, _), sum in corner_sums(split, (piece, _) => is_sheet[piece]) {
    if shows_a_solid(sum) { is_sheet[piece] = false }
  }

  is_sheet
}

inline fn each_in_bundle(surface: Surface, bundle: Size, visit: fn(Address, [Vec; 3])) {
  first = bundle * bundle_size
  for offset, strip in surface.strips[first..].first_items(bundle_size) {
    for index in 0..Int(strip.triangle_count) {
      visit(Address { strip: first + offset, index }, surface.corners(strip.triangle(index)))
    }
  }
}

// Tries one point, without joining the others. If it's true, that point's piece is no sheet.
pub fn has_solid_tip(surface: Surface) -> Bool {
  // Few bundles reach as far as the lowest x, so few have to be searched for its faces.
  lowest = surface.bundles.find_min_by(bounds => bounds.low.x) else return false
  var tip = surface.bundles[lowest].high
  each_in_bundle(surface, lowest, (_, corners) => {
    for corner in corners {
      if corner.x <= tip.x { tip = corner }
    }
  })

  var sum = vec3(0.0, 0.0, 0.0), untried = Address { strip: 0, index: 0 }, path = List<Vec>()
  for bundle, bounds in surface.bundles {
    if not bounds.holds(tip) { continue }
    each_in_bundle(surface, bundle, (address, corners) => {
      if address < untried or not corners.has(tip) { return }
      untried = surface.trace(address, edit path)
      sum += corners_at(path, tip)
    })
  }

  shows_a_solid(sum)
}
