// The plain version of the search for inside-out pieces, which takes every triangle through every
// step.
import vectors { vec2, vec3 }
import ./edges
import ./fans { Shadow, Slab, doubled_area, winding }
import ./mesh { Mesh, Vec }
import ./pairing { Side }
import ./point_set { fingerprint }

// Returns each triangle's piece, by spreading from each face to all that share an edge with it.
pub fn label_triangles(surface: Mesh) -> List<u32> {
  var outlines = List<List<Side>>(), users = Map<Side, List<Int>>()
  for face in 0..surface.face_count() {
    var sides = List<Side>()
    fans.add_outline(surface.fan(face), edit sides)
    outlines.push(sides.map(((from, to)) => (min(from, to), max(from, to))))
    for edge in outlines[face] { users.get_or_insert(edge, []).push(face) }
  }

  var pieces = Map<Int, u32>(), count: u32 = 0, labels = List<u32>()
  for first in 0..surface.face_count() {
    var reached: List<Int> = [first]
    if not pieces.has(first) { count += 1 }
    while reached.pop() is some(face) {
      if pieces.has(face) { continue }
      pieces[face] = count - 1
      for edge in outlines[face] { reached.extend(users[edge]) }
    }

    labels.grow_by(surface.fan(first).size, pieces[first])
  }

  labels
}

// `volume` is signed. `points` has its corners, but for one that's shared the middles of its edges.
data Piece { volume: F64, corners: List<Vec>, points: List<Vec>, touches: Bool }

fn describe_piece(surface: Mesh, labels: [u32], label: u32) -> Piece {
  var piece = Piece { volume: 0.0, corners: [], points: [], touches: false }
  var elsewhere = Set<u32>(), sides = List<Side>(), outline = List<Side>(), kept = List<Side>()
  for face, end in surface.face_ends {
    if labels[end - 1] != label {
      for triangle in surface.fan(face) { elsewhere.extend(triangle) }
      continue
    }

    edges.add_face(surface.fan(face), edit sides, edit outline, edit kept)
    for triangle in surface.fan(face) {
      [a, b, c] = surface.corners(triangle)
      piece.corners.extend([a, b, c])
      piece.volume += (b - a).cross(c - a).dot(a - piece.corners[0]) / 6.0
    }
  }

  piece.corners = sides.map(((from, _)) => surface.points[from])
  piece.touches = sides.any(((from, _)) => elsewhere.has(from))
  piece.points = sides.map(((from, to)) => {
    (here, next) = (surface.points[from], surface.points[to])
    if elsewhere.has(from) { (here + next) / 2.0 } else { here }
  })

  piece
}

// Its lowest and highest points along each axis. Of several, it takes the first and the last.
fn Piece.extremes(self) -> List<Vec> {
  var found = List<Vec>()
  for axis in 0..3 {
    for (along, across) in [(1.0, 1.0), (1.0, -1.0), (-1.0, 1.0), (-1.0, -1.0)] {
      extreme = @points.min_by(point => {
        (a, b, c) =
          (point.component(axis), point.component((axis + 1) % 3), point.component((axis + 2) % 3))
        (along * a + 0.0, across * b + 0.0, across * c + 0.0)
      })

      if extreme is some(point) { found.push_unique(point) }
    }
  }

  found
}

fn Piece.longest_side(self) -> F64 {
  extremes = @extremes()
  extremes.flat_map(one => extremes.map(other => (one - other).max_abs_component())).max() else 0.0
}

// Where a point is seen from along the rays. They're slanted, because models line up with the axes.
fn shadow_of(point: Vec) -> Shadow { vec2(point.x + 0.3719 * point.z, point.y + 0.6133 * point.z) }

// `depth` is how many surfaces the ray leaves, less those it enters. It ignores those of `piece`.
pub data Ray { start: Vec, shadow: Shadow, piece: u32?, over: Int = 0, depth: Int = 0 }

fn Ray.cross(edit self, corners: [Vec; 3], shadows: [Shadow; 3]) {
  (a, b, c) = (shadows[0] - @shadow, shadows[1] - @shadow, shadows[2] - @shadow)
  facing = winding(a, b) + winding(b, c) + winding(c, a)
  if facing == 0 { return }
  ahead = (corners[1] - corners[0]).cross(corners[2] - corners[0]).dot(corners[0] - @start)
  if (ahead > 0.0) == (facing > 0) { @depth += facing }
}

// Arranges the rays as a k-d tree, with each split at the middle, so that thousands of cavities
// don't each have to be tried against every triangle.
fn arrange(edit rays: [Ray], axis: Int) {
  if rays.size <= 1 { return }
  rays.sort_by(ray => ray.shadow.component(axis))
  middle = rays.size / 2
  arrange(edit rays[..middle], 1 - axis)
  arrange(edit rays[middle + 1..], 1 - axis)
}

// A triangle as the rays see it. `low` and `high` bound its shadows.
data Target { corners: [Vec; 3], shadows: [Shadow; 3], low: Shadow, high: Shadow, piece: u32 }

fn cross_all(edit rays: [Ray], axis: Int, target: Target) {
  if rays.is_empty() { return }
  middle = rays.size / 2
  split = rays[middle].shadow.component(axis)
  reaches_below = target.low.component(axis) <= split
  reaches_above = target.high.component(axis) >= split
  if reaches_below and reaches_above and rays[middle].piece != some(target.piece) {
    rays[middle].cross(target.corners, target.shadows)
  }

  if reaches_below { cross_all(edit rays[..middle], 1 - axis, target) }
  if reaches_above { cross_all(edit rays[middle + 1..], 1 - axis, target) }
}

fn cast(edit rays: [Ray], surface: Mesh, labels: [u32]) {
  arrange(edit rays, 0)
  for index, triangle in surface.triangles {
    corners = surface.corners(triangle)
    (a, b, c) = (shadow_of(corners[0]), shadow_of(corners[1]), shadow_of(corners[2]))
    (low, high) = (a.min(b).min(c), a.max(b).max(c))
    target = Target { corners, shadows: [a, b, c], low, high, piece: labels[index] }
    cross_all(edit rays, 0, target)
  }
}

// True if the rest of the part is on both sides of the ray's start, in one of three directions.
fn is_on_seam(ray: Ray, length: F64, outward: F64, surface: Mesh, labels: [u32]) -> Bool {
  [vec3(0.9, 0.31, 0.23), vec3(-0.29, 0.9, 0.37), vec3(-0.19, -0.41, 0.9)].any(step => {
    var sides = [ray.start + step * length, ray.start - step * length].map(start => {
      Ray { start, shadow: shadow_of(start), piece: ray.piece }
    })

    cast(edit sides, surface, labels)
    sides.all(side => F64(side.depth) * outward > 0.0)
  })
}

const sample_count = 256

// Rounding parts the layers of a fan that overlaps itself, and the gap can look inside out. Returns
// the gaps that a ray at this height could start in. One that's over 1% of `size` is a real fold.
fn rounding_gaps(surface: Mesh, size: F64, height: F64) -> List<Slab> {
  var gaps = List<Slab>()
  for face in 0..surface.face_count() {
    slab = fans.overlap_of(surface.fan(face).map(one => surface.corners(one))) else continue
    if height.abs() < slab.thickness() <= 0.01 * size { gaps.push(slab) }
  }

  gaps
}

// Rays that start at this height over the surface and clear of its gaps, spread evenly by area. If
// they're `by_lot`, what a triangle gets doesn't depend on those before it.
pub fn sample_rays(surface: Mesh, size: F64, height: F64, by_lot: Bool = false) -> List<Ray> {
  gaps = rounding_gaps(surface, size, height)
  total = surface.triangles.sum(triangle => doubled_area(surface.corners(triangle)).length())
  var rays = List<Ray>(), covered = 0.0
  for index, triangle in surface.triangles {
    [a, b, c] = surface.corners(triangle)
    normal = doubled_area([a, b, c])
    covered += normal.length()
    lot = F64(fingerprint(a) +% fingerprint(b) +% fingerprint(c)) / (2.0).powi(32)
    due = F64(rays.size) + (normal.length() / total * F64(sample_count) + lot).floor()
    while if by_lot {
      F64(rays.size) < due
    } else {
      (F64(rays.size) + 0.5) * total < covered * F64(sample_count)
    } {
      lift = normal * (height / normal.length())

      // On a grid, the exact middle of a fan's triangle can be on the edge of another face.
      var start = (a + b + c) / 3.0 + (b - a) * 3.719e-10 + (c - a) * 6.133e-10 + lift
      if gaps.first_where(one => one.holds(start)) is some(gap) {
        away = if gap.normal.dot(lift) < 0.0 { -gap.normal } else { gap.normal }
        start += away * gap.thickness()
      }

      rays.push(Ray { start, shadow: shadow_of(start), piece: none, over: index })
    }
  }

  rays
}

// Returns the least corner of any piece that faces the other way from the largest one and isn't a
// cavity, or else a point of a fold. `size` is the mesh's longest side. A piece whose volume is
// under `noise` times the cube of its own size faces neither way.
pub fn find_inside_out(surface: Mesh, size: F64, noise: F64) -> Vec? {
  labels = label_triangles(surface)
  pieces = List.filled_by(
    try labels.max().map(last => last + 1),
    label => describe_piece(surface, labels, u32(label)),
  )
  largest = try pieces.max_by(piece => max(-piece.volume, piece.volume * (1.0 + 1e-9)))
  outward = if largest.volume < 0.0 { -1.0 } else { 1.0 }

  var suspects = List<u32>(), rays = List<Ray>()
  for label, piece in pieces {
    extremes = piece.extremes()
    if extremes.is_empty() or piece.volume * outward >= -noise * piece.longest_side().powi(3) {
      continue
    }

    suspects.push(u32(label))
    var middle = vec3(0.0, 0.0, 0.0)
    for point in extremes { middle += point / F64(extremes.size) }
    for point in extremes {
      start = if piece.touches { point.mix(middle, 1e-5) } else { point }
      rays.push(Ray { start, shadow: shadow_of(start), piece: u32(label) })
    }
  }

  // The samples start clear of the rounding in an STL file, which can make two sides of a sheet
  // cross.
  by_lot = suspects.any(label => pieces[label].touches)
  rays = sample_rays(surface, size, 1e-5 * size * outward, by_lot) + rays
  cast(edit rays, surface, labels)
  var strays = rays.filter(ray => F64(ray.depth) * outward <= 0.0).filter_map(ray => {
    piece = try ray.piece
    length = min(2e-5 * size, 0.01 * pieces[piece].longest_side())
    if is_on_seam(ray, length, outward, surface, labels) { none } else { piece }
  })

  // One sample alone may have hit a speck that makes no difference.
  sunken = rays.filter(ray => ray.piece is none and F64(ray.depth) * outward < 0.0)
  if strays.is_empty() and sunken.size > 1 {
    strays = sunken.map(ray => labels[ray.over]).filter(label => suspects.has(label))
  }

  corners = strays.flat_map(label => pieces[label].corners)
  corners.min_by(corner => (corner.x, corner.y, corner.z)) else sunken.get(1)?.start
}
