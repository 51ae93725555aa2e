// The plain version of the search for inside-out pieces, which takes every triangle through every
// step.
import vectors { vec2 }
import ./fans { Shadow, Slab, doubled_area, winding }
import ./mesh { Mesh, Vec }

// Triangles that are joined by their corners. `volume` is signed, and `extremes` has the piece's
// lowest and highest point along each axis.
data Piece { volume: F64, extremes: [Vec; 6] }

fn Piece.widen(edit self, point: Vec) {
  for axis in 0..3 {
    along = point.component(axis)
    if along < @extremes[axis].component(axis) { @extremes[axis] = point }
    if along > @extremes[axis + 3].component(axis) { @extremes[axis + 3] = point }
  }
}

fn find_root(edit parents: [u32], start: u32) -> u32 {
  var at = start
  while parents[at] != at {
    parents[at] = parents[parents[at]]
    at = parents[at]
  }

  at
}

// Numbers the pieces from 0, by union-find. Returns each point's piece.
fn label_points(surface: Mesh) -> List<u32> {
  var parents = List.filled_by(surface.points.size, point => u32(point))
  for triangle in surface.triangles {
    a = find_root(edit parents, triangle[0])
    b = find_root(edit parents, triangle[1])
    c = find_root(edit parents, triangle[2])
    root = min(a, min(b, c))
    parents[a] = root
    parents[b] = root
    parents[c] = root
  }

  // A parent comes before its children, so it has its label by the time that they ask.
  var labels = List<u32>(), count = 0
  for point, parent in parents {
    labels.push(if parent == point { u32(count) } else { labels[parent] })
    count += Int(parent == point)
  }

  labels
}

fn describe_pieces(surface: Mesh, labels: [u32]) -> List<Piece> {
  var pieces = List<Piece>()
  for index, point in surface.points {
    if labels[index] == pieces.size { pieces.push(Piece { volume: 0.0, extremes: [point; 6] }) }
    pieces[labels[index]].widen(point)
  }

  for triangle in surface.triangles {
    edit piece = pieces[labels[triangle[0]]]
    [a, b, c] = surface.corners(triangle)
    piece.volume += (b - a).cross(c - a).dot(a - piece.extremes[0]) / 6.0
  }

  pieces
}

// Where a point is seen from along the rays. They're slanted, because models line up with the axes.
fn shadow_of(point: Vec) -> Shadow { vec2(point.x + 0.3719 * point.z, point.y + 0.6133 * point.z) }

// `depth` is how many surfaces the ray leaves, less those it enters. It ignores those of `piece`.
pub data Ray { start: Vec, shadow: Shadow, piece: u32?, depth: Int = 0 }

fn Ray.cross(edit self, corners: [Vec; 3], shadows: [Shadow; 3]) {
  (a, b, c) = (shadows[0] - @shadow, shadows[1] - @shadow, shadows[2] - @shadow)
  facing = winding(a, b) + winding(b, c) + winding(c, a)
  if facing == 0 { return }
  ahead = (corners[1] - corners[0]).cross(corners[2] - corners[0]).dot(corners[0] - @start)
  if (ahead > 0.0) == (facing > 0) { @depth += facing }
}

// Arranges the rays as a k-d tree, with each split at the middle, so that thousands of cavities
// don't each have to be tried against every triangle.
fn arrange(edit rays: [Ray], axis: Int) {
  if rays.size <= 1 { return }
  rays.sort_by(ray => ray.shadow.component(axis))
  middle = rays.size / 2
  arrange(edit rays[..middle], 1 - axis)
  arrange(edit rays[middle + 1..], 1 - axis)
}

// A triangle as the rays see it. `low` and `high` bound its shadows.
data Target { corners: [Vec; 3], shadows: [Shadow; 3], low: Shadow, high: Shadow, piece: u32 }

fn cross_all(edit rays: [Ray], axis: Int, target: Target) {
  if rays.is_empty() { return }
  middle = rays.size / 2
  split = rays[middle].shadow.component(axis)
  reaches_below = target.low.component(axis) <= split
  reaches_above = target.high.component(axis) >= split
  if reaches_below and reaches_above and rays[middle].piece != some(target.piece) {
    rays[middle].cross(target.corners, target.shadows)
  }

  if reaches_below { cross_all(edit rays[..middle], 1 - axis, target) }
  if reaches_above { cross_all(edit rays[middle + 1..], 1 - axis, target) }
}

fn cast(edit rays: [Ray], surface: Mesh, labels: [u32]) {
  arrange(edit rays, 0)
  for triangle in surface.triangles {
    corners = surface.corners(triangle)
    (a, b, c) = (shadow_of(corners[0]), shadow_of(corners[1]), shadow_of(corners[2]))
    (low, high) = (a.min(b).min(c), a.max(b).max(c))
    target = Target { corners, shadows: [a, b, c], low, high, piece: labels[triangle[0]] }
    cross_all(edit rays, 0, target)
  }
}

const sample_count = 256

// Rounding parts the layers of a fan that overlaps itself, and the gap can look inside out. Returns
// the gaps that a ray at this height could start in. One that's over 1% of `size` is a real fold.
fn rounding_gaps(surface: Mesh, size: F64, height: F64) -> List<Slab> {
  var gaps = List<Slab>()
  for face in 0..surface.face_count() {
    slab = fans.overlap_of(surface.fan(face).map(one => surface.corners(one))) else continue
    if height.abs() < slab.thickness() <= 0.01 * size { gaps.push(slab) }
  }

  gaps
}

// Rays that start at this height over the surface and clear of its gaps, spread evenly by area.
pub fn sample_rays(surface: Mesh, size: F64, height: F64) -> List<Ray> {
  gaps = rounding_gaps(surface, size, height)
  total = surface.triangles.sum(triangle => doubled_area(surface.corners(triangle)).length())
  var rays = List<Ray>(), covered = 0.0
  for triangle in surface.triangles {
    [a, b, c] = surface.corners(triangle)
    normal = doubled_area([a, b, c])
    covered += normal.length()
    while (F64(rays.size) + 0.5) * total < covered * F64(sample_count) {
      lift = normal * (height / normal.length())

      // On a grid, the exact middle of a fan's triangle can be on the edge of another face.
      var start = (a + b + c) / 3.0 + (b - a) * 3.719e-10 + (c - a) * 6.133e-10 + lift
      if gaps.first_where(one => one.holds(start)) is some(gap) {
        away = if gap.normal.dot(lift) < 0.0 { -gap.normal } else { gap.normal }
        start += away * gap.thickness()
      }

      rays.push(Ray { start, shadow: shadow_of(start), piece: none })
    }
  }

  rays
}

// Returns a point of a piece that faces the other way from the largest one, and isn't a cavity.
// `size` is the mesh's longest side. A piece whose volume is within `noise` of zero faces neither
// way.
pub fn find_inside_out(surface: Mesh, size: F64, noise: F64) -> Vec? {
  labels = label_points(surface)
  pieces = describe_pieces(surface, labels)
  largest = try pieces.max_by(piece => piece.volume.abs())
  outward = if largest.volume < 0.0 { -1.0 } else { 1.0 }

  // The samples are for pieces that touch at a corner, and so count as one, and for folds. They
  // start clear of the rounding in an STL file, which can make two sides of a sheet cross.
  var rays = sample_rays(surface, size, 1e-5 * size * outward)
  for index, piece in pieces {
    if piece.volume * outward >= -noise { continue }
    for start in piece.extremes {
      rays.push(Ray { start, shadow: shadow_of(start), piece: u32(index) })
    }
  }

  cast(edit rays, surface, labels)
  stray = rays.first_where(ray => ray.piece is not none and F64(ray.depth) * outward <= 0.0)
  if stray is some(ray) { return ray.start }

  // One sample alone may have hit a speck that makes no difference.
  sunken = rays.filter(ray => ray.piece is none and F64(ray.depth) * outward < 0.0)
  sunken.get(1)?.start
}
