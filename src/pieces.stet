// Finds a piece of a closed mesh that's inside out, as a mirrored wing often is. Its edges
// are sound, but the sums would subtract its volume. That's only right for a cavity, which faces
// inward too, but lies within the rest of the solid.
import ./casting { Ray }
import ./fans { Slab, doubled_area }
import ./mesh { Mesh, Vec }
import ./sums { Relief, mark_spacing }
import ./surfaces { Place, Surface }

// Triangles that are joined by their corners. `volume` is signed, and `extremes` has the piece's
// lowest and highest point along each axis.
data Piece { volume: F64, extremes: [Vec; 6] }

fn Piece.widen(edit self, point: Vec) {
  for axis in 0..3 {
    along = point.component(axis)
    if along < @extremes[axis].component(axis) { @extremes[axis] = point }
    if along > @extremes[axis + 3].component(axis) { @extremes[axis + 3] = point }
  }
}

pub inline fn find_root(edit parents: [u32], start: u32) -> u32 {
  var at = start
  while parents[at] != at {
    parents[at] = parents[parents[at]]
    at = parents[at]
  }

  at
}

// Numbers the pieces from 0, by union-find. Returns each point's piece.
pub fn label_points(surface: Mesh) -> List<u32> {
  var parents = List.filled_by(surface.points.size, point => u32(point))
  for triangle in surface.triangles {
    a = find_root(edit parents, triangle[0])
    b = find_root(edit parents, triangle[1])
    c = find_root(edit parents, triangle[2])
    root = min(a, min(b, c))
    parents[a] = root
    parents[b] = root
    parents[c] = root
  }

  // A parent comes before its children, so it has its label by the time that they ask.
  var labels = List<u32>(), count = 0
  for point, parent in parents {
    labels.push(if parent == point { u32(count) } else { labels[parent] })
    count += Int(parent == point)
  }

  labels
}

fn describe_pieces(surface: Mesh, labels: [u32]) -> List<Piece> {
  var pieces = List<Piece>()
  for index, point in surface.points {
    if labels[index] == pieces.size { pieces.push(Piece { volume: 0.0, extremes: [point; 6] }) }
    pieces[labels[index]].widen(point)
  }

  for triangle in surface.triangles {
    edit piece = pieces[labels[triangle[0]]]
    [a, b, c] = surface.corners(triangle)
    piece.volume += (b - a).cross(c - a).dot(a - piece.extremes[0]) / 6.0
  }

  pieces
}

const sample_count = 256

// Rounding parts the layers of a fan that overlaps itself, and the gap can look inside out. Returns
// the gaps that a ray at this height could start in. One that's over 1% of `size` is a real fold.
simd fn rounding_gaps(surface: Surface, relief: Relief, size: F64, height: F64) -> List<Slab> {
  var gaps = List<Slab>(), fan = List<[Vec; 3]>(), untried = Place { strip: 0, index: 0 }
  each_doubtful(surface, relief, place => {
    if place < untried { return }
    fan.clear()
    untried = surface.each_in_face(
      place,
      (strip, index) => fan.push(surface.corners(strip.triangle(index))),
    )
    slab = fans.overlap_of(fan) else return
    if height.abs() < slab.thickness() <= 0.01 * size { gaps.push(slab) }
  })

  gaps
}

// Visits a triangle or more of each face whose fan may overlap itself. That's any with over two
// triangles, and any with a crease between its two.
inline fn each_doubtful(surface: Surface, relief: Relief, visit: fn(Place)) {
  if relief.creases.is_empty() { return }
  var done: Size = 0, last_joined = false
  for position, strip in surface.strips {
    var index: Size = 0
    while index < strip.triangle_count {
      ahead = relief.creases[(done + index) / 64] >> ((done + index) % 64)
      is_third = if index == 0 { last_joined } else { strip.joins[(index - 1) % 2] }
      if strip.joins[index % 2] and (is_third or ahead % 2 == 1) {
        visit(Place { strip: position, index })
      }

      // The faces of a long strip are quads at most, so this can skip to its next crease.
      index += if strip.is_long() {
        max(min(ahead.trailing_zeros(), 64 - (done + index) % 64), 1)
      } else {
        1
      }
    }

    (done, last_joined) = (done + strip.triangle_count, strip.joins[(strip.triangle_count - 1) % 2])
  }
}

// Returns a ray that starts at this height over the triangle, and clear of the gaps.
fn ray_over(corners: [Vec; 3], height: F64, gaps: [Slab]) -> Ray {
  [a, b, c] = corners
  normal = doubled_area(corners)
  lift = normal * (height / normal.length())

  // On a grid, the exact middle of a fan's triangle can be on the edge of another face.
  var start = (a + b + c) / 3.0 + (b - a) * 3.719e-10 + (c - a) * 6.133e-10 + lift
  if gaps.first_where(one => one.holds(start)) is some(gap) {
    away = if gap.normal.dot(lift) < 0.0 { -gap.normal } else { gap.normal }
    start += away * gap.thickness()
  }

  Ray(start, none)
}

// True if the next sample belongs within the area that's been covered.
inline fn is_due(taken: Size, covered: F64, total: F64) -> Bool {
  (F64(taken) + 0.5) * total < covered * F64(sample_count)
}

// Rays that start at this height over the surface and clear of its gaps, spread evenly by area.
simd fn sample_rays(surface: Surface, relief: Relief, size: F64, height: F64) -> List<Ray> {
  gaps = rounding_gaps(surface, relief, size, height)
  var rays = List<Ray>(), mark: Size = 0, strip: Size = 0, strip_start: Size = 0
  while is_due(rays.size, relief.area, relief.area) {
    for stride in [256, 16, 1] {
      while relief.marks.get(mark + stride - 1) is some(area)
          and not is_due(rays.size, area, relief.area) {
        mark += stride
      }
    }

    var covered = if mark == 0 { 0.0 } else { relief.marks[mark - 1] }
    var triangle = mark * mark_spacing
    while is_due(rays.size, relief.marks[mark], relief.area) {
      while triangle >= strip_start + surface.strips[strip].triangle_count {
        (strip, strip_start) = (strip + 1, strip_start + surface.strips[strip].triangle_count)
      }

      corners = surface.corners(surface.strips[strip].triangle(triangle - strip_start))
      covered += doubled_area(corners).length()
      while is_due(rays.size, covered, relief.area) { rays.push(ray_over(corners, height, gaps)) }
      triangle += 1
    }
  }

  rays
}

// `outward` is the sign of the largest piece's volume, and `rays` start from the extremes of the
// pieces that face the other way. `labels` is as casting.stet takes it.
data Census { outward: F64, rays: List<Ray> = [], labels: List<u32> = [] }

fn take_census(surface: Mesh, noise: F64) -> Census? {
  labels = label_points(surface)
  pieces = describe_pieces(surface, labels)
  largest = try pieces.max_by(piece => piece.volume.abs())
  var census = Census { outward: if largest.volume < 0.0 { -1.0 } else { 1.0 } }
  for index, piece in pieces {
    if piece.volume * census.outward >= -noise { continue }
    for start in piece.extremes { census.rays.push(Ray(start, u32(index))) }
  }

  if not census.rays.is_empty() { census.labels = surface.triangles.map(one => labels[one[0]]) }
  census
}

// Returns a point of a piece that faces the other way from the largest one, and isn't a cavity.
// `size` is the surface's longest side. A piece whose volume is within `noise` of zero faces
// neither way. `volume` is signed. `joined` is the surface welded, which one piece can do without.
pub fn find_inside_out(
  surface: Surface,
  joined: Mesh?,
  relief: Relief,
  size: F64,
  noise: F64,
  volume: F64,
) -> Vec? {
  // A volume that's over this has the same sign however it's added up.
  rounding = 1e-14 * F64(surface.triangle_count) * size * (size * size + relief.area)
  Census { outward, rays, labels } = if joined is some(whole) {
    try take_census(whole, noise)
  } else if volume.abs() > rounding {
    Census { outward: if volume < 0.0 { -1.0 } else { 1.0 } }
  } else {
    try take_census(surface.welded(), noise)
  }

  // The samples are for pieces that touch at a corner, and so count as one, and for folds. They
  // start clear of the rounding in an STL file, which can make two sides of a sheet cross.
  samples = sample_rays(surface, relief, size, 1e-5 * size * outward)
  wrong = casting.find_wrong(samples + rays, surface, labels, ray => {
    depth = F64(ray.depth) * outward
    if ray.piece is none { depth < 0.0 } else { depth <= 0.0 }
  })

  if wrong.first_where(ray => ray.piece is not none) is some(stray) { return stray.start }

  // One sample alone may have hit a speck that makes no difference.
  wrong.get(1)?.start
}
