// Finds a piece of a closed mesh that's inside out, as a mirrored wing often is. Its edges
// are sound, but the sums would subtract its volume. That's only right for a cavity, which faces
// inward too, but lies within the rest of the solid.
import vectors { vec3 }
import ./casting { Ray, label_of }
import ./fans { Slab, doubled_area }
import ./joints { Split }
import ./mesh { Bounds, Vec }
import ./point_set { fingerprint }
import ./sheets
import ./strip_list { Strip }
import ./sums { Relief, mark_spacing }
import ./surfaces { Address, Surface, bundle_size }

// The signed volume between a triangle and a point.
inline fn volume_under(corners: [Vec; 3], apex: Vec) -> F64 {
  doubled_area(corners).dot(corners[0] - apex) * (1.0 / 6.0)
}

inline fn volume_under_strip(surface: Surface, strip: Strip, apex: Vec) -> F64 {
  var volume = 0.0
  for index in 0..Int(strip.triangle_count) {
    volume += volume_under(surface.corners(strip.triangle(index)), apex)
  }

  volume
}

// `corners` is the sum of the piece's corners at its `first` point.
data Glimpse { first: Vec, volume: F64 = 0.0, corners: Vec = vec3(0.0, 0.0, 0.0) }

// Looks at each piece, but leaves the volume of the `main` one unfinished.
simd fn glimpse_each(surface: Surface, labels: [u32], main: u32) -> List<Glimpse> {
  var pieces = List<Glimpse>(), done: Size = 0, untried = Address { strip: 0, index: 0 }
  var path = List<Vec>()
  for position, strip in surface.strips {
    own = labels[done..][..strip.triangle_count]
    done += strip.triangle_count
    if own[0] == own[own.size - 1]
        and edit pieces.get(own[0]) is some(known)
        and not surface.bundles[position / bundle_size].holds(known.first) {
      if own[0] != main {
        known.volume += volume_under_strip(surface, strip, known.first)
      }

      continue
    }

    for index, label in own {
      corners = surface.corners(strip.triangle(index))
      if label == pieces.size { pieces.push(Glimpse { first: corners[0] }) }
      edit piece = pieces[label]
      piece.volume += volume_under(corners, piece.first)
      address = Address { strip: position, index }
      if not corners.has(piece.first) or address < untried { continue }
      untried = surface.trace(address, edit path)
      piece.corners += sheets.corners_at(path, piece.first)
    }
  }

  pieces
}

// What can be seen of a surface's pieces without joining its corners. `are_solid` is true if
// plainly none is a sheet, and `volumes` has the signed volumes of all but one.
pub type Glance { are_solid: Bool, volumes: List<F64> = [] }

// `labels` is as `Inspection` has it.
pub fn Glance.at(surface: Surface, labels: [u32]) -> Glance {
  if labels.is_empty() { return Glance { are_solid: sheets.has_solid_tip(surface) } }

  // Any piece would do, but this is likely to be the one with the most triangles.
  main = labels[labels.size / 2]
  var pieces = glimpse_each(surface, labels, main)
  are_solid = pieces.all(piece => sheets.shows_a_solid(piece.corners))
  _ = pieces.swap_remove(main)
  Glance { are_solid, volumes: pieces.map(piece => piece.volume) }
}

// True if the pieces are solids that all face the same way, so that they can be measured as one.
// `volume` is their signed total.
pub fn Glance.are_alike(self, volume: F64) -> Bool {
  // The last piece has what the others leave, which has to be more than the total's rounding.
  @are_solid
    and @volumes.all(one => one * volume > 0.0)
    and @volumes.sum().abs() <= volume.abs() * (1.0 - 1e-6)
}

const sample_count = 256

// Rounding parts the layers of a fan that overlaps itself, and the gap can look inside out. Returns
// the gaps that a ray at this height could start in. One that's over 1% of `size` is a real fold.
simd fn rounding_gaps(surface: Surface, relief: Relief, size: F64, height: F64) -> List<Slab> {
  var gaps = List<Slab>(), fan = List<[Vec; 3]>(), untried = Address { strip: 0, index: 0 }
  each_doubtful(surface, relief, address => {
    if address < untried { return }
    fan.clear()
    untried = surface.each_in_face(
      address,
      (strip, index) => fan.push(surface.corners(strip.triangle(index))),
    )
    slab = fans.overlap_of(fan) else return
    if height.abs() < slab.thickness() <= 0.01 * size { gaps.push(slab) }
  })

  gaps
}

// Visits a triangle or more of each face whose fan may overlap itself. That's any with over two
// triangles, and any with a crease between its two.
pub inline fn each_doubtful(surface: Surface, relief: Relief, visit: fn(Address)) {
  if relief.creases.is_empty() { return }
  var done: Size = 0, last_joined = false
  for position, strip in surface.strips {
    var index: Size = 0
    while index < strip.triangle_count {
      ahead = relief.creases[(done + index) / 64] >> ((done + index) % 64)
      is_third = if index == 0 { last_joined } else { strip.joins[(index - 1) % 2] }
      if strip.joins[index % 2] and (is_third or ahead % 2 == 1) {
        visit(Address { strip: position, index })
      }

      // The faces of a long strip are quads at most, so this can skip to its next crease.
      index += if strip.is_long() {
        max(min(ahead.trailing_zeros(), 64 - (done + index) % 64), 1)
      } else {
        1
      }
    }

    (done, last_joined) = (done + strip.triangle_count, strip.joins[(strip.triangle_count - 1) % 2])
  }
}

// Returns a ray that starts at this height over the triangle, and clear of the gaps.
fn ray_over(triangle: Size, corners: [Vec; 3], height: F64, gaps: [Slab]) -> Ray {
  [a, b, c] = corners
  normal = doubled_area(corners)
  lift = normal * (height / normal.length())

  // On a grid, the exact middle of a fan's triangle can be on the edge of another face.
  var start = (a + b + c) / 3.0 + (b - a) * 3.719e-10 + (c - a) * 6.133e-10 + lift
  if gaps.first_where(one => one.holds(start)) is some(gap) {
    away = if gap.normal.dot(lift) < 0.0 { -gap.normal } else { gap.normal }
    start += away * gap.thickness()
  }

  Ray { ..Ray(start, none), over: u32(triangle) }
}

// True if the next sample belongs within the area that's been covered.
inline fn is_due(taken: Size, covered: F64, total: F64) -> Bool {
  (F64(taken) + 0.5) * total < covered * F64(sample_count)
}

// Rays that start at this height over the surface and clear of its gaps, spread evenly by area.
simd fn sample_rays(surface: Surface, relief: Relief, size: F64, height: F64) -> List<Ray> {
  gaps = rounding_gaps(surface, relief, size, height)
  var rays = List<Ray>(), mark: Size = 0, strip: Size = 0, strip_start: Size = 0
  while is_due(rays.size, relief.area, relief.area) {
    for stride in [256, 16, 1] {
      while relief.marks.get(mark + stride - 1) is some(area)
          and not is_due(rays.size, area, relief.area) {
        mark += stride
      }
    }

    var covered = if mark == 0 { 0.0 } else { relief.marks[mark - 1] }
    var triangle = mark * mark_spacing
    while is_due(rays.size, relief.marks[mark], relief.area) {
      while triangle >= strip_start + surface.strips[strip].triangle_count {
        (strip, strip_start) = (strip + 1, strip_start + surface.strips[strip].triangle_count)
      }

      corners = surface.corners(surface.strips[strip].triangle(triangle - strip_start))
      covered += doubled_area(corners).length()
      while is_due(rays.size, covered, relief.area) {
        rays.push(ray_over(triangle, corners, height, gaps))
      }

      triangle += 1
    }
  }

  rays
}

// The same, but each triangle draws lots for its share, so the order of the faces doesn't matter.
simd fn unordered_rays(surface: Surface, relief: Relief, size: F64, height: F64) -> List<Ray> {
  gaps = rounding_gaps(surface, relief, size, height)
  var rays = List<Ray>()
  surface.each_triangle((index, corners) => {
    share = doubled_area(corners).length() / relief.area * F64(sample_count)
    lot = fingerprint(corners[0]) +% fingerprint(corners[1]) +% fingerprint(corners[2])
    var due = share + F64(lot) / F64(1 << 32)
    while due >= 1.0 {
      rays.push(ray_over(index, corners, height, gaps))
      due -= 1.0
    }
  })

  rays
}

// Returns each piece's signed volume.
simd fn volumes_of(surface: Surface, labels: [u32], piece_count: Size) -> List<F64> {
  var firsts = List<Vec>(), volumes = List.filled(piece_count, 0.0)
  surface.each_triangle((index, corners) => {
    piece = label_of(labels, index)
    if piece == firsts.size { firsts.push(corners[0]) }
    volumes[piece] += volume_under(corners, firsts[piece])
  })

  volumes
}

// A piece that faces the other way from the largest. `least` is its least corner, and `touches`
// says whether it shares any. For each axis, `extremes` has the first and the last of its lowest
// points, and of its highest, which makes all eight corners of a box.
data Suspect { least: Vec, extremes: [Vec; 12], touches: Bool = false }

inline fn Suspect.widen(edit self, point: Vec) {
  for index in 0..12 {
    (axis, along, across) = (index / 4, 1.0 - F64(index & 2), 1.0 - 2.0 * F64(index & 1))
    step = point - @extremes[index]
    lead = along * step.component(axis)
    if lead > 0.0 { continue }
    ties = (across * step.component((axis + 1) % 3), across * step.component((axis + 2) % 3))
    if lead < 0.0 or ties < (0.0, 0.0) { @extremes[index] = point }
  }
}

fn Suspect.longest_side(self) -> F64 {
  var bounds = Bounds { low: @extremes[0], high: @extremes[0] }
  for point in @extremes { bounds.widen(point, point) }
  bounds.longest_side()
}

// The points that have to be inside the rest of the part, if it's a cavity. One that's on a corner
// may also lie along the wall there, so its points are drawn in a little.
fn Suspect.test_points(self) -> List<Vec> {
  var points = List<Vec>()
  for point in @extremes { points.push_unique(point) }
  if not @touches { return points }
  var middle = vec3(0.0, 0.0, 0.0)
  for point in points { middle += point / F64(points.size) }
  points.map(point => point.mix(middle, 1e-5))
}

fn describe_suspects(split: Split, is_suspect: [Bool]) -> Map<u32, Suspect> {
  points = split.whole.points
  var suspects = Map<u32, Suspect>(), is_done = List.filled(points.size, false)
  split.each_corner(
    face => is_suspect[split.piece_of(face)],
    (piece, _, at, after) => {
      is_shared = split.is_shared[at]
      if replace(edit is_done[at], true) and not is_shared { return }

      // A shared corner is on the wall, so the middles of its edges stand for it.
      point = if is_shared { (points[at] + points[after]) / 2.0 } else { points[at] }
      edit suspect =
        suspects.get_or_insert_by(piece, () => Suspect { least: points[at], extremes: [point; 12] })
      suspect.widen(point)
      if is_shared { suspect.touches = true }
      if mesh.rank(points[at]) < mesh.rank(suspect.least) { suspect.least = points[at] }
    },
  )

  suspects
}

// `outward` is the sign of the largest piece's volume. `suspects` are by their labels.
data Census { outward: F64, suspects: Map<u32, Suspect> = Map() }

fn take_census(surface: Surface, labels: [u32], split: Split, noise: F64) -> Census {
  volumes = volumes_of(surface, labels, split.piece_count)

  // Of two mirror images, it's the inside-out one that's blamed, however their sums are rounded.
  (lowest, highest) = (volumes.min() else 0.0, volumes.max() else 0.0)
  outward = if -lowest > highest * (1.0 + 1e-9) { -1.0 } else { 1.0 }
  var suspects = describe_suspects(split, volumes.map(volume => volume * outward < 0.0))
  suspects.retain((piece, suspect) => volumes[piece].abs() > noise * suspect.longest_side().powi(3))
  Census { outward, suspects }
}

// Three ways to step off a seam, which don't line up with the axes or lie in one plane.
const steps: [Vec; 3] = [vec3(0.9, 0.31, 0.23), vec3(-0.29, 0.9, 0.37), vec3(-0.19, -0.41, 0.9)]

// Takes test points that aren't inside the rest of the part, and returns the pieces of those that
// aren't on a seam either. That's in neither of two closed halves, but has one on each side.
fn off_seams(rays: [Ray], surface: Surface, labels: [u32], census: Census, size: F64) -> List<u32> {
  var probes = List<Ray>(), sides_inside = List.filled(rays.size, [2; 3])
  for index, ray in rays {
    suspect = census.suspects[ray.piece else panic("a test point has a piece")]
    length = min(2e-5 * size, 0.01 * suspect.longest_side())
    for way, step in steps {
      for along in [length, -length] {
        probes.push(Ray { ..Ray(ray.start + step * along, ray.piece), over: u32(3 * index + way) })
      }
    }
  }

  for probe in casting.find_wrong(
    probes,
    surface,
    labels,
    one => F64(one.depth) * census.outward <= 0.0,
  ) {
    sides_inside[probe.over / 3][probe.over % 3] -= 1
  }

  var strays = List<u32>()
  for index, ray in rays {
    if not sides_inside[index].has(2) and ray.piece is some(piece) { strays.push(piece) }
  }

  strays
}

// Returns the least corner of any piece that faces the other way from the largest one and isn't a
// cavity, or else a point of a fold. `size` is the surface's longest side, and `volume` is signed.
// A piece whose volume is under `noise` times the cube of its own size faces neither way. `split`
// may be none if the pieces are alike. Otherwise `labels` has each triangle's piece in it.
pub fn find_inside_out(
  surface: Surface,
  labels: [u32],
  split: Split?,
  relief: Relief,
  size: F64,
  noise: F64,
  volume: F64,
) -> Vec? {
  // A volume that's over this has the same sign however it's added up.
  rounding = 1e-14 * F64(surface.triangle_count) * size * (size * size + relief.area)
  census = if split is some(known) {
    take_census(surface, labels, known, noise)
  } else if volume.abs() > rounding {
    Census { outward: if volume < 0.0 { -1.0 } else { 1.0 } }
  } else {
    take_census(surface, [], Split(surface.welded(), []), noise)
  }

  Census { outward, suspects } = census

  // The samples are for folds, and for a suspect that crosses the wall between its extremes. They
  // start clear of the rounding in an STL file, which can make two sides of a sheet cross.
  height = 1e-5 * size * outward
  var rays = if suspects.any((_, suspect) => suspect.touches) {
    unordered_rays(surface, relief, size, height)
  } else {
    sample_rays(surface, relief, size, height)
  }

  for piece, suspect in suspects {
    for start in suspect.test_points() { rays.push(Ray(start, piece)) }
  }

  wrong = casting.find_wrong(rays, surface, labels, ray => {
    depth = F64(ray.depth) * outward
    if ray.piece is none { depth < 0.0 } else { depth <= 0.0 }
  })

  (tested, sunken) =
    (wrong.filter(ray => ray.piece is not none), wrong.filter(ray => ray.piece is none))
  var strays = off_seams(tested, surface, labels, census, size)

  // One sample alone may have hit a speck that makes no difference.
  if strays.is_empty() and sunken.size > 1 {
    strays = sunken.filter_map(ray => labels.get(ray.over))
  }

  least = strays.filter_map(piece => suspects.get(piece)?.least).min_by(mesh.rank)
  least else sunken.get(1)?.start
}
