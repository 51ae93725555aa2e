// Judges the pieces that face the other way from the largest. One that lies within the rest of the
// solid is a cavity.
import vectors { vec3 }
import ./casting { Ray, label_of }
import ./fans { volume_under }
import ./joints { Split }
import ./mesh { Bounds, Vec }
import ./shells { Shell, noise }
import ./surfaces { Surface }

// Returns each piece's signed volume.
simd fn volumes_of(surface: Surface, labels: [u32], piece_count: Size) -> List<F64> {
  var firsts = List<Vec>(), volumes = List.filled(piece_count, 0.0)
  surface.each_triangle((index, corners) => {
    piece = label_of(labels, index)
    if piece == firsts.size { firsts.push(corners[0]) }
    volumes[piece] += volume_under(corners, firsts[piece])
  })

  volumes
}

// A piece that faces the other way from the largest. `least` is its least corner, and `touches`
// says whether it shares any. For each axis, `extremes` has the first and the last of its lowest
// points, and of its highest, which makes all eight corners of a box.
pub data Suspect { least: Vec, extremes: [Vec; 12], touches: Bool = false }

inline fn Suspect.widen(edit self, point: Vec) {
  for index in 0..12 {
    (axis, along, across) = (index / 4, 1.0 - F64(index & 2), 1.0 - 2.0 * F64(index & 1))
    step = point - @extremes[index]
    lead = along * step.component(axis)
    if lead > 0.0 { continue }
    ties = (across * step.component((axis + 1) % 3), across * step.component((axis + 2) % 3))
    if lead < 0.0 or ties < (0.0, 0.0) { @extremes[index] = point }
  }
}

fn Suspect.longest_side(self) -> F64 {
  var bounds = Bounds { low: @extremes[0], high: @extremes[0] }
  for point in @extremes { bounds.widen(point, point) }
  bounds.longest_side()
}

// The share of the way to a suspect's middle that takes a point off the wall.
const inset = 1e-5

// The points that have to be inside the rest of the part, if it's a cavity. One that's on a corner
// may also lie along the wall there, so its points are drawn in a little.
pub fn Suspect.test_points(self) -> List<Vec> {
  var points = List<Vec>()
  for point in @extremes { points.push_unique(point) }
  if not @touches { return points }
  var middle = vec3(0.0, 0.0, 0.0)
  for point in points { middle += point / F64(points.size) }
  points.map(point => point.mix(middle, inset))
}

fn describe_suspects(split: Split, is_suspect: [Bool]) -> Map<u32, Suspect> {
  points = split.whole.points
  var suspects = Map<u32, Suspect>(), is_done = List.filled(points.size, false)
  split.each_corner(
    face => is_suspect[split.piece_of(face)],
    (piece, _, at, after) => {
      is_shared = split.is_shared[at]
      if replace(edit is_done[at], true) and not is_shared { return }

      // A shared corner is on the wall, so the middles of its edges stand for it.
      point = if is_shared { (points[at] + points[after]) / 2.0 } else { points[at] }
      edit suspect =
        suspects.get_or_insert_by(piece, () => Suspect { least: points[at], extremes: [point; 12] })
      suspect.widen(point)
      if is_shared { suspect.touches = true }
      if mesh.rank(points[at]) < mesh.rank(suspect.least) { suspect.least = points[at] }
    },
  )

  suspects
}

// `outward` is the sign of the largest piece's volume. `suspects` are by their labels.
pub data Census { outward: F64, suspects: Map<u32, Suspect> = Map() }

// Each triangle's term in a sum of volumes is off by less than this share of what's added up.
const rounding_per_triangle = 1e-14

// The signed volume of a shell whose pieces are alike, with a sign that can be trusted.
fn sure_volume(shell: Shell, size: F64) -> F64 {
  Shell { surface, signed, relief, .. } = shell

  // A volume that's over this has the same sign however it's added up.
  rounding =
    rounding_per_triangle * F64(surface.triangle_count) * size * (size * size + relief.area)
  if signed.mass.abs() > rounding { signed.mass } else { volumes_of(surface, [], 1)[0] }
}

// `size` is the shell's longest side. A piece whose volume may be just rounding faces neither way.
pub fn Census.of(shell: Shell, size: F64) -> Census {
  :mixed(labels, split) = shell.pieces
    else return Census { outward: if sure_volume(shell, size) < 0.0 { -1.0 } else { 1.0 } }

  volumes = volumes_of(shell.surface, labels, split.piece_count)

  // Of two mirror images, it's the inside-out one that's blamed, however their sums are rounded.
  (lowest, highest) = (volumes.min() else 0.0, volumes.max() else 0.0)
  outward = if -lowest > highest * (1.0 + 1e-9) { -1.0 } else { 1.0 }
  var suspects = describe_suspects(split, volumes.map(volume => volume * outward < 0.0))
  suspects.retain((piece, suspect) => volumes[piece].abs() > noise * suspect.longest_side().powi(3))
  Census { outward, suspects }
}

// Three ways to step off a seam, which don't line up with the axes or lie in one plane.
const steps: [Vec; 3] = [vec3(0.9, 0.31, 0.23), vec3(-0.29, 0.9, 0.37), vec3(-0.19, -0.41, 0.9)]

// A step is this share of the part's size, which crosses a seam that rounding has opened. But it's
// no more than the second share of the cavity's size, so that a speck in a real gap doesn't pass.
const step_for_part = 2e-5
const step_for_cavity = 0.01

// Takes test points that aren't inside the rest of the part, and returns the pieces of those that
// aren't on a seam either. That's in neither of two closed halves, but has one on each side.
pub fn Census.off_seams(self, rays: [Ray], shell: Shell, size: F64) -> List<u32> {
  var probes = List<Ray>(), strays = List<u32>()
  for ray in rays {
    suspect = @suspects[ray.piece else panic("a test point has a piece")]
    length = min(step_for_part * size, step_for_cavity * suspect.longest_side())
    for step in steps {
      for along in [length, -length] { probes.push(Ray(ray.start + step * along, ray.piece)) }
    }
  }

  var is_inside = List.filled(probes.size, true)
  outside = casting.find_wrong(
    probes,
    shell.surface,
    shell.pieces.labels(),
    probe => F64(probe.depth) * @outward <= 0.0,
  )
  for probe in outside { is_inside[probe.index] = false }
  for index, around in is_inside.chunks(2 * steps.size) {
    is_on_seam = around.chunks(2).any(sides => sides[0] and sides[1])
    if not is_on_seam and rays[index].piece is some(piece) { strays.push(piece) }
  }

  strays
}
