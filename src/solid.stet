// Decides whether a mesh encloses a solid, and only then gives it figures.
import extra/space
import ./body { Body }
import ./closure { are_counts_for, is_closed }
import ./edges { FaultyEdges }
import ./mesh { Bounds, Mesh, Vec }
import ./pieces
import ./seams { Seams }
import ./sheets
import ./sums
import ./surfaces { Surface }

// Why a mesh has no volume.
pub type Flaw =
  | empty
  | unclosed(List<FaultyEdges>)
  | inside_out_piece(near: Vec)
  | flat
  | tangled       // It passes through itself so far that no real solid has its figures.
  | out_of_range  // It's too large or too small for its figures to fit in a float.

// Only `measure` makes one. `shape` has a density of 1, so its mass is the volume.
pub type Solid { pub readonly shape: Body, pub readonly was_inside_out: Bool }

// Inertia grows as the fifth power of size, which stays well within a float between these.
const smallest_size = 1e-50
const largest_size = 1e50

// A sum under this share of the size's cube, or for inertia of its fifth power, may be just
// rounding.
const noise = 1e-12

// A real solid has its center inside its bounds, and has some width in every direction.
fn is_possible(shape: Body, bounds: Bounds) -> Bool {
  inertia = shape.inertia / bounds.longest_side().powi(5)
  half_trace = (inertia.x.x + inertia.y.y + inertia.z.z) / 2.0
  spread = space.Mat3.identity<F64>() * (half_trace + noise) - inertia
  is_positive_definite = spread.x.x > 0.0
    and spread.x.x * spread.y.y > spread.x.y * spread.y.x
    and spread.determinant() > 0.0

  is_positive_definite and shape.center.max(bounds.low).min(bounds.high) == shape.center
}

fn bounds_in_range(surface: Surface) -> Bounds {
  claim never fails :unclosed(_)
  claim if succeeds { result.longest_side() > 0.0 }

  bounds = surface.bounds() else fail Flaw.empty
  if not (smallest_size <= bounds.longest_side() <= largest_size) { fail Flaw.out_of_range }
  bounds
}

// Takes a closed surface with no sheets. `joined` is the same welded, or none if it's one piece.
fn measure_pieces(surface: Surface, joined: Mesh?) -> Solid {
  claim never fails :unclosed(_)
  claim if succeeds { result.shape.mass > 0.0 }

  bounds = bounds_in_range(surface)
  size = bounds.longest_side()
  least_volume = noise * size * size * size
  prove least_volume >= 0.0
  (signed, relief) = sums.integrate(surface, bounds.middle())
  stray = pieces.find_inside_out(surface, joined, relief, size, least_volume, signed.mass)
  if stray is some(near) { fail Flaw.inside_out_piece(near) }

  was_inside_out = signed.mass < 0.0
  shape = if was_inside_out { signed.denser(-1.0) } else { signed }
  if not (shape.mass > least_volume) { fail Flaw.flat }
  if not is_possible(shape, bounds) { fail Flaw.tangled }
  Solid { shape, was_inside_out }
}

// Fails with the Flaw of a mesh that has no volume.
pub fn measure(surface: Surface) -> Solid {
  claim (fails :unclosed(_)) == not is_closed(surface)
  claim if fails :unclosed(faults) { not faults.is_empty() and are_counts_for(surface, faults) }

  // Whatever a visit to every edge would find is given as the reason.
  claim if surface.welded() returns joined {
    if edges.find_faults(joined) returns faults {
      faults.is_empty() or (fails :unclosed(given) and identical(given, faults))
    }
  }

  claim if succeeds { result.shape.mass > 0.0 }

  Seams { faults, is_one_piece } = seams.inspect(surface)
  if not faults.is_empty() { fail Flaw.unclosed(faults) }
  _ = bounds_in_range(surface)  // Corners that overflow would look like a sheet's.

  // Joining every corner is slow, and the usual part has no need of it.
  if is_one_piece and sheets.has_solid_tip(surface) { return measure_pieces(surface, none) }
  joined = surface.welded()
  rest = sheets.remove_from(joined) else return measure_pieces(surface, joined)
  if rest.triangles.is_empty() { fail Flaw.flat }
  measure_pieces(Surface.of(rest), rest)
}
