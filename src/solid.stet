// Decides whether a mesh encloses a solid, and only then gives it figures.
import parallel
import extra/space
import ./body { Body }
import ./closure { are_counts_for, is_closed }
import ./copies
import ./edges { FaultyEdges }
import ./joints { Split }
import ./mesh { Bounds, Vec }
import ./pieces { Glance }
import ./closure_check { Inspection }
import ./sheets
import ./skin { TiledFace, Skin }
import ./strays
import ./sums { Relief }
import ./surfaces { Surface }

// Why a mesh has no volume. `sheet` is as a Solid has it.
pub type Flaw =
  | empty
  | unclosed(List<FaultyEdges>)
  | doubled_piece(at: Vec)
  | inside_out_piece(near: Vec)
  | flat(sheet: Vec?)
  | tangled       // It passes through itself so far that no real solid has its figures.
  | out_of_range  // It's too large or too small for its figures to fit in a float.

// Only `measure` makes one. `shape` has a density of 1, so its mass is the volume. `sheet` is the
// least corner of any sheets that were left out.
pub type Solid {
  pub readonly shape: Body,
  pub readonly was_inside_out: Bool,
  pub readonly sheet: Vec? = none,
}

// Inertia grows as the fifth power of size, which stays well within a float between these.
const smallest_size = 1e-50
const largest_size = 1e50

// A sum under this share of the size's cube, or for inertia of its fifth power, may be just
// rounding.
const noise = 1e-12

// A real solid has its center inside its bounds, and has some width in every direction.
fn is_possible(shape: Body, bounds: Bounds) -> Bool {
  inertia = shape.inertia / bounds.longest_side().powi(5)
  half_trace = (inertia.x.x + inertia.y.y + inertia.z.z) / 2.0
  spread = space.Mat3.identity<F64>() * (half_trace + noise) - inertia
  is_positive_definite = spread.x.x > 0.0
    and spread.x.x * spread.y.y > spread.x.y * spread.y.x
    and spread.determinant() > 0.0

  is_positive_definite and shape.center.max(bounds.low).min(bounds.high) == shape.center
}

fn bounds_in_range(surface: Surface) -> Bounds {
  claim never fails :unclosed(_)
  claim if succeeds { result.longest_side() > 0.0 }

  bounds = surface.bounds() else fail Flaw.empty
  if not (smallest_size <= bounds.longest_side() <= largest_size) { fail Flaw.out_of_range }
  bounds
}

// Takes a closed surface with no sheets, or its skin. `labels` and `split` are as `strays.find`
// has them, and `summed` is what `sums.integrate` makes of the surface.
fn measure_triangles(
  surface: Surface,
  labels: [u32],
  split: Split?,
  summed: (Body, Relief),
) -> Solid {
  claim never fails :unclosed(_)
  claim if succeeds { result.shape.mass > 0.0 }

  bounds = bounds_in_range(surface)
  size = bounds.longest_side()
  least_volume = noise * size * size * size
  prove least_volume >= 0.0
  (signed, relief) = summed
  stray = strays.find(surface, labels, split, relief, size, noise, signed.mass)
  if stray is some(near) { fail Flaw.inside_out_piece(near) }

  was_inside_out = signed.mass < 0.0
  shape = if was_inside_out { signed.denser(-1.0) } else { signed }
  if not (shape.mass > least_volume) { fail Flaw.flat(none) }
  if not is_possible(shape, bounds) { fail Flaw.tangled }
  Solid { shape, was_inside_out }
}

type Outcome = measured(Solid) | flawed(Flaw)

// True of all that can become of a closed surface.
spec fn Outcome.is_for_closed(self) -> Bool {
  match self {
    :measured(solid) => solid.shape.mass > 0.0
    :flawed(flaw) => flaw is not :unclosed(_)
  }
}

fn judge(surface: Surface, labels: [u32], split: Split?, summed: (Body, Relief)) -> Outcome {
  claim result.is_for_closed()

  :measured(measure_triangles(surface, labels, split, summed) catch flaw { return :flawed(flaw) })
}

// Returns none if there are no tiled faces. `labels` and `split` are as `measure_pieces` has them.
fn judge_skin(surface: Surface, labels: [u32], split: Split?, faces: [TiledFace]) -> Outcome? {
  claim if result is some(outcome) { outcome.is_for_closed() }

  if faces.is_empty() { return none }

  // A piece faces the same way by its tiles as by its fans, unless it's thin and bent.
  stay_alike = split is none and (labels.is_empty() or skin.are_flat(faces))
  tiled = Skin.of(surface, if stay_alike { [] } else { labels }, faces)
  summed = sums.integrate(tiled.surface, (try surface.bounds()).middle())
  if stay_alike
      or split is not none
      or Glance.at(tiled.surface, tiled.labels).are_alike(summed.0.mass) {
    return judge(tiled.surface, tiled.labels, split, summed)
  }

  joined = Split(surface.welded(), labels)
  retiled = Skin.of(surface, joined.labels, faces)
  judge(retiled.surface, retiled.labels, joined, summed)
}

// The tiles say whether a part is sound. But a face is taken to be its fan wherever that makes the
// same kind of solid, and a fold in the fans counts if it `is_fold_real`.
fn settle(by_fans: Outcome, by_tiles: Outcome, is_fold_real: Bool) -> Outcome {
  claim identical(result, by_fans) or identical(result, by_tiles)

  do_fans_stand = match (by_fans, by_tiles) {
    (:measured(one), :measured(other)) => one.was_inside_out == other.was_inside_out
    (:flawed(:inside_out_piece(_)), _) => is_fold_real
    else => false
  }

  if do_fans_stand { by_fans } else { by_tiles }
}

// Takes a closed surface with no sheets. `split` is the same, or none if its pieces are alike.
// `labels` is the split's, or else as `Inspection` has it. `summed` is from `sums.integrate`.
fn measure_pieces(surface: Surface, labels: [u32], split: Split?, summed: (Body, Relief)) -> Solid {
  claim never fails :unclosed(_)
  claim if succeeds { result.shape.mass > 0.0 }

  size = bounds_in_range(surface).longest_side()
  (by_fans, (by_tiles, are_flat)) = parallel.both_complete(
    () => judge(surface, labels, split, summed),
    () => {
      faces = skin.tile_concave_faces(surface, summed.1, size)
      (judge_skin(surface, labels, split, faces), skin.are_flat(faces))
    },
  )

  // A fan can only mislead if it's warped, or if there's a cavity for it to line up with.
  outcome = settle(by_fans, by_tiles else by_fans, are_flat and split is none)

  // Only a cavity minds a gap in a seam, and seams are slow to find.
  if outcome is :flawed(:inside_out_piece(_))
      and split is not none
      and judge_skin(surface, labels, split, skin.tile_seams_and_concave_faces(surface, size))
        is some(:measured(solid)) {
    return solid
  }

  match outcome {
    :measured(solid) => solid
    :flawed(flaw) => fail flaw
  }
}

// Fails with the Flaw of a mesh that has no volume.
pub fn measure(surface: Surface) -> Solid {
  claim (fails :unclosed(_)) == not is_closed(surface)
  claim if fails :unclosed(faults) { not faults.is_empty() and are_counts_for(surface, faults) }

  // Whatever a visit to every edge would find is given as the reason.
  claim if surface.welded() returns joined {
    if edges.find_faults(joined) returns faults {
      faults.is_empty() or (fails :unclosed(given) and identical(given, faults))
    }
  }

  claim if succeeds { result.shape.mass > 0.0 }

  // The search for copies goes on beside the rest, so that a sound part needn't wait for it.
  (outcome, may_have_copy) =
    parallel.both_complete(() => try_to_measure(surface), () => copies.is_likely(surface))
  if may_have_copy
      and outcome is not :flawed(:unclosed(_))
      and copies.find(surface.welded()) is some(at) {
    fail Flaw.doubled_piece(at)
  }

  match outcome {
    :measured(solid) => solid
    :flawed(flaw) => fail flaw
  }
}

// Takes no notice of copies.
fn try_to_measure(surface: Surface) -> Outcome {
  Inspection { faults, labels } = closure_check.inspect(surface)
  if not faults.is_empty() { return :flawed(:unclosed(faults)) }
  :measured(measure_closed(surface, labels) catch flaw { return :flawed(flaw) })
}

// `labels` is as `Inspection` has it.
fn measure_closed(surface: Surface, labels: [u32]) -> Solid {
  claim never fails :unclosed(_)
  claim if succeeds { result.shape.mass > 0.0 }

  bounds = bounds_in_range(surface)  // Corners that overflow would look like a sheet's.
  (summed, glance) = parallel.both_complete(
    () => sums.integrate(surface, bounds.middle()),
    () => Glance.at(surface, labels),
  )

  // Joining every corner is slow, and the usual part has no need of it.
  if glance.are_alike(summed.0.mass) { return measure_pieces(surface, labels, none, summed) }
  split = Split(surface.welded(), labels)
  is_sheet = sheets.find(split)
  if not is_sheet.has(true) { return measure_pieces(surface, split.labels, split, summed) }
  sheet = split.least_corner(piece => is_sheet[piece])
  if not is_sheet.has(false) { fail Flaw.flat(sheet) }
  rest = split.without(is_sheet)
  solids = Surface.of(rest.whole)
  rest_summed = sums.integrate(solids, bounds_in_range(solids).middle())
  solid = measure_pieces(solids, rest.labels, rest, rest_summed) catch :flat(_) {
    fail Flaw.flat(sheet)
  }

  Solid { ..solid, sheet }
}
