// Decides whether a mesh encloses a solid, and only then gives it figures.
import parallel
import extra/space
import ./body { Body }
import ./closure { are_counts_for, is_closed }
import ./closure_check { Inspection }
import ./copies
import ./edges { FaultyEdges }
import ./joints { Split }
import ./mesh { Bounds, Vec }
import ./pieces { Glance, Pieces }
import ./sheets
import ./shells { Shell, noise }
import ./skin { Skin, TiledFace }
import ./strays
import ./sums
import ./surfaces { Surface }

// Why a mesh has no volume. `sheet` is as a Solid has it.
pub type Flaw =
  | empty
  | unclosed(List<FaultyEdges>)
  | doubled_piece(at: Vec)
  | inside_out_piece(near: Vec)
  | flat(sheet: Vec?)
  | tangled       // It passes through itself so far that no real solid has its figures.
  | out_of_range  // It's too large or too small for its figures to fit in a float.

// Only `measure` makes one. `shape` has a density of 1, so its mass is the volume. `sheet` is the
// least corner of any sheets that were left out.
pub type Solid {
  pub readonly shape: Body,
  pub readonly was_inside_out: Bool,
  pub readonly sheet: Vec? = none,
}

// Inertia grows as the fifth power of size, which stays well within a float between these.
const smallest_size = 1e-50
const largest_size = 1e50

// A real solid has its center inside its bounds, and has some width in every direction.
fn is_possible(shape: Body, bounds: Bounds) -> Bool {
  inertia = shape.inertia / bounds.longest_side().powi(5)
  half_trace = (inertia.x.x + inertia.y.y + inertia.z.z) / 2.0
  spread = space.Mat3.identity<F64>() * (half_trace + noise) - inertia
  is_positive_definite = spread.x.x > 0.0
    and spread.x.x * spread.y.y > spread.x.y * spread.y.x
    and spread.determinant() > 0.0

  is_positive_definite and shape.center.max(bounds.low).min(bounds.high) == shape.center
}

fn bounds_in_range(surface: Surface) -> Bounds {
  claim never fails :unclosed(_)
  claim if succeeds { result.longest_side() > 0.0 }

  bounds = surface.bounds() else fail Flaw.empty
  if not (smallest_size <= bounds.longest_side() <= largest_size) { fail Flaw.out_of_range }
  bounds
}

fn measure_triangles(shell: Shell) -> Solid {
  claim never fails :unclosed(_)
  claim if succeeds { result.shape.mass > 0.0 }

  bounds = bounds_in_range(shell.surface)
  size = bounds.longest_side()
  least_volume = noise * size * size * size
  prove least_volume >= 0.0
  if strays.find(shell, size) is some(near) { fail Flaw.inside_out_piece(near) }

  was_inside_out = shell.signed.mass < 0.0
  shape = if was_inside_out { shell.signed.denser(-1.0) } else { shell.signed }
  if not (shape.mass > least_volume) { fail Flaw.flat(none) }
  if not is_possible(shape, bounds) { fail Flaw.tangled }
  Solid { shape, was_inside_out }
}

type Outcome = measured(Solid) | flawed(Flaw)

// True of all that can become of a closed surface.
spec fn Outcome.is_for_closed(self) -> Bool {
  match self {
    :measured(solid) => solid.shape.mass > 0.0
    :flawed(flaw) => flaw is not :unclosed(_)
  }
}

fn judge(shell: Shell) -> Outcome {
  claim result.is_for_closed()

  :measured(measure_triangles(shell) catch flaw { return :flawed(flaw) })
}

// Returns none if there are no tiled faces.
fn judge_skin(shell: Shell, faces: [TiledFace]) -> Outcome? {
  claim if result is some(outcome) { outcome.is_for_closed() }

  if faces.is_empty() { return none }

  // A piece faces the same way by its tiles as by its fans, unless it's thin and bent.
  stay_alike = shell.pieces is :alike(rough) and (rough.is_empty() or skin.are_flat(faces))
  tiled = Skin.of(shell.surface, if stay_alike { [] } else { shell.pieces.labels() }, faces)
  summed = sums.integrate(tiled.surface, (try shell.surface.bounds()).middle())
  match shell.pieces {
    :mixed(_, drawn) => judge(Shell(tiled.surface, :mixed(tiled.labels, drawn), summed))
    :alike(_) if stay_alike or Glance.at(tiled.surface, tiled.labels).are_alike(summed.0.mass) => {
      judge(Shell(tiled.surface, :alike(tiled.labels), summed))
    }
    :alike(rough) => {
      drawn = Split(shell.surface.welded(), rough)
      retiled = Skin.of(shell.surface, drawn.labels, faces)
      judge(Shell(retiled.surface, :mixed(retiled.labels, drawn), summed))
    }
  }
}

// The tiles say whether a part is sound. But a face is taken to be its fan wherever that makes the
// same kind of solid, and a fold in the fans counts if it `is_fold_real`.
fn settle(by_fans: Outcome, by_tiles: Outcome, is_fold_real: Bool) -> Outcome {
  claim identical(result, by_fans) or identical(result, by_tiles)

  do_fans_stand = match (by_fans, by_tiles) {
    (:measured(one), :measured(other)) => one.was_inside_out == other.was_inside_out
    (:flawed(:inside_out_piece(_)), _) => is_fold_real
    else => false
  }

  if do_fans_stand { by_fans } else { by_tiles }
}

fn measure_pieces(shell: Shell) -> Solid {
  claim never fails :unclosed(_)
  claim if succeeds { result.shape.mass > 0.0 }

  size = bounds_in_range(shell.surface).longest_side()
  (by_fans, (by_tiles, are_flat)) = parallel.both_complete(
    () => judge(shell),
    () => {
      faces = skin.tile_concave_faces(shell.surface, shell.relief, size)
      (judge_skin(shell, faces), skin.are_flat(faces))
    },
  )

  // A fan can only mislead if it's warped, or if there's a cavity for it to line up with.
  outcome = settle(by_fans, by_tiles else by_fans, are_flat and shell.pieces is :alike(_))

  // Only a cavity minds a gap in a seam, and seams are slow to find.
  if outcome is :flawed(:inside_out_piece(_))
      and shell.pieces is :mixed(_, _)
      and judge_skin(shell, skin.tile_seams_and_concave_faces(shell.surface, size))
        is some(:measured(solid)) {
    return solid
  }

  match outcome {
    :measured(solid) => solid
    :flawed(flaw) => fail flaw
  }
}

// Fails with the Flaw of a mesh that has no volume.
pub fn measure(surface: Surface) -> Solid {
  claim (fails :unclosed(_)) == not is_closed(surface)
  claim if fails :unclosed(faults) { not faults.is_empty() and are_counts_for(surface, faults) }

  // Whatever a visit to every edge would find is given as the reason.
  claim if surface.welded() returns joined {
    if edges.find_faults(joined) returns faults {
      faults.is_empty() or (fails :unclosed(given) and identical(given, faults))
    }
  }

  claim if succeeds { result.shape.mass > 0.0 }

  // The search for copies goes on beside the rest, so that a sound part needn't wait for it.
  (outcome, may_have_copy) =
    parallel.both_complete(() => try_to_measure(surface), () => copies.is_likely(surface))
  if may_have_copy
      and outcome is not :flawed(:unclosed(_))
      and copies.find(surface.welded()) is some(at) {
    fail Flaw.doubled_piece(at)
  }

  match outcome {
    :measured(solid) => solid
    :flawed(flaw) => fail flaw
  }
}

// Takes no notice of copies.
fn try_to_measure(surface: Surface) -> Outcome {
  Inspection { faults, labels } = closure_check.inspect(surface)
  if not faults.is_empty() { return :flawed(:unclosed(faults)) }
  :measured(measure_closed(surface, labels) catch flaw { return :flawed(flaw) })
}

// `labels` is as `Inspection` has it.
fn measure_closed(surface: Surface, labels: [u32]) -> Solid {
  claim never fails :unclosed(_)
  claim if succeeds { result.shape.mass > 0.0 }

  bounds = bounds_in_range(surface)  // Corners that overflow would look like a sheet's.
  (summed, glance) = parallel.both_complete(
    () => sums.integrate(surface, bounds.middle()),
    () => Glance.at(surface, labels),
  )

  // Joining every corner is slow, and the usual part has no need of it.
  if glance.are_alike(summed.0.mass) {
    return measure_pieces(Shell(surface, :alike(labels), summed))
  }

  split = Split(surface.welded(), labels)
  is_sheet = sheets.find(split)
  if not is_sheet.has(true) {
    return measure_pieces(Shell(surface, Pieces.of(split), summed))
  }

  sheet = split.least_corner(piece => is_sheet[piece])
  if not is_sheet.has(false) { fail Flaw.flat(sheet) }
  rest = split.without(is_sheet)
  solids = Surface.of(rest.whole)
  rest_summed = sums.integrate(solids, bounds_in_range(solids).middle())
  solid = measure_pieces(Shell(solids, Pieces.of(rest), rest_summed)) catch :flat(_) {
    fail Flaw.flat(sheet)
  }

  Solid { ..solid, sheet }
}
