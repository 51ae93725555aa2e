// Decides whether a mesh encloses a solid, and only then gives it figures. A mesh goes through the
// steps below in order, from `measure` down to `weigh`, and any of them can find a flaw.
import parallel
import extra/space
import ./body { Body }
import ./closure { are_counts_for, is_closed }
import ./closure_check { Inspection }
import ./copies
import ./edges { FaultyEdges }
import ./joints { Split }
import ./mesh { Bounds, Vec }
import ./pieces { Glance, Pieces }
import ./sheets
import ./shells { Shell, noise }
import ./skin { Skin, TiledFace }
import ./strays
import ./sums
import ./surfaces { Surface }

// Why a mesh has no volume. `sheet` is the least corner of any sheets that were left out.
pub type Flaw =
  | empty
  | unclosed(List<FaultyEdges>)
  | doubled_piece(at: Vec)
  | inside_out_piece(near: Vec)
  | flat(sheet: Vec?)
  | tangled       // It passes through itself so far that no real solid has its figures.
  | out_of_range  // It's too large or too small for its figures to fit in a float.

// Only this module makes one. `shape` has a density of 1, so its mass is the volume. `sheet` is the
// least corner of any sheets that were left out.
pub type Solid {
  pub readonly shape: Body,
  pub readonly was_inside_out: Bool,
  pub readonly sheet: Vec? = none,
}

// The same solid, scaled and then moved. `sheet` stays in the mesh's own units.
pub fn Solid.placed(self, scale: F64, offset: Vec) -> Solid {
  Solid { ..self, shape: @shape.placed(scale, offset) }
}

pub type Finding = measured(Solid) | flawed(Flaw)

// True of all that can become of a closed surface.
spec fn Finding.is_for_closed(self) -> Bool {
  match self {
    :measured(solid) => solid.shape.mass > 0.0
    :flawed(flaw) => flaw is not :unclosed(_)
  }
}

// Inertia grows as the fifth power of size, which stays well within a float between these.
const smallest_size = 1e-50
const largest_size = 1e50

// Takes a surface that has faces, and returns none if it's too large or too small.
fn bounds_in_range(surface: Surface) -> Bounds? {
  claim if result is some(bounds) { bounds.longest_side() > 0.0 }

  bounds = try surface.bounds()
  if smallest_size <= bounds.longest_side() <= largest_size { bounds } else { none }
}

// Faulty edges are the first reason that's given, and a copy is the second.
pub fn measure(surface: Surface) -> Finding {
  claim (result is :flawed(:unclosed(_))) == not is_closed(surface)
  claim if result is :flawed(:unclosed(faults)) {
    not faults.is_empty() and are_counts_for(surface, faults)
  }

  // Whatever a visit to every edge would find is given as the reason.
  claim if surface.welded() returns joined {
    if edges.find_faults(joined) returns faults {
      faults.is_empty() or (result is :flawed(:unclosed(given)) and identical(given, faults))
    }
  }

  claim if result is :measured(solid) { solid.shape.mass > 0.0 }

  // The search for copies goes on beside the rest, so that a sound part needn't wait for it.
  (finding, may_have_copy) =
    parallel.both_complete(() => measure_ignoring_copies(surface), () => copies.is_likely(surface))
  if may_have_copy
      and finding is not :flawed(:unclosed(_))
      and copies.find(surface.welded()) is some(at) {
    return :flawed(:doubled_piece(at))
  }

  finding
}

fn measure_ignoring_copies(surface: Surface) -> Finding {
  Inspection { faults, labels } = closure_check.inspect(surface)
  if not faults.is_empty() { return :flawed(:unclosed(faults)) }
  if surface.strips.is_empty() { return :flawed(:empty) }
  sort_out_pieces(surface, labels)
}

// Takes a closed surface, and the labels that checking its edges gave it.
fn sort_out_pieces(surface: Surface, rough: [u32]) -> Finding {
  claim result.is_for_closed()

  // This comes first, since corners that overflow would look like a sheet's.
  bounds = bounds_in_range(surface) else return :flawed(:out_of_range)
  (summed, glance) = parallel.both_complete(
    () => sums.integrate(surface, bounds.middle()),
    () => Glance.at(surface, rough),
  )

  // Joining every corner is slow, and the usual part has no need of it.
  if glance.are_alike(summed.0.mass) {
    return pick_fans_or_tiles(Shell(surface, :alike(rough), summed))
  }

  split = Split(surface.welded(), rough)
  is_sheet = sheets.find(split)
  if is_sheet.has(true) { return leave_out_sheets(split, is_sheet) }
  pick_fans_or_tiles(Shell(surface, Pieces.of(split), summed))
}

fn leave_out_sheets(split: Split, is_sheet: [Bool]) -> Finding {
  claim result.is_for_closed()

  sheet = split.least_corner(piece => is_sheet[piece])
  if not is_sheet.has(false) { return :flawed(:flat(sheet)) }
  rest = split.without(is_sheet)
  surface = Surface.of(rest.whole)
  bounds = bounds_in_range(surface) else return :flawed(:out_of_range)
  summed = sums.integrate(surface, bounds.middle())
  finding = pick_fans_or_tiles(Shell(surface, Pieces.of(rest), summed))
  match finding {
    :measured(solid) => :measured(Solid { ..solid, sheet })
    :flawed(:flat(_)) => :flawed(:flat(sheet))
    :flawed(_) => finding
  }
}

// The ways to split a part's faces into triangles.
type Triangles =
  | fans        // around each face's first corner
  | tiles       // the same, but concave faces get triangles that stay inside them
  | seam_tiles  // so do the faces on a seam, which then has no gap. Finding those is slow

// Says which triangles decide. `are_flat` is true if no face with tiles is warped.
fn deciding(pieces: Pieces, are_flat: Bool, by_fans: Finding, by_tiles: Finding) -> Triangles {
  match (pieces, by_fans, by_tiles) {
    // A face is taken to be its fan wherever that makes the same kind of solid.
    (_, :measured(one), :measured(other)) if one.was_inside_out == other.was_inside_out => :fans

    // A fan only shows a false fold if it's warped, or if there's a cavity for it to line up with.
    (:alike(_), :flawed(:inside_out_piece(_)), _) if are_flat => :fans

    // The piece may be a cavity that has a corner in a seam's gap.
    (:mixed(_, _), _, :flawed(:inside_out_piece(_))) => :seam_tiles
    else => :tiles
  }
}

fn pick_fans_or_tiles(shell: Shell) -> Finding {
  claim result.is_for_closed()

  size = bounds_in_range(shell.surface)?.longest_side() else return :flawed(:out_of_range)
  (by_fans, (by_any_tiles, are_flat)) = parallel.both_complete(
    () => weigh(shell),
    () => {
      faces = skin.tile_concave_faces(shell.surface, shell.relief, size)
      (weigh_tiled(shell, faces), skin.are_flat(faces))
    },
  )

  by_tiles = by_any_tiles else by_fans
  match deciding(shell.pieces, are_flat, by_fans, by_tiles) {
    :fans => by_fans
    :tiles => by_tiles

    // These can only clear a part. If they don't, the flaw is the one that the tiles found.
    :seam_tiles => {
      faces = skin.tile_seams_and_concave_faces(shell.surface, size)
      if weigh_tiled(shell, faces) is some(:measured(solid)) { :measured(solid) } else { by_tiles }
    }
  }
}

// Weighs the shell with tiles in place of the fans of these faces, or returns none if there are
// none.
fn weigh_tiled(shell: Shell, faces: [TiledFace]) -> Finding? {
  claim if result is some(finding) { finding.is_for_closed() }

  if faces.is_empty() { return none }

  // A piece faces the same way by its tiles as by its fans, unless it's thin and bent.
  stay_alike = shell.pieces is :alike(rough) and (rough.is_empty() or skin.are_flat(faces))
  tiled = Skin.of(shell.surface, if stay_alike { [] } else { shell.pieces.labels() }, faces)
  summed = sums.integrate(tiled.surface, (try shell.surface.bounds()).middle())
  match shell.pieces {
    :mixed(_, drawn) => weigh(Shell(tiled.surface, :mixed(tiled.labels, drawn), summed))
    :alike(_) if stay_alike or Glance.at(tiled.surface, tiled.labels).are_alike(summed.0.mass) => {
      weigh(Shell(tiled.surface, :alike(tiled.labels), summed))
    }
    :alike(rough) => {
      drawn = Split(shell.surface.welded(), rough)
      retiled = Skin.of(shell.surface, drawn.labels, faces)
      weigh(Shell(retiled.surface, :mixed(retiled.labels, drawn), summed))
    }
  }
}

// Gives a shell the figures of its triangles, if they make a solid.
fn weigh(shell: Shell) -> Finding {
  claim result.is_for_closed()

  bounds = bounds_in_range(shell.surface) else return :flawed(:out_of_range)
  size = bounds.longest_side()
  least_volume = noise * size * size * size
  prove least_volume >= 0.0
  if strays.find(shell, size) is some(near) { return :flawed(:inside_out_piece(near)) }

  was_inside_out = shell.signed.mass < 0.0
  shape = if was_inside_out { shell.signed.denser(-1.0) } else { shell.signed }
  if not (shape.mass > least_volume) { return :flawed(:flat(none)) }
  if not is_possible(shape, bounds) { return :flawed(:tangled) }
  :measured(Solid { shape, was_inside_out })
}

// A real solid has its center inside its bounds, and has some width in every direction.
fn is_possible(shape: Body, bounds: Bounds) -> Bool {
  inertia = shape.inertia / bounds.longest_side().powi(5)
  half_trace = (inertia.x.x + inertia.y.y + inertia.z.z) / 2.0
  spread = space.Mat3.identity<F64>() * (half_trace + noise) - inertia
  is_positive_definite = spread.x.x > 0.0
    and spread.x.x * spread.y.y > spread.x.y * spread.y.x
    and spread.determinant() > 0.0

  is_positive_definite and shape.center.max(bounds.low).min(bounds.high) == shape.center
}
