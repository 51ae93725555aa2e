// Finds a piece of a closed mesh that's inside out, as a mirrored wing often is. Its edges
// are sound, but the sums would subtract its volume. That's only right for a cavity, which faces
// inward too, but lies within the rest of the solid.
import ./casting { Ray }
import ./cavities { Census }
import ./joints { Split }
import ./mesh { Vec }
import ./samples
import ./sums { Relief }
import ./surfaces { Surface }

// Each triangle's term in a sum of volumes is off by less than this share of what's added up.
const rounding_per_triangle = 1e-14

// Returns the least corner of any piece that faces the other way from the largest one and isn't a
// cavity, or else a point of a fold. `size` is the surface's longest side, and `volume` is signed.
// A piece whose volume is under `noise` times the cube of its own size faces neither way. `split`
// may be none if the pieces are alike. Otherwise `labels` has each triangle's piece in it.
pub fn find(
  surface: Surface,
  labels: [u32],
  split: Split?,
  relief: Relief,
  size: F64,
  noise: F64,
  volume: F64,
) -> Vec? {
  // A volume that's over this has the same sign however it's added up.
  rounding =
    rounding_per_triangle * F64(surface.triangle_count) * size * (size * size + relief.area)
  census = if split is some(known) {
    cavities.take_census(surface, labels, known, noise)
  } else if volume.abs() > rounding {
    Census { outward: if volume < 0.0 { -1.0 } else { 1.0 } }
  } else {
    cavities.take_census(surface, [], Split(surface.welded(), []), noise)
  }

  Census { outward, suspects } = census

  // The samples are for folds, and for a suspect that crosses the wall between its extremes.
  height = samples.clearance * size * outward
  sampled = if suspects.any((_, suspect) => suspect.touches) {
    samples.drawn_by_lot(surface, relief, size, height)
  } else {
    samples.spread_evenly(surface, relief, size, height)
  }

  var rays = sampled.map(sample => Ray(sample.at, none))
  for piece, suspect in suspects {
    for start in suspect.test_points() { rays.push(Ray(start, piece)) }
  }

  wrong = casting.find_wrong(rays, surface, labels, ray => {
    depth = F64(ray.depth) * outward
    if ray.piece is none { depth < 0.0 } else { depth <= 0.0 }
  })

  (tested, sunken) =
    (wrong.filter(ray => ray.piece is not none), wrong.filter(ray => ray.piece is none))
  var strays = cavities.off_seams(tested, surface, labels, census, size)

  // One sample alone may have hit a speck that makes no difference.
  if strays.is_empty() and sunken.size > 1 {
    strays = sunken.filter_map(ray => labels.get(sampled[ray.index].triangle))
  }

  least = strays.filter_map(piece => suspects.get(piece)?.least).min_by(mesh.rank)
  least else sunken.get(1)?.start
}
