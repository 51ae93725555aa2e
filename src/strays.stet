// Finds a piece of a closed mesh that's inside out, as a mirrored wing often is. Its edges
// are sound, but the sums would subtract its volume. That's only right for a cavity, which faces
// inward too, but lies within the rest of the solid.
import ./casting { Ray }
import ./cavities { Census }
import ./mesh { Vec }
import ./samples
import ./shells { Shell }

// Returns the least corner of any piece that faces the other way from the largest one and isn't a
// cavity, or else a point of a fold. `size` is the shell's longest side.
pub fn find(shell: Shell, size: F64) -> Vec? {
  Shell { surface, pieces, relief, .. } = shell
  census = Census.of(shell, size)
  Census { outward, suspects } = census

  // The samples are for folds, and for a suspect that crosses the wall between its extremes.
  height = samples.clearance * size * outward
  sampled = if suspects.any((_, suspect) => suspect.touches) {
    samples.drawn_by_lot(surface, relief, size, height)
  } else {
    samples.spread_evenly(surface, relief, size, height)
  }

  var rays = sampled.map(sample => Ray(sample.at, none))
  for piece, suspect in suspects {
    for start in suspect.test_points() { rays.push(Ray(start, piece)) }
  }

  wrong = casting.find_wrong(rays, surface, pieces.labels(), ray => {
    depth = F64(ray.depth) * outward
    if ray.piece is none { depth < 0.0 } else { depth <= 0.0 }
  })

  (tested, sunken) =
    (wrong.filter(ray => ray.piece is not none), wrong.filter(ray => ray.piece is none))
  var strays = census.off_seams(tested, shell, size)

  // One sample alone may have hit a speck that makes no difference.
  if strays.is_empty() and sunken.size > 1 {
    strays = sunken.filter_map(ray => pieces.labels().get(sampled[ray.index].triangle))
  }

  least = strays.filter_map(piece => suspects.get(piece)?.least).min_by(mesh.rank)
  least else sunken.get(1)?.start
}
