// How a closed surface divides into pieces, and a glance at whether they can be measured as one.
import vectors { vec3 }
import ./fans { volume_under }
import ./joints { Split }
import ./mesh { Vec }
import ./sheets
import ./strip_list { Strip }
import ./surfaces { Address, Surface, bundle_size }

// The pieces of a closed surface that has no sheets.
//
// - `alike`: they all face the same way, as in most parts, so the corners needn't be joined.
//   `rough` has each triangle's piece, though a true piece may be cut into several, or is empty to
//   take them all as one.
// - `mixed`: some may be cavities, or inside out. `labels` has each triangle's true piece, and
//   `drawn` has those pieces' faces as they were modeled.
pub type Pieces = alike(rough: [u32]) | mixed(labels: [u32], drawn: read Split)

// For the surface that the split was made from.
pub fn Pieces.of(split: Split) -> Pieces { :mixed(split.labels, split) }

pub fn Pieces.labels(self) -> [u32] {
  match self {
    :alike(labels) | :mixed(labels, _) => labels
  }
}

inline fn volume_under_strip(surface: Surface, strip: Strip, apex: Vec) -> F64 {
  var volume = 0.0
  for index in 0..Int(strip.triangle_count) {
    volume += volume_under(surface.corners(strip.triangle(index)), apex)
  }

  volume
}

// `corners` is the sum of the piece's corners at its `first` point.
data Glimpse { first: Vec, volume: F64 = 0.0, corners: Vec = vec3(0.0, 0.0, 0.0) }

// Looks at each piece, but leaves the volume of the `main` one unfinished.
simd fn glimpse_each(surface: Surface, labels: [u32], main: u32) -> List<Glimpse> {
  var pieces = List<Glimpse>(), done: Size = 0, untried = Address { strip: 0, index: 0 }
  var path = List<Vec>()
  for position, strip in surface.strips {
    own = labels[done..][..strip.triangle_count]
    done += strip.triangle_count
    if own[0] == own[own.size - 1]
        and edit pieces.get(own[0]) is some(known)
        and not surface.bundles[position / bundle_size].holds(known.first) {
      if own[0] != main {
        known.volume += volume_under_strip(surface, strip, known.first)
      }

      continue
    }

    for index, label in own {
      corners = surface.corners(strip.triangle(index))
      if label == pieces.size { pieces.push(Glimpse { first: corners[0] }) }
      edit piece = pieces[label]
      piece.volume += volume_under(corners, piece.first)
      address = Address { strip: position, index }
      if not corners.has(piece.first) or address < untried { continue }
      untried = surface.trace(address, edit path)
      piece.corners += sheets.corners_at(path, piece.first)
    }
  }

  pieces
}

// What can be seen of a surface's pieces without joining its corners. `are_solid` is true if
// plainly none is a sheet, and `volumes` has the signed volumes of all but one.
pub type Glance { are_solid: Bool, volumes: List<F64> = [] }

// `labels` has each triangle's piece, or is empty if there's just one.
pub fn Glance.at(surface: Surface, labels: [u32]) -> Glance {
  if labels.is_empty() { return Glance { are_solid: sheets.has_solid_tip(surface) } }

  // Any piece would do, but this is likely to be the one with the most triangles.
  main = labels[labels.size / 2]
  var pieces = glimpse_each(surface, labels, main)
  are_solid = pieces.all(piece => sheets.shows_a_solid(piece.corners))
  _ = pieces.swap_remove(main)
  Glance { are_solid, volumes: pieces.map(piece => piece.volume) }
}

// True if the pieces are solids that all face the same way, so that they can be measured as one.
// `volume` is their signed total.
pub fn Glance.are_alike(self, volume: F64) -> Bool {
  // The last piece has what the others leave, which has to be more than the total's rounding.
  @are_solid
    and @volumes.all(one => one * volume > 0.0)
    and @volumes.sum().abs() <= volume.abs() * (1.0 - 1e-6)
}
