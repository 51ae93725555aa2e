// A closed surface that has no sheets, with all that's needed to judge it.
import ./body { Body }
import ./pieces { Pieces }
import ./sums { Relief }
import ./surfaces { Surface }

// A sum under this share of the cube of a body's size, or for inertia of its fifth power, may be
// just rounding.
pub const noise = 1e-12

// `signed` has a density of 1, and a negative mass if the surface is inside out.
pub data Shell { surface: read Surface, pieces: Pieces, signed: Body, relief: read Relief }

// `summed` is what `sums.integrate` makes of the surface.
pub fn Shell.new(surface: Surface, pieces: Pieces, summed: (Body, Relief)) -> Shell {
  Shell { surface, pieces, signed: summed.0, relief: summed.1 }
}
