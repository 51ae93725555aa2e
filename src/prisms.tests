// Random prisms for tests, whose ends are flat faces of awkward shapes.
import math { tau }
import random { Rng }
import vectors { vec3 }
import extra/space
import ./mesh { Vec }
import ./shapes { Faces, box, inside_out, moved, quad_box, starting_at, triangles_of }

// One surface, twice over: as the faces that a modeler drew, and as triangles that cover just
// those. The triangles are known from how the shape was made, and not by splitting the faces.
pub data Drawing { outlines: Faces, skin: Faces }

pub fn Drawing.moved(self, move: fn(Vec) -> Vec) -> Drawing {
  Drawing { outlines: moved(@outlines, move), skin: moved(@skin, move) }
}

// As a file with this many decimal places would have it.
pub fn Drawing.rounded(self, places: Int) -> Drawing {
  unit = (10.0).powi(places)
  @moved(point => point.map(number => (number * unit).round() / unit))
}

// A shape in the plane z = 0.
data Section { outline: List<Vec>, tiles: Faces }

fn halves(a: Vec, b: Vec, c: Vec, d: Vec) -> Faces { [[a, b, c], [a, c, d]] }

fn around(count: Size, radius: fn() -> F64) -> List<Vec> {
  List.filled_by(count, index => {
    angle = tau * F64(index) / F64(count)
    vec3(angle.cos(), angle.sin(), 0.0) * radius()
  })
}

// Spikes and notches around a middle, as in an X.
fn star(edit rng: Rng) -> Section {
  count = 4 + rng.below(9)
  outline = around(count, () => 0.5 + 3.5 * rng.float())
  tiles: Faces =
    List.filled_by(count, i => [vec3(0.0, 0.0, 0.0), outline[i], outline[(i + 1) % count]])
  Section { outline, tiles }
}

// Columns side by side, as in an L, a U or an H. Corners are often in line, or listed twice.
fn comb(edit rng: Rng) -> Section {
  var bottom = List<Vec>(), top = List<Vec>(), tiles = Faces()
  for column in 0..2 + rng.below(5) {
    (left, right) = (F64(column), F64(column + 1))
    (low, high) = (-F64(1 + rng.below(3)), F64(1 + rng.below(3)))
    (a, b) = (vec3(left, low, 0.0), vec3(right, low, 0.0))
    (c, d) = (vec3(right, high, 0.0), vec3(left, high, 0.0))
    bottom.extend([a, b])
    top.extend([d, c])
    tiles += halves(a, b, c, d)
  }

  Section { outline: bottom + top.reversed(), tiles }
}

// A face with a hole. Its outline goes in to the hole and comes back along the same line.
fn ring(edit rng: Rng) -> Section {
  count = 3 + rng.below(6)
  outer = around(count, () => 2.0 + 2.0 * rng.float())
  inner = around(count, () => 0.5 + rng.float())
  var tiles = Faces()
  for i in 0..count {
    tiles += halves(inner[i], outer[i], outer[(i + 1) % count], inner[(i + 1) % count])
  }

  Section { outline: outer + [outer[0], inner[0]] + inner.reversed(), tiles }
}

// A thin spine with thin teeth, as in an L, a U or an E. Its fans are many times its area.
fn rake(edit rng: Rng) -> Section {
  (count, width) = ([1, 1, 2, 3, 20][rng.below(5)], 0.02 + 0.2 * rng.float())
  spine = [vec3(0.0, width, 0.0), vec3(0.0, 0.0, 0.0), vec3(10.0, 0.0, 0.0), vec3(10.0, width, 0.0)]
  var outline = copy spine[..3], tiles = halves(spine[0], spine[1], spine[2], spine[3])
  for tooth in reverse 1..=count {
    (right, top) = (10.0 * F64(tooth) / F64(count), 2.0 + 8.0 * rng.float())
    (a, b) = (vec3(right - width, width, 0.0), vec3(right, width, 0.0))
    (c, d) = (vec3(right, top, 0.0), vec3(right - width, top, 0.0))
    outline.extend([b, c, d, a])
    tiles += halves(a, b, c, d)
  }

  Section { outline, tiles }
}

// A V with four corners, which may be a dart or just two thin arms.
fn vee(edit rng: Rng) -> Section {
  (notch, left) = (vec3(0.0, 3.9 * rng.float(), 0.0), vec3(-5.0, -4.0, 0.0))
  (nose, right) = (vec3(0.0, 4.0, 0.0), vec3(5.0, -4.0, 0.0))
  Section { outline: [notch, right, nose, left], tiles: halves(notch, right, nose, left) }
}

// Each face starts at any corner. The first is the bottom, and the second is the top.
fn Section.extruded(self, height: F64, edit rng: Rng) -> Drawing {
  up = vec3(0.0, 0.0, height)
  var outlines: Faces = [@outline.reversed(), @outline.map(corner => corner + up)]
  var skin = inside_out(@tiles) + moved(@tiles, corner => corner + up)
  for index, from in @outline {
    to = @outline[(index + 1) % @outline.size]
    if from == to { continue }
    outlines.push([from, to, to + up, from + up])
    skin += halves(from, to, to + up, from + up)
  }

  Drawing { outlines: outlines.map(face => starting_at(face, rng.below(face.size))), skin }
}

// Leaves it along the axes, or turns it to any slant.
pub fn Drawing.slanted(self, edit rng: Rng) -> Drawing {
  slant = vec3(rng.float(), rng.float(), rng.float()) * F64(rng.below(4))
  turn = space.Quat.from_rotation_vector(slant)
  @moved(point => turn.rotate(point))
}

pub fn Drawing.area(self) -> F64 {
  triangles_of(@skin).sum(([a, b, c]) => (b - a).cross(c - a).length() / 2.0)
}

pub fn Drawing.inside_out(self) -> Drawing {
  Drawing { outlines: inside_out(@outlines), skin: inside_out(@skin) }
}

pub fn Drawing.beside(self, other: Drawing) -> Drawing {
  Drawing { outlines: @outlines + other.outlines, skin: @skin + other.skin }
}

pub fn drawn_box(low: Vec, high: Vec, edit rng: Rng) -> Drawing {
  outlines = quad_box(low, high).map(face => starting_at(face, rng.below(4)))
  Drawing { outlines, skin: box(low, high) }
}

// A closed prism a few meters across, along the axes or at a slant. Each face starts at any corner.
pub fn prism(edit rng: Rng) -> Drawing {
  section = match rng.below(3) {
    0 => star(edit rng)
    1 => comb(edit rng)
    else => ring(edit rng)
  }

  height = 1.0 + 3.0 * rng.float()
  upright = section.extruded(height, edit rng)
  upright.slanted(edit rng)
}

// The same from z = 0 up to `height`, and its ends may be narrow too.
pub fn plate(height: F64, edit rng: Rng) -> Drawing {
  section = match rng.below(6) {
    0 => star(edit rng)
    1 => comb(edit rng)
    2 => ring(edit rng)
    3 => vee(edit rng)
    else => rake(edit rng)
  }

  section.extruded(height, edit rng)
}
