// Writes one model in any of the ways that a modeling program might, and reads it back.
import random { Rng }
import vectors { vec3 }
import ./grids { read_from }
import ./mesh { Vec }
import ./obj
import ./prisms { outlines_as_obj, starting_at }
import ./quick_obj
import ./quick_stl
import ./shapes { as_binary_stl, box_outlines, triangles_of }
import ./surfaces { Surface }

// The outline of each face.
pub type Faces = List<List<Vec>>

pub fn as_faces(triangles: [shapes.Face]) -> Faces { triangles.map(face => copy face[..]) }
pub fn reversed(faces: Faces) -> Faces { faces.map(face => face.reversed()) }

// Moves each corner, to a place that an STL file can hold.
pub fn placed(faces: Faces, move: fn(Vec) -> Vec) -> Faces {
  faces.map(face => face.map(corner => move(corner).to_f32().to_f64()))
}

pub fn least_corner(faces: Faces) -> Vec {
  faces.flatten().min_by(corner => (corner.x, corner.y, corner.z)) else panic("it has faces")
}

// As they are, from any face on, or shuffled.
pub fn in_any_order(take faces: Faces, edit rng: Rng) -> Faces {
  match rng.below(3) {
    0 => {}
    1 => faces.rotate_left(rng.below(faces.size))
    else => rng.shuffle(edit faces)
  }

  faces
}

pub fn from_any_corners(faces: Faces, edit rng: Rng) -> Faces {
  if rng.below(2) == 0 { return faces }
  faces.map(face => starting_at(face, rng.below(face.size)))
}

// Takes a mesh that has `;` for some of its line breaks.
pub fn unfolded(model: Str) -> Text { model.replace("; ", "\n") + "\n" }

pub fn through_obj(faces: Faces) -> Surface { Surface.of(obj.read(outlines_as_obj(faces)).whole) }

pub fn through_stl(faces: Faces) -> Surface {
  file = as_binary_stl(triangles_of(faces))
  quick_stl.read(file.size, (at, edit into) => read_from(file, at, edit into))
    else panic("the file is sound")
}

pub fn read_quickly(file: Str) -> Surface {
  segment = quick_obj.read_segment(0, file.size, (at, edit into) => read_from(file, at, edit into))
  quick_obj.Model.of([segment]).select(none) else panic("no name was asked for")
}

// Each face has vertices of its own, which this reader doesn't join.
pub fn through_quick_obj(faces: Faces) -> Surface { read_quickly(outlines_as_obj(faces)) }

// A bar of unit squares on a small lattice, along x. It may be long enough for its sides to be
// rows.
pub fn any_bar(edit rng: Rng) -> Faces {
  low = vec3(F64(rng.below(3)), F64(rng.below(3)), F64(rng.below(2)))
  length = [1, 1, 2, 20][rng.below(4)]
  cubes = List.filled_by(length, step => {
    start = low + vec3(F64(step), 0.0, 0.0)
    box_outlines(start, start + 1.0)
  })

  var faces: Faces = [cubes[0][4], cubes[length - 1][5]]
  for side in 0..4 { faces += cubes.map(one => one[side]) }
  faces
}
