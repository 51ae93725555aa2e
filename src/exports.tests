// Writes one model in any of the ways that a modeling program might, and reads it back.
import random { Rng }
import ./obj
import ./quick_obj
import ./quick_stl
import ./shapes { Face, Faces, starting_at, triangles_of }
import ./surfaces { Surface }

// As they are, from any face on, or shuffled.
pub fn in_any_order(take faces: Faces, edit rng: Rng) -> Faces {
  match rng.below(3) {
    0 => {}
    1 => faces.rotate_left(rng.below(faces.size))
    else => rng.shuffle(edit faces)
  }

  faces
}

pub fn from_any_corners(faces: Faces, edit rng: Rng) -> Faces {
  if rng.below(2) == 0 { return faces }
  faces.map(face => starting_at(face, rng.below(face.size)))
}

pub fn as_binary_stl(faces: [Face]) -> List<u8> {
  var file = copy "solid, says this header".pad_end(80).bytes
  triangles = triangles_of(faces)
  file.put_le32(u32(triangles.size))
  for face in triangles {
    file.grow_by(12, 0)
    for corner in face {
      for number in [corner.x, corner.y, corner.z] { file.put_le32(F32(number).bits()) }
    }

    file.put_le16(0)
  }

  file
}

pub fn as_text_stl(faces: [Face]) -> Text {
  var file = "solid shape\n"
  for face in triangles_of(faces) {
    file.add("facet normal 0 0 0\n  outer loop\n")
    for corner in face { file.add("    vertex {corner.x} {corner.y} {corner.z}\n") }
    file.add("  endloop\nendfacet\n")
  }

  file + "endsolid shape\n"
}

// The vertices are numbered from the end, so that several of these can be joined into one file.
pub fn as_obj(faces: [Face]) -> Text {
  var file = ""
  for face in faces {
    for corner in face { file.add("v {corner.x} {corner.y} {corner.z}\n") }
    file.add("f {List.filled_by(face.size, index => "{index - face.size}").join(" ")}\n")
  }

  file
}

// Takes a mesh that has `;` for some of its line breaks.
pub fn unfolded(model: Str) -> Text { model.replace("; ", "\n") + "\n" }

// Reads bytes as an open file would.
pub fn read_from(file: [u8], at: Size, edit into: [u8]) -> Int {
  found = file[min(at, file.size)..].first_items(into.size)
  into[..found.size].copy_from(found)
  found.size
}

pub fn read_plainly(file: Str) -> Surface { Surface.of(obj.read(file).whole) }

pub fn read_quickly(file: Str) -> Surface {
  segment = quick_obj.read_segment(0, file.size, (at, edit into) => read_from(file, at, edit into))
  quick_obj.Model.of([segment]).select(none) else panic("no name was asked for")
}

pub fn through_obj(faces: Faces) -> Surface { read_plainly(as_obj(faces)) }

// Each face has vertices of its own, which this reader doesn't join.
pub fn through_quick_obj(faces: Faces) -> Surface { read_quickly(as_obj(faces)) }

pub fn through_stl(faces: Faces) -> Surface {
  file = as_binary_stl(faces)
  quick_stl.read(file.size, (at, edit into) => read_from(file, at, edit into))
    else panic("the file is sound")
}
