// Shapes for tests, as loose triangles.
import math { pi, tau }
import vectors { vec3 }
import ./mesh { Builder, Mesh, Vec }
import ./surfaces { Surface }

pub type Face = [Vec; 3]

pub fn mesh_of(faces: [Face]) -> Mesh {
  var builder = Builder()
  for face in faces { builder.add_triangle(face) }
  builder.finish()
}

pub fn surface_of(faces: [Face]) -> Surface { Surface.of(mesh_of(faces)) }

pub fn box_outlines(low: Vec, high: Vec) -> List<List<Vec>> {
  corners = List.filled_by(
    8,
    i => vec3(
      if (i & 1) == 0 { low.x } else { high.x },
      if (i & 2) == 0 { low.y } else { high.y },
      if (i & 4) == 0 { low.z } else { high.z },
    ),
  )

  sides = [[0, 2, 3, 1], [4, 5, 7, 6], [0, 1, 5, 4], [2, 6, 7, 3], [0, 4, 6, 2], [1, 3, 7, 5]]
  sides.map(side => side.map(corner => corners[corner]))
}

// Splits each outline around its first corner.
pub fn triangles_of(outlines: [List<Vec>]) -> List<Face> {
  outlines.flat_map(outline => {
    List.filled_by(outline.size - 2, index => [outline[0], outline[index + 1], outline[index + 2]])
  })
}

pub fn box(low: Vec, high: Vec) -> List<Face> { triangles_of(box_outlines(low, high)) }

pub fn cube(low: F64, high: F64) -> List<Face> { box(vec3(low, low, low), vec3(high, high, high)) }

// It faces outward, whichever order its corners come in.
pub fn tetrahedron(a: Vec, b: Vec, c: Vec, d: Vec) -> List<Face> {
  faces: List<Face> = [[a, c, b], [a, b, d], [a, d, c], [b, c, d]]
  if (b - a).cross(c - a).dot(d - a) > 0.0 { faces } else { inside_out(faces) }
}

// A closed ball around the origin, whose radius at each point comes from `radius`.
pub fn ball(rings: Int, segments: Int, radius: fn() -> F64) -> List<Face> {
  var rows = [List.filled(segments, vec3(0.0, 0.0, radius()))] + List<List<Vec>>()
  for ring in 1..rings {
    down = pi * F64(ring) / F64(rings)
    rows.push(List.filled_by(segments, segment => {
      around = tau * F64(segment) / F64(segments)
      vec3(down.sin() * around.cos(), down.sin() * around.sin(), down.cos()) * radius()
    }))
  }

  rows.push(List.filled(segments, vec3(0.0, 0.0, -radius())))
  var faces = List<Face>()
  for ring in 0..rings {
    for left in 0..segments {
      right = (left + 1) % segments
      faces.push([rows[ring][left], rows[ring + 1][left], rows[ring + 1][right]])
      faces.push([rows[ring][left], rows[ring + 1][right], rows[ring][right]])
    }
  }

  faces
}

pub fn inside_out(faces: [Face]) -> List<Face> { faces.map(face => [face[0], face[2], face[1]]) }

pub fn moved(faces: [Face], move: fn(Vec) -> Vec) -> List<Face> {
  faces.map(face => [move(face[0]), move(face[1]), move(face[2])])
}

pub fn as_binary_stl(faces: [Face]) -> List<u8> {
  var file = copy "solid, says this header".pad_end(80).bytes
  file.put_le32(u32(faces.size))
  for face in faces {
    file.grow_by(12, 0)
    for corner in face {
      for number in [corner.x, corner.y, corner.z] { file.put_le32(F32(number).bits()) }
    }

    file.put_le16(0)
  }

  file
}

pub fn as_text_stl(faces: [Face]) -> Text {
  var file = "solid shape\n"
  for face in faces {
    file.add("facet normal 0 0 0\n  outer loop\n")
    for corner in face { file.add("    vertex {corner.x} {corner.y} {corner.z}\n") }
    file.add("  endloop\nendfacet\n")
  }

  file + "endsolid shape\n"
}

// The vertices are numbered from the end, so that several of these can be joined into one file.
pub fn as_obj(faces: [Face]) -> Text {
  var file = ""
  for face in faces {
    for corner in face { file.add("v {corner.x} {corner.y} {corner.z}\n") }
    file.add("f -3 -2 -1\n")
  }

  file
}
