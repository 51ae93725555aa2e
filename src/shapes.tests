// Simple shapes for tests, and the ways to change any shape.
import math { pi, tau }
import vectors { vec3 }
import ./mesh { Builder, Mesh, Vec }
import ./surfaces { Surface }

// A face's corners in order. There are three or more.
pub type Face = List<Vec>
pub type Faces = List<Face>

// Splits each face around its first corner.
pub fn triangles_of(faces: [Face]) -> List<[Vec; 3]> {
  faces.flat_map(face => {
    List.filled_by(face.size - 2, index => [face[0], face[index + 1], face[index + 2]])
  })
}

// Makes each of those triangles a face of its own.
pub fn triangulated(faces: [Face]) -> Faces { triangles_of(faces).map(corners => copy corners[..]) }

// Like an STL file, it has only triangles.
pub fn mesh_of(faces: [Face]) -> Mesh {
  var builder = Builder()
  for corners in triangles_of(faces) { builder.add_triangle(corners) }
  builder.finish()
}

pub fn surface_of(faces: [Face]) -> Surface { Surface.of(mesh_of(faces)) }

pub fn quad_box(low: Vec, high: Vec) -> Faces {
  corners = List.filled_by(
    8,
    i => vec3(
      if (i & 1) == 0 { low.x } else { high.x },
      if (i & 2) == 0 { low.y } else { high.y },
      if (i & 4) == 0 { low.z } else { high.z },
    ),
  )

  sides = [[0, 2, 3, 1], [4, 5, 7, 6], [0, 1, 5, 4], [2, 6, 7, 3], [0, 4, 6, 2], [1, 3, 7, 5]]
  sides.map(side => side.map(corner => corners[corner]))
}

pub fn quad_cube(low: F64, high: F64) -> Faces {
  quad_box(vec3(low, low, low), vec3(high, high, high))
}

// These have twelve triangles.
pub fn box(low: Vec, high: Vec) -> Faces { triangulated(quad_box(low, high)) }
pub fn cube(low: F64, high: F64) -> Faces { triangulated(quad_cube(low, high)) }

// It faces outward, whichever order its corners come in.
pub fn tetrahedron(a: Vec, b: Vec, c: Vec, d: Vec) -> Faces {
  faces: Faces = [[a, c, b], [a, b, d], [a, d, c], [b, c, d]]
  if (b - a).cross(c - a).dot(d - a) > 0.0 { faces } else { inside_out(faces) }
}

// A closed ball around the origin, whose radius at each point comes from `radius`.
pub fn ball(rings: Int, segments: Int, radius: fn() -> F64) -> Faces {
  var rows = [List.filled(segments, vec3(0.0, 0.0, radius()))] + List<List<Vec>>()
  for ring in 1..rings {
    down = pi * F64(ring) / F64(rings)
    rows.push(List.filled_by(segments, segment => {
      around = tau * F64(segment) / F64(segments)
      vec3(down.sin() * around.cos(), down.sin() * around.sin(), down.cos()) * radius()
    }))
  }

  rows.push(List.filled(segments, vec3(0.0, 0.0, -radius())))
  var faces = Faces()
  for ring in 0..rings {
    for left in 0..segments {
      right = (left + 1) % segments
      faces.push([rows[ring][left], rows[ring + 1][left], rows[ring + 1][right]])
      faces.push([rows[ring][left], rows[ring + 1][right], rows[ring][right]])
    }
  }

  faces
}

pub fn inside_out(faces: [Face]) -> Faces { faces.map(face => face.reversed()) }
pub fn two_sided(faces: [Face]) -> Faces { faces + inside_out(faces) }
pub fn moved(faces: [Face], move: fn(Vec) -> Vec) -> Faces { faces.map(face => face.map(move)) }

// Moves each corner to the nearest place that an STL file can hold.
pub fn rounded_to_f32(faces: [Face]) -> Faces { moved(faces, corner => corner.to_f32().to_f64()) }

pub fn without_collapsed(triangles: [Face]) -> Faces {
  triangles.filter(face => face[0] != face[1] and face[1] != face[2] and face[2] != face[0])
}

pub fn starting_at(face: [Vec], first: Int) -> Face { face[first..] + face[..first] }

pub fn least_corner(faces: [Face]) -> Vec {
  faces.flatten().min_by(corner => (corner.x, corner.y, corner.z)) else panic("it has faces")
}
