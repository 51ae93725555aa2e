// The plain version of the mass figures. It shares no formula with the program: each tetrahedron
// is replaced by four weights that have its mass, center and inertia, and those are added singly.
import vectors { vec3 }
import extra/space
import ./body { Body, Matrix }
import ./mesh { Vec }
import ./shapes { Face, triangles_of }

pub data Weight { mass: F64, at: Vec }

pub fn weights_of(faces: [Face], density: F64) -> List<Weight> {
  apex = faces[0][0]
  triangles_of(faces).flat_map(([a, b, c]) => {
    volume = (b - a).cross(c - a).dot(a - apex) / 6.0
    middle = apex + ((a - apex) + (b - apex) + (c - apex)) / 4.0
    [apex, a, b, c].map(corner => {
      Weight { mass: density * volume / 4.0, at: middle + (corner - middle) / (5.0).sqrt() }
    })
  })
}

pub fn body_of(weights: [Weight]) -> Body {
  start = weights[0].at
  var mass = 0.0, moment = vec3(0.0, 0.0, 0.0)
  for weight in weights {
    mass += weight.mass
    moment += (weight.at - start) * weight.mass
  }

  center = start + moment / mass

  // A column of the inertia tensor is the angular momentum at unit speed about its axis.
  columns = [vec3(1.0, 0.0, 0.0), vec3(0.0, 1.0, 0.0), vec3(0.0, 0.0, 1.0)].map(axis => {
    var momentum = vec3(0.0, 0.0, 0.0)
    for weight in weights {
      arm = weight.at - center
      momentum += arm.cross(axis.cross(arm)) * weight.mass
    }

    momentum
  })

  Body { mass, center, inertia: space.Mat3 { x: columns[0], y: columns[1], z: columns[2] } }
}

fn largest_entry(matrix: Matrix) -> F64 {
  matrix.x.abs().max(matrix.y.abs()).max(matrix.z.abs()).max_abs_component()
}

// The tolerance that README.md states.
pub const tolerance = 1e-9

// `size` is the longest side of the box around the body.
pub fn agree(actual: Body, expected: Body, size: F64) -> Bool {
  (actual.mass - expected.mass).abs() <= tolerance * expected.mass
    and (actual.center - expected.center).length() <= tolerance * size
    and largest_entry(actual.inertia - expected.inertia) <= tolerance * expected.mass * size * size
}
