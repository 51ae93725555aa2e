// Random shapes for tests that are rows of quads, as a fine model is, and then may be spoiled.
import math { pi, tau }
import random { Rng }
import vectors { vec3 }
import ./exports { as_obj, read_from, through_stl }
import ./mesh { Mesh, Vec }
import ./obj
import ./quick_obj
import ./shapes { Faces, quad_box }
import ./surfaces { Surface }

// A face lists positions in `vertices`.
pub data Grid { vertices: List<Vec> = [], faces: List<List<Int>> = [] }

type Form = torus | ball | box

// `along` and `around` run from 0 to 1, and where they wrap round, 1 is in exactly the same place
// as 0.
fn point_on(form: Form, along: F64, around: F64) -> Vec {
  (u, v) = (tau * (along - along.floor()), tau * (around - around.floor()))
  width = if 0.0 < along < 1.0 { 1.0 } else { 0.0 }
  rim = vec3(v.cos(), v.sin(), 0.0)
  match form {
    :torus => vec3(u.cos(), u.sin(), 0.0) * (0.7 + 0.3 * rim.x) + vec3(0.0, 0.0, 0.3 * rim.y)
    :ball => rim * (width * (pi * along).sin()) + vec3(0.0, 0.0, (pi * along).cos())
    :box => rim * (width / rim.max_abs_component()) + vec3(0.0, 0.0, 1.0 - 2.0 * along)
  }
}

// Adds a closed piece. A negative size turns it inside out.
fn Grid.add_piece(edit self, edit rng: Rng, center: Vec, size: F64) {
  (form, rows, columns) = (Form.all[rng.below(3)], 3 + rng.below(4), 10 + rng.below(50))
  (first, repeats_start, roughness) = (@vertices.size, rng.below(2), F64(rng.below(3) / 2) * 0.2)
  point_rows = rows + if form is :torus { repeats_start } else { 1 }
  point_columns = columns + repeats_start
  for row in 0..point_rows {
    for column in 0..point_columns {
      point = point_on(form, F64(row) / F64(rows), F64(column) / F64(columns))
      @vertices.push(center + (point + point.map(n => (40.0 * n).sin()) * roughness) * size)
    }
  }

  (turn, split) = (rng.below(4), rng.below(4))
  for row in 0..rows {
    (here, ahead) = (first + row * point_columns, first + (row + 1) % point_rows * point_columns)
    for left in 0..columns {
      right = (left + 1) % point_columns
      var quad = [here + left, ahead + left, ahead + right, here + right]
      quad.rotate_left(turn)
      [a, b, c, d] = quad
      match split {
        0 => @faces.append([[a, b, c], [a, c, d]])
        1 => @faces.append([[c, d, a], [b, c, a]])
        else => @faces.push([a, b, c, d])
      }
    }
  }
}

fn Grid.spoil(edit self, edit rng: Rng) {
  (face, vertex) = (rng.below(@faces.size), rng.below(@vertices.size - 1))
  match rng.below(8) {
    0 => _ = @faces.remove(face)
    1 => @faces[face].reverse()
    2 => @faces.append(copy @faces[face..].first_items(20))
    3 => @faces.remove_range(face, min(face + 20, @faces.size - 1))
    4 => rng.shuffle(edit @faces[face..])
    5 => @vertices[vertex] = @vertices[vertex + 1]
    6 => @vertices[@faces[face][0]] = @vertices[@faces[face][1 + rng.below(2)]]
    else => @faces[face].append([@faces[face][0], vertex, @faces[face][0]])
  }
}

pub fn any_grid(edit rng: Rng) -> Grid {
  var grid = Grid {}
  size = [0.5, 4.0, -4.0, 30.0, 900.0][rng.below(5)]
  center = vec3(rng.float(), rng.float(), rng.float()) * (size * F64(rng.below(3)))
  grid.add_piece(edit rng, center, size)
  if rng.below(3) == 0 {
    (offset, share) = (3.0 * size * F64(rng.below(2)), [0.2, -0.2][rng.below(2)])
    grid.add_piece(edit rng, center + vec3(offset, 0.0, 0.0), share * size)
  }

  if rng.below(2) == 0 { grid.spoil(edit rng) }
  grid
}

// Its faces share their vertices, as they have to if the quick reader is to see rows.
pub fn Grid.as_obj(self) -> Text {
  var file = ""
  for point in @vertices { file.add("v {point.x} {point.y} {point.z}\n") }
  for face in @faces {
    file.add("f {face.map(corner => "{corner + 1}").join(" ")}\n")
  }

  file
}

pub fn Grid.outlines(self) -> Faces { @faces.map(face => face.map(corner => @vertices[corner])) }

pub fn Grid.mesh(self) -> Mesh { obj.read(@as_obj()).whole.value }

// A grid as either quick reader leaves it, with its points in any of their forms.
pub fn any_surface(edit rng: Rng) -> Surface {
  var grid = any_grid(edit rng)
  if rng.below(3) == 0 { return through_stl(grid.outlines()) }

  rounded = [0, 1, 2, 2][rng.below(4)] * grid.vertices.size / 2
  for edit point in grid.vertices[..rounded] { point = point.map(n => (n * 1e6).round() / 1e6) }
  (file, size) = (grid.as_obj(), 1000 + rng.below(9000))
  segments = List.filled_by(file.size.ceil_div(size), index => {
    quick_obj.read_segment(
      index * size,
      (index + 1) * size,
      (at, edit into) => read_from(file, at, edit into),
    )
  })

  quick_obj.Model.of(segments).select(none) else panic("no name was asked for")
}

// A bar of unit squares on a small lattice, along x. It may be long enough for its sides to be
// rows.
pub fn any_bar(edit rng: Rng) -> Faces {
  low = vec3(F64(rng.below(3)), F64(rng.below(3)), F64(rng.below(2)))
  length = [1, 1, 2, 20][rng.below(4)]
  cubes = List.filled_by(length, step => {
    start = low + vec3(F64(step), 0.0, 0.0)
    quad_box(start, start + 1.0)
  })

  var faces: Faces = [cubes[0][4], cubes[length - 1][5]]
  for side in 0..4 { faces += cubes.map(one => one[side]) }
  faces
}
