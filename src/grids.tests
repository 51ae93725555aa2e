// Random shapes for tests that are rows of quads, as a fine model is, and then may be spoiled.
import math { pi, tau }
import random { Rng }
import vectors { vec3 }
import ./mesh { Mesh, Vec }
import ./obj
import ./quick_obj
import ./quick_stl
import ./shapes { Face, as_binary_stl }
import ./surfaces { Surface }

// A face lists positions in `vertices`.
pub data Grid { vertices: List<Vec> = [], faces: List<List<Int>> = [] }

type Form = torus | ball | box

// `along` and `around` run from 0 to 1, and where they wrap round, 1 is in exactly the same place
// as 0.
fn point_on(form: Form, along: F64, around: F64) -> Vec {
  (u, v) = (tau * (along - along.floor()), tau * (around - around.floor()))
  width = if 0.0 < along < 1.0 { 1.0 } else { 0.0 }
  rim = vec3(v.cos(), v.sin(), 0.0)
  match form {
    :torus => vec3(u.cos(), u.sin(), 0.0) * (0.7 + 0.3 * rim.x) + vec3(0.0, 0.0, 0.3 * rim.y)
    :ball => rim * (width * (pi * along).sin()) + vec3(0.0, 0.0, (pi * along).cos())
    :box => rim * (width / rim.max_abs_component()) + vec3(0.0, 0.0, 1.0 - 2.0 * along)
  }
}

// Adds a closed piece. A negative size turns it inside out.
fn Grid.add_piece(edit self, edit rng: Rng, center: Vec, size: F64) {
  (form, rows, columns) = (Form.all[rng.below(3)], 3 + rng.below(4), 10 + rng.below(50))
  (first, repeats_start, roughness) = (@vertices.size, rng.below(2), F64(rng.below(3) / 2) * 0.2)
  point_rows = rows + if form is :torus { repeats_start } else { 1 }
  point_columns = columns + repeats_start
  for row in 0..point_rows {
    for column in 0..point_columns {
      point = point_on(form, F64(row) / F64(rows), F64(column) / F64(columns))
      @vertices.push(center + (point + point.map(n => (40.0 * n).sin()) * roughness) * size)
    }
  }

  (turn, split) = (rng.below(4), rng.below(4))
  for row in 0..rows {
    (here, ahead) = (first + row * point_columns, first + (row + 1) % point_rows * point_columns)
    for left in 0..columns {
      right = (left + 1) % point_columns
      var quad = [here + left, ahead + left, ahead + right, here + right]
      quad.rotate_left(turn)
      [a, b, c, d] = quad
      match split {
        0 => @faces.append([[a, b, c], [a, c, d]])
        1 => @faces.append([[c, d, a], [b, c, a]])
        else => @faces.push([a, b, c, d])
      }
    }
  }
}

fn Grid.spoil(edit self, edit rng: Rng) {
  (face, vertex) = (rng.below(@faces.size), rng.below(@vertices.size - 1))
  match rng.below(8) {
    0 => _ = @faces.remove(face)
    1 => @faces[face].reverse()
    2 => @faces.append(copy @faces[face..].first_items(20))
    3 => @faces.remove_range(face, min(face + 20, @faces.size - 1))
    4 => rng.shuffle(edit @faces[face..])
    5 => @vertices[vertex] = @vertices[vertex + 1]
    6 => @vertices[@faces[face][0]] = @vertices[@faces[face][1 + rng.below(2)]]
    else => @faces[face].append([@faces[face][0], vertex, @faces[face][0]])
  }
}

pub fn any_grid(edit rng: Rng) -> Grid {
  var grid = Grid {}
  size = [0.5, 4.0, -4.0, 30.0, 900.0][rng.below(5)]
  center = vec3(rng.float(), rng.float(), rng.float()) * (size * F64(rng.below(3)))
  grid.add_piece(edit rng, center, size)
  if rng.below(3) == 0 {
    (offset, share) = (3.0 * size * F64(rng.below(2)), [0.2, -0.2][rng.below(2)])
    grid.add_piece(edit rng, center + vec3(offset, 0.0, 0.0), share * size)
  }

  if rng.below(2) == 0 { grid.spoil(edit rng) }
  grid
}

pub fn Grid.as_obj(self) -> Text {
  var file = ""
  for point in @vertices { file.add("v {point.x} {point.y} {point.z}\n") }
  for face in @faces {
    file.add("f {face.map(corner => "{corner + 1}").join(" ")}\n")
  }

  file
}

pub fn Grid.triangles(self) -> List<Face> {
  @faces.flat_map(face => List.filled_by(face.size - 2, index => {
    [@vertices[face[0]], @vertices[face[index + 1]], @vertices[face[index + 2]]]
  }))
}

pub fn Grid.mesh(self) -> Mesh { obj.read(@as_obj()).whole.value }

// Reads bytes as an open file would.
pub fn read_from(file: [u8], at: Size, edit into: [u8]) -> Int {
  found = file[min(at, file.size)..].first_items(into.size)
  into[..found.size].copy_from(found)
  found.size
}

// A grid as either quick reader leaves it, with its points in any of their forms.
pub fn any_surface(edit rng: Rng) -> Surface {
  var grid = any_grid(edit rng)
  if rng.below(3) == 0 {
    file = as_binary_stl(grid.triangles())
    return quick_stl.read(file.size, (at, edit into) => read_from(file, at, edit into))
      else panic("the file is sound")
  }

  rounded = [0, 1, 2, 2][rng.below(4)] * grid.vertices.size / 2
  for edit point in grid.vertices[..rounded] { point = point.map(n => (n * 1e6).round() / 1e6) }
  (file, size) = (grid.as_obj(), 1000 + rng.below(9000))
  segments = List.filled_by(file.size.ceil_div(size), index => {
    quick_obj.read_segment(
      index * size,
      (index + 1) * size,
      (at, edit into) => read_from(file, at, edit into),
    )
  })

  quick_obj.Model.of(segments).select(none) else panic("no name was asked for")
}

// Drops repeated corners and spikes of no width, until there are none.
pub fn tidied(take outline: List<Int>) -> List<Int> {
  for index in 0..outline.size {
    (before, after) = ((index + outline.size - 1) % outline.size, (index + 1) % outline.size)
    if outline[before] == outline[index] or outline[before] == outline[after] {
      return tidied(outline[..index] + outline[index + 1..])
    }
  }

  outline
}

// Counts the edges that have just one of these faces, with none of the program's code.
pub fn plain_open_edges(faces: [List<Vec>]) -> Int {
  var numbers = Map<[u64; 3], Int>(), uses = Map<(Int, Int), Int>()
  for face in faces {
    outline = tidied(face.map(corner => {
      place = [(corner.x + 0.0).bits(), (corner.y + 0.0).bits(), (corner.z + 0.0).bits()]
      count = numbers.size
      Int(numbers.get_or_insert(place, count))
    }))

    for index, from in outline {
      to = outline[(index + 1) % outline.size]
      uses.increment((min(from, to), max(from, to)))
    }
  }

  uses.count((_, count) => count == 1)
}
