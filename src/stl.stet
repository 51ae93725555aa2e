// Reads STL, in its binary or its text form. The normals are ignored, as the order of a triangle's
// corners says which side is out.
import vectors { vec3 }
import ./mesh { Builder, Mesh, Vec }
import ./mesh_text { Damage, each_line, without_mark }

const count_at = 80
pub const header_size = 84
pub const record_size = 50  // A normal and three corners, of 12 bytes each, and 2 spare bytes.
const lookahead = 8         // How many records ahead the hash table's slots are fetched.

inline fn point_at(record: [u8], at: Size) -> Vec {
  require at + 12 <= record.size

  x = F32.from_bits(record.load_le32(at))
  y = F32.from_bits(record.load_le32(at + 4))
  z = F32.from_bits(record.load_le32(at + 8))
  vec3(x, y, z).to_f64()
}

fn read_binary(file: [u8]) -> Mesh {
  if file.size < header_size { fail Damage { message: "it's too short to be an STL file" } }
  count = Int(file.load_le32(count_at))
  size = header_size + count * record_size
  if file.size != size {
    fail Damage {
      message: "its {count} triangles should take {size} bytes, but it has {file.size}",
    }
  }

  var builder = Builder(count / 2)  // A closed mesh has about half as many points as triangles.
  for index in 0..count {
    at = header_size + index * record_size
    if index + lookahead < count {
      later = file[at + lookahead * record_size..][..record_size]
      for corner in 1..=3 { builder.prefetch(point_at(later, 12 * corner)) }
    }

    record = file[at..at + record_size]
    builder.add_triangle([
      point_at(record, 12),
      point_at(record, 24),
      point_at(record, 36),
    ]) catch e {
      fail Damage { message: "triangle {index + 1}: {e.message}" }
    }
  }

  builder.finish()
}

fn read_text(file: [u8]) -> Mesh {
  var builder = Builder(), corners = List<Vec>(), has_ended = false
  each_line(file, (edit words) => {
    keyword = words.next()
    if keyword.is_empty() { return }
    has_ended = keyword.equals_no_case_ascii("endsolid")
    if keyword.equals_no_case_ascii("vertex") {
      corners.push(words.point())
    } else if keyword.equals_no_case_ascii("endloop") {
      [a, b, c] = corners else fail Damage { message: "a facet needs three vertices" }
      builder.add_triangle([a, b, c])
      corners.clear()
    } else if not corners.is_empty() {
      fail Damage { message: "expected vertex or endloop" }
    } else if not has_ended and not is_framing(keyword) {
      fail Damage { message: "this isn't a line of STL" }
    }
  })

  if not has_ended {
    fail Damage { message: "it's cut off before its endsolid line" }
  }

  builder.finish()
}

fn is_framing(keyword: [u8]) -> Bool {
  ["facet", "outer", "endfacet", "solid"].any(known => keyword.equals_no_case_ascii(known))
}

// A binary file may begin with "solid" too, but it has a zero byte in its count or its first
// record.
fn is_text(file: [u8]) -> Bool {
  start = without_mark(file).trim_start()
  start.first_items(5).equals_no_case_ascii("solid")
    and not file.first_items(header_size + record_size).has(0)
}

// Returns the number of triangles, if a file that starts like this is surely binary and has the
// right size for them.
pub fn binary_count(start: [u8], file_size: Size) -> Size? {
  count = Int(try start.le32(count_at))
  is_binary = start.first_items(header_size + record_size).has(0)
  if is_binary and file_size == header_size + count * record_size { count } else { none }
}

pub fn read(file: [u8]) -> Mesh {
  // A binary file's header may start like a byte-order mark.
  if binary_count(file, file.size) is none and is_text(file) {
    read_text(file)
  } else {
    read_binary(file)
  }
}
