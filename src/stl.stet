// Reads STL, in its binary or its text form. The normals are ignored, as the order of a triangle's
// corners says which side is out.
import vectors { vec3 }
import ./mesh { Builder, Mesh, Vec }
import ./mesh_text { Damage, Words, line_number, without_mark }

const count_at = 80
pub const header_size = 84
pub const record_size = 50  // A normal and three corners, of 12 bytes each, and 2 spare bytes.
const lookahead = 8         // How many records ahead the hash table's slots are fetched.

inline fn point_at(record: [u8], at: Size) -> Vec {
  require at + 12 <= record.size

  x = F32.from_bits(record.load_le32(at))
  y = F32.from_bits(record.load_le32(at + 4))
  z = F32.from_bits(record.load_le32(at + 8))
  vec3(x, y, z).to_f64()
}

fn read_binary(file: [u8]) -> Mesh {
  if file.size < header_size { fail Damage { message: "it's too short to be an STL file" } }
  count = Int(file.load_le32(count_at))
  size = header_size + count * record_size
  if file.size != size {
    fail Damage {
      message: "its {count} triangles should take {size} bytes, but it has {file.size}",
    }
  }

  var builder = Builder(count / 2)  // A closed mesh has about half as many points as triangles.
  for index in 0..count {
    at = header_size + index * record_size
    if index + lookahead < count {
      later = file[at + lookahead * record_size..][..record_size]
      for corner in 1..=3 { builder.prefetch(point_at(later, 12 * corner)) }
    }

    record = file[at..at + record_size]
    builder.add_triangle([
      point_at(record, 12),
      point_at(record, 24),
      point_at(record, 36),
    ]) catch e {
      fail Damage { message: "triangle {index + 1}: {e.message}" }
    }
  }

  builder.finish()
}

type Keyword = vertex | endloop | normal | solid | endsolid | framing

const keywords: List<(Text, Keyword)> = [
  ("vertex", :vertex),
  ("facet", :framing),
  ("normal", :normal),
  ("outer", :framing),
  ("loop", :framing),
  ("endloop", :endloop),
  ("endfacet", :framing),
  ("solid", :solid),
  ("endsolid", :endsolid),
]

inline fn keyword_in(word: [u8]) -> Keyword? {
  if not word[0].is_letter() { return none }
  first = word[0].lower_ascii()
  keywords.first_where(((name, _)) => name[0] == first and word.equals_no_case_ascii(name))?.1
}

// A name, or any other word that isn't STL, starts a note. That's skipped to the end of its line,
// unless a facet's vertices come first. `normal_left` counts the numbers that a normal still needs.
type TextReader {
  builder: Builder,
  corners: List<Vec> = [],
  normal_left: Int = 0,
  is_in_note: Bool = false,
  has_ended: Bool = false,
}

// A note may have keywords in it, so this also goes by the word before.
fn ends_note(keyword: Keyword?, previous: [u8]) -> Bool {
  (keyword == :vertex and previous.equals_no_case_ascii("loop"))
    or (keyword == :endloop and previous.to_float() is not none)
}

// Takes the keyword's numbers from `words`.
inline fn TextReader.obey(edit self, keyword: Keyword, edit words: Words) {
  @has_ended = keyword is :endsolid
  @is_in_note = keyword is :solid | :endsolid
  if keyword is :vertex {
    corner = words.point()
    @builder.prefetch(corner)
    @corners.push(corner)
  } else if keyword is :endloop {
    [a, b, c] = @corners else fail Damage { message: "a facet needs three vertices" }
    @builder.add_triangle([a, b, c]) catch e { fail Damage { message: e.message } }
    @corners.clear()
  } else if not @corners.is_empty() {
    fail Damage { message: "expected vertex or endloop" }
  }
}

// Takes a word that isn't a keyword.
inline fn TextReader.skip(edit self, starts_line: Bool) {
  if @normal_left > 0 {
    @normal_left -= 1
  } else if not starts_line {
    @is_in_note = true
  } else if @corners.is_empty() {
    fail Damage { message: "this isn't a line of STL" }
  } else {
    fail Damage { message: "expected vertex or endloop" }
  }
}

const bytes_per_point = 256  // A text file seldom has fewer.

// A facet's words may be spread over lines in any way.
fn read_text(file: [u8]) -> Mesh {
  var reader = TextReader { builder: Builder(file.size / bytes_per_point) }
  var words = Words(without_mark(file)), word: [u8] = []
  loop {
    (previous, starts_line) = (word, word.is_empty() or words.is_at_line_end())
    word = words.next()
    if word.is_empty() { break }
    (keyword, end) = (keyword_in(word), file.size - words.rest.size)
    if starts_line or (reader.is_in_note and ends_note(keyword, previous)) {
      reader.is_in_note = false
    }

    {
      if keyword is some(known) {
        if not reader.is_in_note { reader.obey(known, edit words) }
        reader.normal_left = if known is :normal { 3 } else { 0 }
      } else {
        reader.skip(starts_line)
      }
    } catch e {
      fail Damage { message: "line {line_number(file[..end])}: {e.message}" }
    }
  }

  if not reader.has_ended {
    fail Damage { message: "it's cut off before its endsolid line" }
  }

  (take reader.builder).finish()
}

// A binary file may begin with "solid" too, but it has a zero byte in its count or its first
// record.
fn is_text(file: [u8]) -> Bool {
  start = without_mark(file).trim_start()
  start.first_items(5).equals_no_case_ascii("solid")
    and not file.first_items(header_size + record_size).has(0)
}

// Returns the number of triangles, if a file that starts like this is surely binary and has the
// right size for them.
pub fn binary_count(start: [u8], file_size: Size) -> Size? {
  count = Int(try start.le32(count_at))
  is_binary = start.first_items(header_size + record_size).has(0)
  if is_binary and file_size == header_size + count * record_size { count } else { none }
}

pub fn read(file: [u8]) -> Mesh {
  // A binary file's header may start like a byte-order mark.
  if binary_count(file, file.size) is none and is_text(file) {
    read_text(file)
  } else {
    read_binary(file)
  }
}
