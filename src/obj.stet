// Reads Wavefront OBJ: its vertices, its faces, and the names of its objects and groups. All else,
// such as textures and materials, has no mass and is skipped. Curved surfaces are only noted.
import ./mesh { Builder, Mesh, Vec }
import ./mesh_text { Damage, Words, each_line }
import ./omissions { Inventory, Naming }

// The faces from `start` to the next section's belong to this object and this group.
data Section { start: Size, object: Text, group: Text }

pub type Model {
  pub readonly whole: Frozen<Mesh>,
  pub readonly inventory: Inventory = Inventory {},
  sections: List<Section> = [],
}

pub fn Model.of(take whole: Mesh) -> Model { Model { whole: Frozen.of(whole) } }

// The names of the objects and groups, in the file's order.
pub fn Model.names(self) -> List<Text> {
  names = @sections.flat_map(section => [section.object, section.group])
  Set.of(names.filter(name => not name.is_empty())).keys()
}

// Returns the mesh of one object or group, or none if there's no such name.
pub fn Model.select(self, name: Str) -> Mesh? {
  var builder = Builder(), is_found = false
  for index, section in @sections {
    if section.object != name and section.group != name { continue }
    is_found = true
    end = @sections.get(index + 1)?.start else @whole.face_count()
    for face in section.start..end {
      builder.copy_face(@whole, face) catch _ { panic("the whole mesh was built") }
    }
  }

  if is_found { builder.finish() } else { none }
}

// A vertex only joins the mesh when a face uses it, so that a stray one can't widen the bounds.
data Vertex { place: Vec, point: u32? = none }

// `unlisted` names the latest section until its first face, which adds that to the inventory.
type Reader {
  builder: Builder,
  vertices: List<Vertex> = [],
  sections: List<Section> = [],
  object: Text = "",
  inventory: Inventory = Inventory {},
  unlisted: Naming? = Naming { object: "", group: "" },
}

// A corner is v, v/vt, v//vn or v/vt/vn, where v counts from 1, or back from the end if negative.
inline fn Reader.vertex_named(self, corner: [u8]) -> Int {
  number = corner.cut('/').0.to_int() else fail Damage { message: "a face needs vertex numbers" }
  index = if number < 0 { @vertices.size + number } else { number - 1 }
  if not (0 <= index < @vertices.size) { fail Damage { message: "there's no vertex {number}" } }
  index
}

inline fn Reader.point_of(edit self, index: Int) -> u32 {
  edit vertex = @vertices[index]
  if vertex.point is some(point) { return point }
  point = @builder.add_point(vertex.place)
  vertex.point = point
  point
}

// Splits a face into a fan of triangles around its first corner.
fn Reader.add_face(edit self, edit words: Words) {
  var first = 0, previous = 0, count = 0
  loop {
    word = words.next()
    if word.is_empty() or word[0] == '#' { break }
    current = @vertex_named(word)
    if count == 0 { first = current }
    if count >= 2 { @add_triangle(first, previous, current) }
    previous = current
    count += 1
  }

  if count < 3 {
    fail Damage { message: "a face needs at least three corners" }
  }

  @builder.end_face()
  if @unlisted.take() is some(naming) { @inventory.namings.push(naming) }
}

inline fn Reader.add_triangle(edit self, a: Int, b: Int, c: Int) {
  if mesh.is_collapsed(@vertices[a].place, @vertices[b].place, @vertices[c].place) { return }
  first = @point_of(a)
  second = @point_of(b)
  third = @point_of(c)
  @builder.connect(first, second, third)
}

fn Reader.start_section(edit self, take group: Text) {
  @unlisted = Naming { object: @object, group }
  @sections.push(Section { start: @builder.face_count(), object: @object, group })
}

fn Reader.add_line(edit self, edit words: Words) {
  match words.next() {
    ['v'] => @vertices.push(Vertex { place: words.point() })
    ['f'] => @add_face(edit words)
    ['o'] => {
      @object = words.remainder().utf8_lossy()
      @start_section("")
    }
    ['g'] => @start_section(words.remainder().utf8_lossy())
    ['s', 'u', 'r', 'f'] => @inventory.has_curves = true
    else => {}
  }
}

// Returns a line without its backslash, if it ends in one that isn't in a comment.
inline fn before_backslash(line: [u8]) -> [u8]? {
  start = try line.trim().strip_suffix(`\`)
  if start.has('#') { none } else { start }
}

// True for a vertex or a face that goes on in the next line. Other lines may end in a Windows path.
pub inline fn is_wrapped(line: [u8]) -> Bool {
  var words = Words(before_backslash(line) else return false)
  words.next() is ['v'] | ['f']
}

pub fn read(file: [u8]) -> Model {
  // `held` has a wrapped line so far.
  var reader = Reader { builder: Builder() }, held = List<u8>()
  each_line(file, (edit words) => {
    line = words.remainder()
    if held.is_empty() and not is_wrapped(line) { return reader.add_line(edit words) }
    start = before_backslash(line)
    held.extend(start else line)
    held.push(' ')
    if start is none {
      var joined = Words(held)
      reader.add_line(edit joined)
      held.clear()
    }
  })

  if not held.is_empty() { fail Damage { message: "it's cut off after a backslash" } }
  Reader { builder, sections, inventory, .. } = take reader
  Model { whole: Frozen.of(builder.finish()), inventory, sections }
}
