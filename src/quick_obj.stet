// Reads a sound OBJ file quickly, in segments that can each go to a core. Any other is left to
// obj.stet, which can say what's wrong with it.
import ./mesh
import ./obj_layout { lead, window_size }
import ./obj_segment { Reader, Segment, Unusual, max_vertices, own_first }
import ./omissions { Inventory, Naming }
import ./point_store { PointStore, Chunk }
import ./strip_list { Strip }
import ./surfaces { Surface }

// How far past a segment's end to look for the end of its last line, at first.
const overshoot = 256

// Reads the lines that start at an offset from `start` up to `end`. `read_at` fills a slice from an
// offset in the file, and returns how many bytes it got.
pub fn read_segment<E>(
  start: Size,
  end: Size,
  read_at: fn(Size, edit [u8]) -> Int fails E,
  piece_size: Size = 1 << 17,
) -> Segment {
  require start < end, piece_size > 0

  // After its lead, the buffer has the `held` bytes of the file that come before `at`.
  var reader = Reader(end - start), buffer = List<u8>(), held: Size = 0
  var at: Size = max(start - 1, 0), is_mid_line = start > 0
  loop {
    wanted = min(piece_size, max(end - at, held) + overshoot)
    buffer.grow_to(held + wanted + 1 + window_size, 0)
    got = read_at(at, edit buffer[lead + held..][..wanted])
    if got < wanted { buffer[lead + held + got] = '\n' }
    added = buffer[lead + held..][..got + Int(got < wanted)]

    // A line that ends at `end - 1` or later is the last.
    early = (end - 1 - at).clamp(0, added.size)
    last_ending = added[early..].find('\n').map(found => early + found)
    is_done = last_ending is not none or got < wanted
    (at, held) = (at + added.size, held + added.size)
    ending = (last_ending else added.find_last('\n')) else {
      if is_mid_line and at >= end { return reader.finish() }
      if is_mid_line { held = 0 }
      continue
    }

    lines = buffer[lead..][..held - added.size + ending + 1]
    skipped = if replace(edit is_mid_line, false) { lines.find_or_end('\n') + 1 } else { 0 }
    used = lines.size
    reader.add_lines(buffer[skipped..used + window_size])
    if is_done { return reader.finish() }
    held -= used
    buffer.copy_items(lead + used, lead, held)
  }
}

// The faces before the first o or g line have neither name, and no part can ask for a blank one.
data Section { object: Text, group: Text, strips: List<Strip>, triangle_count: Int }

pub type Model {
  pub readonly inventory: Inventory,
  points: Frozen<PointStore>,
  sections: List<Section>,
}

// Numbers the corners that count back, now that the segment's first vertex is known.
fn renumber(edit strips: [Strip], first_vertex: Int) {
  for edit strip in strips {
    for edit triangle in strip.pair {
      for edit corner in triangle {
        if corner >= max_vertices { corner = u32(Int(corner) - own_first + first_vertex) }
      }
    }
  }
}

// Takes all of a file's segments, in order.
pub fn Model.of(take segments: List<Segment>) -> Model {
  var chunks = List<Chunk>(), sections = List<Section>(), object = "", group = ""
  var vertex_count = 0, inventory = Inventory {}
  for segment in take segments {
    Segment { chunk, passages, needs_earlier, has_curves } = take segment
    if has_curves { inventory.has_curves = true }
    if needs_earlier > vertex_count or vertex_count + chunk.count() > max_vertices {
      fail Unusual {}
    }

    for passage in take passages {
      match passage.heading {
        :continued => {}
        :object(name) => (object, group) = (name, "")
        :group(name) => group = name
      }

      var strips = take passage.strips
      renumber(edit strips, vertex_count)
      triangle_count = strips.sum(strip => Int(strip.triangle_count))
      if triangle_count > 0 { inventory.namings.push(Naming { object, group }) }
      sections.push(Section { object, group, strips, triangle_count })
    }

    vertex_count += chunk.count()
    chunks.push(chunk)
  }

  if sections.sum(section => section.triangle_count) > mesh.max_triangles { fail Unusual {} }
  Model { inventory, points: Frozen.of(PointStore.of(chunks)), sections }
}

// The names of the objects and groups, in the file's order.
pub fn Model.names(self) -> List<Text> {
  names = @sections.flat_map(section => [section.object, section.group])
  Set.of(names.filter(name => not name.is_empty())).keys()
}

fn Section.is_in(self, selection: Text?) -> Bool {
  name = selection else return true
  @object == name or @group == name
}

// About how many triangles `select` would return.
pub fn Model.size_of(self, selection: Text?) -> Int {
  @sections.sum(section => if section.is_in(selection) { section.triangle_count } else { 0 })
}

// Returns one object or group, or with no name all of the file. Returns none for an unknown name.
pub fn Model.select(self, selection: Text?) -> Surface? {
  var stretches = List<[Strip]>()
  for section in @sections {
    if section.is_in(selection) { stretches.push(section.strips) }
  }

  if stretches.is_empty() and selection is not none { none } else { Surface(@points, stretches) }
}
