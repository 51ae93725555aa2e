// Reads the lines in one stretch of an OBJ file, without knowing what came before them.
import masks
import ./mesh { Vec }
import ./mesh_text { Words, line_endings, without_mark }
import ./obj
import ./obj_layout { Batch, Kind, Layout, group_size, lead, window_size }
import ./point_store { Columns, Coordinate, Chunk }
import ./strip_list { Strip }

// The file is damaged, has a wrapped line, or is too large for this reader.
pub data Unusual {}

// A corner that counts back is numbered as if the segment's first vertex were `own_first`. That
// keeps it apart from the other corners, which are all below `max_vertices`.
pub const max_vertices = 1 << 30
pub const own_first = 5 << 29

pub type Heading = continued | object(Text) | group(Text)

// The faces from one o or g line to the next.
pub data Passage { heading: Heading, strips: List<Strip> }

// Its faces are only sound if at least `needs_earlier` vertices come before it.
pub data Segment { chunk: Chunk, passages: List<Passage>, needs_earlier: Int, has_curves: Bool }

// The vertices so far are those of `wide` and then those of `narrow`. `layouts` has the ones that
// were seen, by their hash.
pub type Reader {
  wide: Columns<F64> = Columns<F64> {},
  narrow: Columns<i32> = Columns<i32> {},
  passages: List<Passage> = [],
  heading: Heading = :continued,
  strips: List<Strip> = [],
  needs_earlier: Int = 0,
  has_curves: Bool = false,
  layouts: List<Layout> = List.filled(64, Layout.unknown()),
  expected_vertices: Size,
}

// `size` is about how many bytes it will be given.
pub fn Reader.new(size: Size) -> Reader { Reader { expected_vertices: size / 28 } }

inline fn Reader.vertex_count(self) -> Int { @wide.x.size + @narrow.x.size }

fn Reader.widen(edit self) {
  narrow = replace(edit @narrow, Columns<i32> {})
  for index in 0..narrow.x.size {
    point = narrow.at(index)
    @wide.push(point.x, point.y, point.z)
  }
}

fn in_millionths(number: F64) -> i32? {
  count = try i32.of(try (number * 1e6).round().to_int())
  if count.value() == number { count } else { none }
}

fn Reader.add_vertex(edit self, point: Vec) {
  if @wide.x.is_empty()
      and (in_millionths(point.x), in_millionths(point.y), in_millionths(point.z))
        is (some(x), some(y), some(z)) {
    return @narrow.push(x, y, z)
  }

  @widen()
  @wide.push(point.x + 0.0, point.y + 0.0, point.z + 0.0)
}

// Takes a vertex's number as a face gives it.
inline fn Reader.corner_for(edit self, number: Int) -> u32 {
  // A face that passes only names vertices that come before it, once `needs_earlier` is met.
  claim if succeeds {
    number != 0 and number.abs() <= @needs_earlier + @vertex_count()
  }

  claim @needs_earlier >= old @needs_earlier

  if number == 0 or not (-max_vertices <= number <= max_vertices) { fail Unusual {} }
  @needs_earlier = max(@needs_earlier, number.abs() - @vertex_count())
  u32(if number > 0 { number - 1 } else { own_first + @vertex_count() + number })
}

fn Reader.add_face(edit self, edit words: Words) {
  var first: u32 = 0, previous: u32 = 0, count = 0
  loop {
    word = words.next()
    if word.is_empty() or word[0] == '#' { break }
    number = word.cut('/').0.to_int() else fail Unusual {}
    current = @corner_for(number)
    if count == 0 { first = current }
    if count >= 2 {
      strip_list.add_triangle(edit @strips, [first, previous, current], count > 2)
    }

    previous = current
    count += 1
  }

  if count < 3 { fail Unusual {} }
}

fn Reader.start_passage(edit self, take heading: Heading) {
  @passages.push(Passage { heading: replace(edit @heading, heading), strips: @strips.take() })
}

// Reads any line, a word at a time.
fn Reader.add_line(edit self, marked: [u8]) {
  line = without_mark(marked) catch _ { fail Unusual {} }
  if obj.is_wrapped(line) { fail Unusual {} }
  var words = Words(line)
  match words.next() {
    ['v'] => @add_vertex(words.point() catch _ { fail Unusual {} })
    ['f'] => @add_face(edit words)
    ['o'] => @start_passage(:object(words.remainder().utf8_lossy()))
    ['g'] => @start_passage(:group(words.remainder().utf8_lossy()))
    ['s', 'u', 'r', 'f'] => @has_curves = true
    else => {}
  }
}

fn Reader.add_vertices(edit self, batch: Batch, count: Size) {
  if @vertex_count() == 0 { @narrow.reserve(@expected_vertices) }
  @narrow.x.extend(batch.numbers[0][..count])
  @narrow.y.extend(batch.numbers[1][..count])
  @narrow.z.extend(batch.numbers[2][..count])
}

// True if the next line's first few corners are each one more than this line's.
spec fn steps_on(batch: Batch, line: Int, corners: Int) -> Bool {
  0 <= line < obj_layout.batch_size + group_size - 1
    and corners <= 4
    and every corner in 0..corners {
      batch.numbers[corner][line + 1] -% batch.numbers[corner][line] == 1
    }
}

// Returns where a row of quads ends, in which each corner is one vertex on from the face before.
inline fn row_end(batch: Batch, start: Size, count: Size) -> Size {
  require start < count <= obj_layout.batch_size
  claim start < result <= count
  claim every line in start..result - 1 { steps_on(batch, line, 4) }

  for line in start..count by group_size {
    var misses = [i32(0); group_size]
    for corner in 0..4 {
      invariant every lane in 0..group_size {
        misses[lane] != 0 or steps_on(batch, line + lane, corner)
      }

      numbers = batch.numbers[corner][line..line + group_size + 1]
      for k in 0..group_size { misses[k] |= (numbers[k + 1] -% numbers[k]) ^ 1 }
    }

    breaks = masks.bitmask_x16(k => misses[k] != 0)

    if breaks != 0 { return min(line + breaks.trailing_zeros() + 1, count) }
  }

  count
}

simd fn Reader.add_faces(edit self, batch: Batch, count: Size, kind: Kind) {
  var line: Size = 0
  while line < count {
    a = @corner_for(batch.numbers[0][line])
    b = @corner_for(batch.numbers[1][line])
    c = @corner_for(batch.numbers[2][line])
    if kind is :triangle {
      strip_list.add_triangle(edit @strips, [a, b, c], false)
      line += 1
      continue
    }

    d = @corner_for(batch.numbers[3][line])
    end = row_end(batch, line, count)

    // The row's last face has to be sound too, and then so are those between.
    for corner in 0..4 { _ = @corner_for(batch.numbers[corner][end - 1]) }
    triangle_count = u32(2 * (end - line))
    row = Strip { pair: [[a, b, c], [a, c, d]], joins: [false, true], triangle_count }
    strip_list.add_quads(edit @strips, row)
    line = end
  }
}

// Returns the size of the lines whose first word starts with v and isn't just v, such as normals.
simd fn skip_attributes(text: [u8]) -> Size {
  var at: Size = 0
  while at + window_size < text.size {
    text.prefetch(at + 1024)
    block = text[at + lead..at + lead + 66]
    stops = masks.bitmask_x64(k => {
      ends_line = (block[k] == '\n') | ((block[k] == '\r') & (block[k + 1] != '\n'))
      ends_line & ((block[k + 1] != 'v') | (block[k + 2] <= ' '))
    })

    if stops != 0 { return at + masks.first_set_bit(stops) + 1 }
    at += 64
  }

  at
}

// Returns the first line without its last byte, and whether that's an LF and not a CR alone.
inline fn first_line(text: [u8]) -> ([u8], Bool) {
  end = text.find_in_or_end(line_endings)
  size = end + Int(text[end..].starts_with("\r\n"))
  (text[..size], text[size] == '\n')
}

// `text` is whole lines with their LFs. It has `lead` spare bytes before them, and enough after
// them to make `window_size` in all.
pub fn Reader.add_lines(edit self, text: [u8]) {
  var at: Size = 0, batch = Batch(), layouts = @layouts.take()
  while at + window_size < text.size {
    (rest, window) = (text[at..], text[at..at + window_size])
    (first, second) = (window[lead], window[lead + 1])
    if first == 'v' and second > ' ' {
      at += skip_attributes(rest)
      continue
    }

    edit layout = layouts[obj_layout.hash(window) / 4]
    if second != ' ' or not layout.fits(window) {
      (line, ends_in_feed) = first_line(rest[lead..])
      layout = (if ends_in_feed { Layout.of(line) } else { none }) else {
        @add_line(line)
        at += line.size + 1
        continue
      }
    }

    count = layout.read(rest, edit batch)
    if layout.kind is :vertex {
      @add_vertices(batch, count)
    } else {
      @add_faces(batch, count, layout.kind)
    }

    at += count * layout.size
  }

  @layouts = layouts
}

pub fn Reader.finish(take self) -> Segment {
  var reader = take self
  reader.start_passage(:continued)
  if not reader.wide.x.is_empty() { reader.widen() }
  reader.narrow.shrink_to_fit()
  reader.wide.shrink_to_fit()
  Reader { wide, narrow, passages, needs_earlier, has_curves, .. } = take reader
  chunk: Chunk = if wide.x.is_empty() { :millionths(narrow) } else { :doubles(wide) }
  Segment { chunk, passages, needs_earlier, has_curves }
}
