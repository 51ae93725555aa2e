// Reads a sound binary STL file quickly, a piece at a time. Any other is left to stl.stet, which
// can say what's wrong with it.
//
// STL repeats a point for each of its triangles. In a row of quads the repeats come in a pattern,
// so they can be compared where they lie, and only each rail's first point has to be looked up.
import masks
import ./mesh
import ./point_store { Columns, PointStore, each_row_start, row_size }
import ./stl { header_size, record_size }
import ./strip_list { Strip, long_strip }
import ./surfaces { Surface }

const quad_size = 2 * record_size

// The bits of a corner's x and y, and of its z.
type Bits = (u64, u32)

inline fn bits_at(records: [u8], at: Size) -> Bits {
  (records.load_le64(at), records.load_le32(at + 8))
}

// Where a corner is, if those of all the records are numbered in turn.
inline fn offset_of(corner: Size) -> Size { corner / 3 * record_size + corner % 3 * 12 + 12 }

// Adding 0 turns -0 into 0.
inline fn number_at(records: [u8], at: Size) -> F32 { F32.from_bits(records.load_le32(at)) + 0.0 }

// How the six corners of each quad in a row repeat. The offsets are from the quad before it.
data Pattern {
  rails: [u8; 6],          // which rail each corner is on
  steps: [u8; 6],          // 1 if the corner is at the quad's far end, and else 0
  fresh: [u8; 2],          // the offset of each rail's next point
  repeats: [(u8, u8); 4],  // the offsets of each other corner, and of the one that it repeats
}

// Guesses at a pattern from the first two quads. Returns none unless they share just one side.
fn find_pattern(records: [u8]) -> Pattern? {
  var corners = [(u64(0), u32(0)); 12]
  for corner in 0..12 { corners[corner] = bits_at(records, offset_of(corner)) }
  var pattern = Pattern { rails: [0; 6], steps: [0; 6], fresh: [0; 2], repeats: [(0, 0); 4] }
  var sources = [0; 6], fresh = 0, repeats = 0
  for corner in 0..6 {
    source = try corners.find(corners[6 + corner])
    sources[corner] = source
    if source == 6 + corner {
      if fresh == 2 { return none }
      (pattern.rails[corner], pattern.fresh[fresh]) = (u8(fresh), u8(offset_of(source)))
      fresh += 1
    } else {
      if repeats == 4 { return none }
      pattern.repeats[repeats] = (u8(offset_of(6 + corner)), u8(offset_of(source)))
      repeats += 1
    }
  }

  // Each corner has to be a fresh point of its own quad, or of the one before.
  for corner, source in sources {
    if sources[source % 6] != 6 + source % 6 { return none }
    (pattern.rails[corner], pattern.steps[corner]) = (pattern.rails[source % 6], u8(source / 6))
  }

  pattern
}

// Any offset of a pattern can be read from a window of this size. The buffer has that much to
// spare.
const window_size = 256 + 16

// True if the quad after the one at this offset repeats its corners as the pattern says, bit for
// bit.
spec fn Pattern.holds_at(self, records: [u8], at: Int) -> Bool {
  every byte in 0..12 { @repeats_byte(records, at, byte, 4) }
}

// True if this byte of each of the first few repeated corners matches.
spec fn Pattern.repeats_byte(self, records: [u8], at: Int, byte: Int, count: Int) -> Bool {
  0 <= at <= records.size - window_size
    and 0 <= byte < 16
    and count <= 4
    and every index in 0..count {
      records[at + @repeats[index].0 + byte] == records[at + @repeats[index].1 + byte]
    }
}

inline fn Pattern.fits(self, window: [u8]) -> Bool {
  require window.size == window_size
  claim result == @holds_at(window, 0)

  var changes = [u8(0); 16], changed: u32 = 0
  for index in 0..4 {
    invariant every byte in 0..16 {
      (changes[byte] == 0) == @repeats_byte(window, 0, byte, index)
    }

    (at, source) = (Int(@repeats[index].0), Int(@repeats[index].1))
    for k in 0..16 {
      invariant every byte in 0..16 {
        (changes[byte] == 0) == @repeats_byte(window, 0, byte, index + Int(byte < k))
      }

      changes[k] |= window[at + k] ^ window[source + k]
    }
  }

  for k in 0..16 {
    invariant ((changed & 0xfff) == 0) == every byte in 0..min(k, 12) { changes[byte] == 0 }

    changed |= if changes[k] != 0 { u32(1) << k } else { 0 }
  }

  (changed & 0xfff) == 0
}

// A longer row is read as several. A power of two would put the scratch rows in the same cache
// sets.
const longest_row = 4111

// The x, y and z of each of a rail's points, and a spare number that lets it be copied as a vector.
type Rail = [u8; 16 * (longest_row + 1)]

inline fn copy_point(edit rail: Rail, index: Size, records: [u8], at: Size) {
  rail[16 * index..16 * index + 16].copy_from(records[at..at + 16])
}

// `records` starts with the last of the `known` quads of a row. Follows the row to its end, or to
// `limit` quads in all, and returns how many it then has.
simd fn Pattern.follow(
  self,
  records: [u8],
  known: Size,
  limit: Size,
  edit rails: [Rail; 2],
) -> Size {
  require known <= limit <= longest_row
  claim known <= result <= limit
  claim every quad in 0..result - known { @holds_at(records, quad * quad_size) }
  claim result == limit or not @holds_at(records, (result - known) * quad_size)

  var at: Size = 0
  for count in known..limit {
    window = records[at..at + window_size]
    for line in 0..2 { records.prefetch(at + 1024 + 64 * line) }
    if not @fits(window) { return count }
    for rail in 0..2 {
      copy_point(edit rails[rail], count + 1, window, @fresh[rail])
    }

    at += quad_size
  }

  limit
}

// A point's bits, and its number plus one, or 0 if the slot is free.
data Slot { xy: u64 = 0, z: u32 = 0, entry: u32 = 0 }

// `slots` is a hash table with linear probing, of the points that were looked up. It starts small,
// since rows need few, but may have to grow to hold all the `expected_points`.
type Reader {
  points: Columns<F32> = Columns<F32> {},
  strips: List<Strip> = [],
  slots: List<Slot> = List.filled(2048, Slot {}),
  used_slots: Size = 0,
  expected_points: Size,
  is_finite: Bool = true,
  axes: [[F32; longest_row + 1]; 3] = [[0.0; longest_row + 1]; 3],  // scratch space for a rail
}
  claim @points.x.size == @points.y.size == @points.z.size
  claim are_slots_for(@slots, @points)

// True if each slot that's in use names a point that has its bits.
spec fn are_slots_for(slots: [Slot], points: Columns<F32>) -> Bool {
  every slot in slots {
    slot.entry == 0 or has_bits(points, slot.entry - 1, (slot.xy, slot.z))
  }
}

spec fn has_bits(points: Columns<F32>, point: Int, bits: Bits) -> Bool {
  0 <= point < min(points.x.size, min(points.y.size, points.z.size))
    and is_same(points.x[point], F32.from_bits(u32.wrap(bits.0)) + 0.0)
    and is_same(points.y[point], F32.from_bits(u32.wrap(bits.0 >> 32)) + 0.0)
    and is_same(points.z[point], F32.from_bits(bits.1) + 0.0)
}

// True if this point has the three numbers at this offset.
spec fn Reader.has_point(self, point: Int, records: [u8], at: Int) -> Bool {
  0 <= point < @points.x.size
    and 0 <= at <= records.size - 12
    and is_same(@points.x[point], number_at(records, at))
    and is_same(@points.y[point], number_at(records, at + 4))
    and is_same(@points.z[point], number_at(records, at + 8))
}

spec fn is_same(one: F32, other: F32) -> Bool { one == other or identical(one, other) }

spec fn Reader.keeps_points_of(self, before: Reader) -> Bool {
  count = before.points.x.size
  count <= @points.x.size
    and identical(@points.x[..count], before.points.x[..])
    and identical(@points.y[..count], before.points.y[..])
    and identical(@points.z[..count], before.points.z[..])
}

inline fn Reader.first_slot(self, bits: Bits) -> Int {
  mixed = bits.0 ^ (u64(bits.1) *% 0xd6e8_feb8_6659_fd93)
  hash = (mixed *% 0x9e37_79b9_7f4a_7c15) ^ mixed.mul_high(0x9e37_79b9_7f4a_7c15)
  Int(hash >> 16) & (@slots.size - 1)
}

// Returns the slot that holds this point, or else the free one where it belongs.
inline fn Reader.slot_for(self, bits: Bits) -> Int {
  var index = @first_slot(bits)
  loop {
    slot = @slots[index]
    if (slot.entry == 0) | ((slot.xy == bits.0) & (slot.z == bits.1)) { return index }
    index = (index + 1) & (@slots.size - 1)
  }
}

fn Reader.grow(edit self) {
  claim identical(@points, old @points)

  least = if @slots.size < 1 << 15 { 0 } else { 1 << (2 * @expected_points).bit_width() }
  larger = List.filled(max(2 * @slots.size, least), Slot {})
  for slot in replace(edit @slots, larger) {
    if slot.entry != 0 { @slots[@slot_for((slot.xy, slot.z))] = slot }
  }
}

inline fn Reader.fill_slot(edit self, index: Int, bits: Bits, point: u32) {
  proved require has_bits(@points, point, bits)
  claim identical(@points, old @points)

  @used_slots += Int(@slots[index].entry == 0)
  @slots[index] = Slot { xy: bits.0, z: bits.1, entry: point + 1 }
  if 2 * @used_slots > @slots.size { @grow() }
}

inline fn Reader.add_point(edit self, record: [u8], at: Size) -> u32 {
  claim @has_point(result, record, at) and @keeps_points_of(old self)

  bits = bits_at(record, at)
  slot = @slot_for(bits)
  if @slots[slot].entry != 0 { return @slots[slot].entry - 1 }

  (x, y, z) = (number_at(record, at), number_at(record, at + 4), number_at(record, at + 8))
  if not (x.is_finite() and y.is_finite() and z.is_finite()) { @is_finite = false }
  point = u32(@points.x.size)
  @points.push(x, y, z)
  @fill_slot(slot, bits, point)
  point
}

const lookahead = 8  // How many records ahead the hash table's slots are fetched.

// Adds the first of the records.
fn Reader.add_triangle(edit self, records: [u8]) {
  if records.slice(lookahead * record_size, (lookahead + 1) * record_size) is some(later) {
    for at in [12, 24, 36] { @slots.prefetch(@first_slot(bits_at(later, at))) }
  }

  record = records[..record_size]
  a = @add_point(record, 12)
  b = @add_point(record, 24)
  c = @add_point(record, 36)
  strip_list.add_loose(edit @strips, [a, b, c], false)
}

inline fn begins_with(numbers: [F32], start: [F32]) -> Bool {
  claim if result {
    start.size <= numbers.size and every at, number in start { numbers[at] == number }
  }

  front = numbers.slice(0, start.size) else return false
  var changes: u16 = 0
  each_row_start(start.size, at => {
    (ours, theirs) = (front[at..at + row_size], start[at..at + row_size])
    changes |= masks.bitmask_x16(k => ours[k] != theirs[k])
  })

  changes == 0
}

spec fn has_axis(numbers: [F32], rail: Rail, axis: Int, count: Int) -> Bool {
  0 <= axis < 3 and count <= min(numbers.size, longest_row + 1) and every index in 0..count {
    identical(numbers[index], number_at(rail, 16 * index + 4 * axis))
  }
}

// Returns the number of the rail's first point. It's usually a rail of the row before, or all new.
simd fn Reader.add_rail(edit self, rail: Rail, count: Size) -> u32 {
  require row_size <= count <= longest_row + 1
  claim every index in 0..count { @has_point(result + index, rail, 16 * index) }
  claim @keeps_points_of(old self)

  // A number less itself is 0 unless it's infinite or NaN.
  var strays = [F32(0); row_size]
  each_row_start(count, at => {
    points = rail[16 * at..16 * (at + row_size)]
    var numbers = [F32(0); 4 * row_size], axes = [[F32(0); row_size]; 3]
    for k in 0..4 * row_size { numbers[k] = F32.from_bits(points.load_le32(4 * k)) }
    for axis in 0..3 {
      invariant every other in 0..3 {
        has_axis(@axes[other], rail, other, if other < axis { at + row_size } else { at })
      }

      for k in 0..row_size { axes[axis][k] = numbers[4 * k + axis] + 0.0 }
      prove every k in 0..row_size {
        identical(axes[axis][k], number_at(rail, 16 * (at + k) + 4 * axis))
      }

      for k in 0..row_size { strays[k] += axes[axis][k] - axes[axis][k] }
      @axes[axis][at..at + row_size].copy_from(axes[axis])
    }
  })

  if masks.bitmask_x16(k => strays[k] != 0.0) != 0 { @is_finite = false }
  (x, y, z) = (@axes[0][..count], @axes[1][..count], @axes[2][..count])
  slot = @slot_for(bits_at(rail, 0))
  known = Int(@slots[slot].entry) - 1
  if known >= 0
      and begins_with(@points.x[known..], x)
      and begins_with(@points.y[known..], y)
      and begins_with(@points.z[known..], z) {
    return u32(known)
  }

  first = u32(@points.x.size)
  @points.x.extend(x)
  @points.y.extend(y)
  @points.z.extend(z)
  @fill_slot(slot, bits_at(rail, 0), first)
  first
}

fn Reader.add_row(edit self, pattern: Pattern, rails: [Rail; 2], quad_count: Size) {
  var firsts = [u32(0); 2], pair = [[u32(0); 3]; 2]
  for rail in 0..2 { firsts[rail] = @add_rail(rails[rail], quad_count + 1) }
  for corner in 0..6 {
    pair[corner / 3][corner % 3] = firsts[pattern.rails[corner]] + u32(pattern.steps[corner])
  }

  @strips.push(Strip { pair, joins: [false, false], triangle_count: u32(2 * quad_count) })
}

// If the records start with a long row, puts its first `long_strip` quads in `rails`.
fn start_row(records: [u8], previous: Pattern?, edit rails: [Rail; 2]) -> Pattern? {
  if previous is some(pattern) and pattern.starts(records, edit rails) { return pattern }
  pattern = try find_pattern(records)
  if pattern.starts(records, edit rails) { pattern } else { none }
}

fn Pattern.starts(self, records: [u8], edit rails: [Rail; 2]) -> Bool {
  if @follow(records, 1, long_strip, edit rails) < long_strip { return false }

  // No quad comes before the first, so its corners can only be checked against each other.
  var seen: [[Bits?; 2]; 2] = [[none; 2]; 2]
  for corner in 0..6 {
    (rail, step, at) = (@rails[corner], @steps[corner], offset_of(corner))
    if seen[rail][step] is some(bits) and bits != bits_at(records, at) { return false }
    seen[rail][step] = bits_at(records, at)
    copy_point(edit rails[rail], step, records, at)
  }

  true
}

// The bytes of a file from `start` to `end`.
type Buffer { bytes: List<u8>, file_size: Size, start: Size = 0, end: Size = 0 }

// Makes sure that it has `size` bytes from `at` on, or the rest of the file. Returns false if the
// file has shrunk.
inline fn Buffer.reach<E>(
  edit self,
  at: Size,
  size: Size,
  read_at: fn(Size, edit [u8]) -> Int fails E,
) -> Bool {
  if min(at + size, @file_size) <= @end { return true }
  @start = at - at % 64
  @end = min(@start + @bytes.size - window_size, @file_size)
  wanted = @end - @start
  read_at(@start, edit @bytes[..wanted]) == wanted
}

inline fn Buffer.from(self, at: Size) -> [u8] { @bytes[at - @start..] }

// `read_at` fills a slice from an offset in the file, and returns how many bytes it got.
pub fn read<E>(
  file_size: Size,
  read_at: fn(Size, edit [u8]) -> Int fails E,
  piece_size: Size = 1 << 17,
) -> Surface? {
  require piece_size >= 2048

  var buffer = Buffer { bytes: List.filled(min(piece_size, file_size) + window_size, 0), file_size }
  if file_size < header_size or not buffer.reach(0, header_size, read_at) { return none }
  count = try stl.binary_count(buffer.bytes[..buffer.end], file_size)
  if count > mesh.max_triangles { return none }

  // A closed mesh has about half as many points as triangles.
  var reader = Reader { expected_points: count / 2 + count / 64 }
  var rails: [Rail; 2] = [[0; 16 * (longest_row + 1)]; 2]
  reader.points.reserve(reader.expected_points)
  var at: Size = header_size, row_end = at, next_try = at, previous: Pattern? = none
  while at < file_size and reader.is_finite {
    if not buffer.reach(at, long_strip * quad_size, read_at) { return none }
    may_be_row = next_try <= at and at + long_strip * quad_size <= file_size
    found = if may_be_row { start_row(buffer.from(at), previous, edit rails) } else { none }
    pattern = found else {
      // The longer that it's been since a row, the less often it's worth looking for one.
      if may_be_row { next_try = at + min((at - row_end) / 2048, 64 * record_size) }
      reader.add_triangle(buffer.from(at))
      at += record_size
      continue
    }

    var quads: Size = long_strip
    loop {
      last = at + (quads - 1) * quad_size
      if not buffer.reach(last, 2 * quad_size, read_at) { return none }
      limit = min((buffer.end - at) / quad_size, longest_row)
      known = replace(edit quads, pattern.follow(buffer.from(last), quads, limit, edit rails))
      if quads < limit or quads == known { break }
    }

    reader.add_row(pattern, rails, quads)
    at += quads * quad_size
    (row_end, previous) = (at, pattern)
  }

  Reader { points, strips, is_finite, .. } = take reader
  if not is_finite { return none }
  Surface(Frozen.of(PointStore.of([:singles(points)])), [strips[..]])
}
