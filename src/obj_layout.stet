// The layout of a vertex or a face in OBJ text: which of its bytes are digits, and what the others
// are. A modeling program writes millions of lines in a few layouts, so each layout is worked out
// once. A line that fits one is then checked and converted with no branch for each byte.
part proofs/obj_layout

import masks

// A line is passed as a window that starts `lead` bytes before it, so that any number can be loaded
// as the 8 bytes that end with it. What's in the window outside the line makes no difference.
pub const lead = 8
pub const window_size = 256 + 2 * lead
const longest_line = 128

pub type Kind = vertex | triangle | quad

// A byte fits if it's at most `span` above `low`. Each number is loaded from its entry of
// `offsets`, and masked by its entry of `keep`, which leaves the values of its last eight digits.
pub type Layout {
  low: [u8; longest_line] = [0; longest_line],
  span: [u8; longest_line] = [0; longest_line],
  keep: [u64; 4] = [0; 4],
  has_hundreds: [Bool; 3] = [false; 3],
  offsets: [u8; 4] = [0; 4],
  signs: [i8; 4] = [1; 4],
  pub readonly size: u8 = 0,  // with the line's ending
  pub readonly kind: Kind = :vertex,
}
  claim every column in 0..4 { is_mask(@keep[column]) and @signs[column].abs() == 1 }

// It keeps at most the low half of each byte, which is a digit's value.
spec fn is_mask(keep: u64) -> Bool { keep & 0xf0f0_f0f0_f0f0_f0f0 == 0 }

// The eight digits of a word as a number. The first is in the lowest byte.
spec fn number_in(word: u64) -> Int {
  opaque

  claim result >= 0

  two_digits(word) * 1_000_000
    + two_digits(word >> 16) * 10_000
    + two_digits(word >> 32) * 100
    + two_digits(word >> 48)
}

spec fn two_digits(word: u64) -> Int { Int(word & 0xff) * 10 + Int((word >> 8) & 0xff) }

// True if the window's first `size` bytes after its lead are each within their range.
spec fn Layout.allows(self, window: [u8], size: Int) -> Bool {
  every at in 0..size { @allows_byte(window, at) }
}

spec fn Layout.allows_byte(self, window: [u8], at: Int) -> Bool {
  0 <= at < min(longest_line, window.size - lead) and window[lead + at] -% @low[at] <= @span[at]
}

// No vertex or face fits this.
pub fn Layout.unknown() -> Layout { Layout {} }

// Checks the first `rows` times 64 bytes, which have to cover the line.
inline fn Layout.fits_rows(self, window: [u8], rows: Int) -> Bool {
  require window.size == window_size, 0 <= rows <= 2
  claim result == @allows(window, 64 * rows)

  var excess = [u8(0); 64]
  for row in 0..rows {
    invariant every lane in 0..64 { (excess[lane] == 0) == @allows_lane(window, lane, row) }

    for k in 0..64 {
      at = 64 * row + k
      excess[k] |= (window[lead + at] -% @low[at]).saturating_sub(@span[at])
    }
  }

  masks.bitmask_x64(k => excess[k] == 0) == u64.max_value()
}

pub simd fn Layout.fits(self, window: [u8]) -> Bool {
  claim result == @allows(window, longest_line)

  @fits_rows(window, 2)
}

// Returns a number from 0 to 255 that depends only on where the line's digits are.
pub simd fn hash(window: [u8]) -> u8 {
  require window.size == window_size

  var mixed: u64 = 0
  for half in 0..2 {
    endings = masks.bitmask_x64(k => window[lead + 64 * half + k] == '\n')
    digits = masks.bitmask_x64(k => window[lead + 64 * half + k] -% '0' <= 9)
    mixed = (mixed ^ (digits & (endings ^ (endings -% 1)))) *% 0x9e37_79b9_7f4a_7c15
    if endings != 0 { break }
  }

  u8(mixed >> 56)
}

pub const batch_size = 128
pub const group_size = 16

// The numbers of several lines: x, y and z in millionths, or a face's vertex numbers. There's a
// spare group at the end, so that a whole one can be loaded from any line.
pub type Batch {
  digits: [[u8; 8 * batch_size]; 4] = [[0; 8 * batch_size]; 4],
  pub readonly numbers: [[i32; batch_size + group_size]; 4] = [[0; batch_size + group_size]; 4],
}

pub fn Batch.new() -> Batch { Batch {} }

type Count = Int where 0 <= it <= batch_size

// Visits the lines that fit in their first `rows`, up to a batch of them, and returns how many.
inline fn Layout.each_fitting(self, text: [u8], rows: Int, visit: fn(Int, [u8])) -> Count {
  var at: Size = 0
  for line in 0..batch_size {
    if at + window_size >= text.size { return line }
    window = text[at..at + window_size]
    for row in 0..rows { text.prefetch(at + 1024 + 64 * row) }
    if not @fits_rows(window, rows) { return line }
    visit(line, window)
    at += @size
  }

  batch_size
}

simd fn Layout.gather_vertices(self, text: [u8], edit batch: Batch) -> Count {
  @each_fitting(text, 1, (line, window) => {
    for axis in 0..3 {
      // The tens and the units go over the point, which leaves eight digits in a row.
      at = Int(@offsets[axis])
      batch.digits[axis].store_le64(8 * line, window.load_le64(at + 2))
      batch.digits[axis].store_le16(8 * line, window.load_le16(at + 1))
    }
  })
}

simd fn Layout.gather_faces(self, text: [u8], edit batch: Batch) -> Count {
  @each_fitting(text, 2, (line, window) => {
    for corner in 0..4 {
      batch.digits[corner].store_le64(8 * line, window.load_le64(@offsets[corner]))
    }
  })
}

// Converts a group of numbers that have eight digits each.
inline fn values_of(digits: [u8], keep: u64, sign: i8) -> [i32; group_size] {
  require digits.size == 8 * group_size
  proved require is_mask(keep) and sign.abs() == 1
  claim every k in 0..group_size {
    result[k] == sign * number_in(digits.load_le64(8 * k) & keep)
  }

  var kept = [u8(0); 128], twos = [i16(0); 64], fours = [i32(0); 32], narrow = [i16(0); 32]
  var values = [i32(0); 16]
  for k in 0..16 {
    invariant every done in 0..k {
      kept.load_le64(8 * done) == digits.load_le64(8 * done) & keep
    }

    kept.store_le64(8 * k, digits.load_le64(8 * k) & keep)
  }

  for k in 0..64 {
    twos[k] = i16((kept.load_le16(2 * k) *% 0x0a01) >> 8)  // 10 × one + the next
  }

  for k in 0..32 { fours[k] = i32(twos[2 * k]) * 100 + i32(twos[2 * k + 1]) }
  for k in 0..32 { narrow[k] = i16.wrap(fours[k]) }
  for k in 0..16 {
    invariant every done in 0..k {
      values[done] == sign * number_in(digits.load_le64(8 * done) & keep)
    }

    proof pairs_make_the_number(kept, 8 * k, digits.load_le64(8 * k), keep)
    prove fours[2 * k] == 100 * pair_at(kept, 8 * k) + pair_at(kept, 8 * k + 2)
    prove narrow[2 * k] == fours[2 * k] and narrow[2 * k + 1] == fours[2 * k + 1]
    values[k] = (i32(narrow[2 * k]) * 10_000 + i32(narrow[2 * k + 1])) *% i32(sign)
  }

  values
}

spec fn Layout.columns(self) -> Int {
  if @kind is :quad { 4 } else { 3 }
}

spec fn Layout.has_converted(self, batch: Batch, column: Int, count: Int) -> Bool {
  0 <= column < 4 and count <= batch_size and every line in 0..count {
    batch.numbers[column][line]
      == @signs[column] * number_in(batch.digits[column].load_le64(8 * line) & @keep[column])
  }
}

simd fn Layout.convert(self, edit batch: Batch, count: Count) {
  claim batch.digits == old batch.digits
  claim every column in 0..@columns() { @has_converted(batch, column, count) }

  for line in 0..count by group_size {
    invariant every column in 0..@columns() { @has_converted(batch, column, line) }

    for column in 0..if @kind is :quad { 4 } else { 3 } {
      invariant every other in 0..@columns() {
        @has_converted(batch, other, line + if other < column { group_size } else { 0 })
      }

      digits = batch.digits[column][8 * line..][..8 * group_size]
      values = values_of(digits, @keep[column], @signs[column])
      for k in 0..group_size { batch.numbers[column][line + k] = values[k] }
    }
  }
}

// Reads the lines at the start of `text` that fit, and returns how many. The last `window_size`
// bytes of `text` are spare, and no line's window starts in them.
pub fn Layout.read(self, text: [u8], edit batch: Batch) -> Count {
  count = if @kind is :vertex {
    @gather_vertices(text, edit batch)
  } else {
    @gather_faces(text, edit batch)
  }

  @convert(edit batch, count)
  for axis in 0..3 {
    if not @has_hundreds[axis] { continue }
    (digits, unit) = (text[@offsets[axis]..], i32(@signs[axis]) * 100_000_000)
    for line in 0..count {
      batch.numbers[axis][line] += i32(digits[line * @size] - '0') * unit
    }
  }

  count
}

// A mask for the values of the digits in these bytes of a word.
fn digits_between(start: Int, end: Int) -> u64 {
  claim is_mask(result)

  (u64(0x0f0f_0f0f_0f0f_0f0f) >> (8 * (8 - end + start))) << (8 * start)
}

const digit = ascii_set("0123456789")
const blank = ascii_set(" \t\r")

// Takes a word such as -12.345678, which starts at `at` in its line.
fn Layout.add_coordinate(edit self, axis: Int, word: [u8], at: Size) -> Bool {
  point = word.skip(0, digit)
  places = max(word.size - point - 1, 0)
  if axis == 3 or not (1 <= point <= 3) or places > 6 { return false }
  if point < word.size {
    if word[point] != '.' or places == 0 or word.skip(point + 1, digit) < word.size { return false }
  }

  @offsets[axis] = u8(lead + at + point - 3)
  @keep[axis] = digits_between(Int(point == 1), 2 + places)
  @has_hundreds[axis] = point == 3
  true
}

// Takes a word such as 12/34/56.
fn Layout.add_corner(edit self, corner: Int, word: [u8], at: Size) -> Bool {
  end = word.skip(0, digit)
  if corner == 4 or not (1 <= end <= 8) or (end < word.size and word[end] != '/') { return false }
  @offsets[corner] = u8(lead + at + end - 8)
  @keep[corner] = digits_between(8 - end, 8)
  true
}

// Takes a line without its LF. Returns none unless it's a vertex or a face of the usual kind.
pub fn Layout.of(line: [u8]) -> Layout? {
  is_vertex = line.starts_with("v ")
  if not is_vertex and not line.starts_with("f ") { return none }
  if line.size >= if is_vertex { 64 } else { longest_line } { return none }
  if line.has('\\') { return none }  // It may go on in the next line.

  var layout = Layout { size: u8(line.size + 1) }, count = 0, at = line.skip(1, blank)
  while at < line.size {
    is_negative = line[at] == '-'
    at += Int(is_negative)
    word = line[at..][..line[at..].find_in_or_end(blank)]
    is_usual = if is_vertex {
      layout.add_coordinate(count, word, at)
    } else {
      layout.add_corner(count, word, at)
    }

    if not is_usual { return none }
    if is_negative { layout.signs[count] = -1 }
    count += 1
    at = line.skip(at + word.size, blank)
  }

  if count < 3 { return none }
  layout.kind = if is_vertex { :vertex } else if count == 3 { :triangle } else { :quad }
  for index, byte in line {
    (layout.low[index], layout.span[index]) = if byte.is_digit() { ('0', 9) } else { (byte, 0) }
  }

  layout.low[line.size] = '\n'
  layout.span[line.size + 1..].fill(255)
  layout
}
