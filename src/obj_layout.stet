// The layout of a vertex or a face in OBJ text: which of its bytes are digits, and what the others
// are. A modeling program writes millions of lines in a few layouts, so each layout is worked out
// once. A line that fits one is then checked and converted with no branch for each byte.
import masks

// A line is passed as a window that starts `lead` bytes before it, so that any number can be loaded
// as the 8 bytes that end with it. What's in the window outside the line makes no difference.
pub const lead = 8
pub const window_size = 256 + lead
const longest_line = 128

pub type Kind = vertex | triangle | quad

// A byte fits if it's at most `span` above `low`. Each number is loaded from its entry of
// `offsets`, and masked by its 8 bytes of `keep`, which leaves the values of its digits.
pub type Layout {
  low: [u8; longest_line] = [0; longest_line],
  span: [u8; longest_line] = [0; longest_line],
  keep: [u8; 32] = [0; 32],
  offsets: [u8; 4] = [0; 4],
  pub readonly signs: [i8; 4] = [1; 4],
  pub readonly size: u8 = 0,  // with the line's ending
  pub readonly kind: Kind = :vertex,
}

// No vertex or face fits this.
pub fn Layout.unknown() -> Layout { Layout {} }

// Checks the first `rows` times 32 bytes, which have to cover the line.
inline fn Layout.fits_rows(self, window: [u8], rows: Int) -> Bool {
  require window.size == window_size, rows <= 4

  var excess = [u8(0); 32]
  for row in 0..rows {
    for k in 0..32 {
      at = 32 * row + k
      excess[k] |= (window[lead + at] -% @low[at]).saturating_sub(@span[at])
    }
  }

  masks.bitmask_x32(k => excess[k] == 0) == 0xffff_ffff
}

pub inline fn Layout.fits(self, window: [u8]) -> Bool { @fits_rows(window, 4) }

// A vertex that has a layout takes at most 64 bytes.
pub inline fn Layout.fits_vertex(self, window: [u8]) -> Bool { @fits_rows(window, 2) }

// Returns a number from 0 to 255 that depends only on where the line's digits are.
pub inline fn hash(window: [u8]) -> u8 {
  require window.size == window_size

  var mixed: u64 = 0
  for half in 0..2 {
    endings = masks.bitmask_x64(k => window[lead + 64 * half + k] == '\n')
    digits = masks.bitmask_x64(k => window[lead + 64 * half + k] -% '0' <= 9)
    mixed = (mixed ^ (digits & (endings ^ (endings -% 1)))) *% 0x9e37_79b9_7f4a_7c15
    if endings != 0 { break }
  }

  u8(mixed >> 56)
}

// The vertex numbers of a face, without their signs. A triangle's fourth is 0.
pub inline fn Layout.corners(self, window: [u8]) -> [u64; 4] {
  require window.size == window_size

  var words = [u64(0); 4], digits = [u8(0); 32], twos = [i16(0); 16], fours = [i32(0); 8]
  for k in 0..4 { words[k] = window.load_le64(@offsets[k]) }
  for k in 0..4 { digits.store_le64(8 * k, words[k]) }
  for k in 0..32 { digits[k] &= @keep[k] & 15 }
  for k in 0..16 { twos[k] = i16(digits[2 * k]) * 10 + i16(digits[2 * k + 1]) }
  for k in 0..8 { fours[k] = i32(twos[2 * k]) * 100 + i32(twos[2 * k + 1]) }
  for k in 0..4 {
    words[k] = u64(u32.wrap(fours[2 * k])) * 10_000 + u64(u32.wrap(fours[2 * k + 1]))
  }

  words
}

// The x, y and z of a vertex. The eight digits from its tens down are read as one number.
pub inline fn Layout.millionths(self, window: [u8]) -> [i32; 3] {
  require window.size == window_size

  var counts = [i32(0); 3]
  for axis in 0..3 {
    at = Int(@offsets[axis])
    without_point = u64(window.load_le16(at + 1)) | (window.load_le64(at + 2) & ~u64(0xffff))
    digits = without_point & @keep.load_le64(8 * axis)

    // Each product adds neighboring fields, with 10, 100 or 10,000 times the first of them.
    twos = ((digits *% 0x0a01) >> 8) & 0x00ff_00ff_00ff_00ff
    fours = ((twos *% 0x0064_0001) >> 16) & 0x0000_ffff_0000_ffff
    eight = Int((fours *% 0x2710_0000_0001) >> 32)
    hundreds = Int(window[at] & @keep[24 + axis])
    counts[axis] = i32((hundreds * 100_000_000 + eight) * @signs[axis])
  }

  counts
}

const digit = ascii_set("0123456789")
const blank = ascii_set(" \t\r")

// Takes a word such as -12.345678, which starts at `at` in its line.
fn Layout.add_coordinate(edit self, axis: Int, word: [u8], at: Size) -> Bool {
  point = word.skip(0, digit)
  places = max(word.size - point - 1, 0)
  if axis == 3 or not (1 <= point <= 3) or places > 6 { return false }
  if point < word.size {
    if word[point] != '.' or places == 0 or word.skip(point + 1, digit) < word.size { return false }
  }

  @offsets[axis] = u8(lead + at + point - 3)
  @keep[8 * axis + Int(point == 1)..8 * axis + 2 + places].fill(15)
  if point == 3 { @keep[24 + axis] = 15 }
  true
}

// Takes a word such as 12/34/56.
fn Layout.add_corner(edit self, corner: Int, word: [u8], at: Size) -> Bool {
  end = word.skip(0, digit)
  if corner == 4 or not (1 <= end <= 8) or (end < word.size and word[end] != '/') { return false }
  @offsets[corner] = u8(lead + at + end - 8)
  @keep[8 * corner + 8 - end..8 * corner + 8].fill(15)
  true
}

// Takes a line without its LF. Returns none unless it's a vertex or a face of the usual kind.
pub fn Layout.of(line: [u8]) -> Layout? {
  is_vertex = line.starts_with("v ")
  if not is_vertex and not line.starts_with("f ") { return none }
  if line.size >= if is_vertex { 64 } else { longest_line } { return none }

  var layout = Layout { size: u8(line.size + 1) }, count = 0, at = line.skip(1, blank)
  while at < line.size {
    is_negative = line[at] == '-'
    at += Int(is_negative)
    word = line[at..][..line[at..].find_in_or_end(blank)]
    is_usual = if is_vertex {
      layout.add_coordinate(count, word, at)
    } else {
      layout.add_corner(count, word, at)
    }

    if not is_usual { return none }
    if is_negative { layout.signs[count] = -1 }
    count += 1
    at = line.skip(at + word.size, blank)
  }

  if count < 3 { return none }
  layout.kind = if is_vertex { :vertex } else if count == 3 { :triangle } else { :quad }
  for index, byte in line {
    (layout.low[index], layout.span[index]) = if byte.is_digit() { ('0', 9) } else { (byte, 0) }
  }

  layout.low[line.size] = '\n'
  layout.span[line.size + 1..].fill(255)
  layout
}
