// What the two text formats for meshes have in common.
import vectors { vec3 }
import ./mesh { BuildError, Vec }

// What's wrong with a mesh file.
pub data Damage { message: Text }

const blank = ascii_set(" \t\r\n")
pub const line_endings = ascii_set("\r\n")

// The words of some text, which are read from the left.
pub type Words { pub readonly rest: [u8] }

pub fn Words.new(text: [u8]) -> Words { Words { rest: text } }

// Returns the next word, which is empty at the end of the text.
pub inline fn Words.next(edit self) -> [u8] {
  from_word = @rest[@rest.skip(0, blank)..]
  end = from_word.find_in_or_end(blank)
  @rest = from_word[end..]
  from_word[..end]
}

// True if a line ends before the next word.
pub inline fn Words.is_at_line_end(self) -> Bool {
  for byte in @rest {
    if byte != ' ' and byte != '\t' { return line_endings.has(byte) }
  }

  false
}

// Returns the rest of the text, which may be a name with spaces in it.
pub fn Words.remainder(self) -> [u8] { @rest.trim() }

fn Words.number(edit self) -> F64 {
  if @next().to_float() is some(number) and number.is_finite() { return number }
  fail Damage { message: "a vertex needs three finite numbers" }
}

pub fn Words.point(edit self) -> Vec {
  x = @number()
  y = @number()
  z = @number()
  vec3(x, y, z)
}

// Takes a file or a line, since joined exports each start with their own byte-order mark.
pub inline fn without_mark(text: [u8]) -> [u8] {
  if text is [0xff, 0xfe, ..] | [0xfe, 0xff, ..] {
    fail Damage { message: "it's in UTF-16. Save it as UTF-8" }
  }

  text.strip_prefix("\u{feff}") else text
}

// A line ends in LF, CR LF or CR.
inline fn split_lines<E>(text: [u8], visit: fn([u8]) fails E) {
  for stretch in text.split('\n') {
    for line in (stretch.strip_suffix("\r") else stretch).split('\r') { visit(line) }
  }
}

// The number of the last line of a file's start.
pub fn line_number(start: [u8]) -> Int {
  var number = 0
  split_lines(start, _ => number += 1)
  number
}

// Passes each line to `visit`, and adds the line's number to any failure.
pub inline fn each_line(text: [u8], visit: fn(edit Words) fails Damage | BuildError) {
  var number = 0
  split_lines(text, line => {
    number += 1
    {
      var words = Words(without_mark(line))
      visit(edit words)
    } catch e {
      message: Str = match e {
        Damage(damage) => damage.message
        BuildError(error) => error.message
      }

      fail Damage { message: "line {number}: {message}" }
    }
  })
}
