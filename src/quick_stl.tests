import random
import vectors { vec3 }
import ./exports { as_binary_stl, as_text_stl, read_from }
import ./grids { any_grid }
import ./shapes { ball, cube }

fn read_bytes(file: [u8], piece_size: Size = 2048) -> Surface? {
  read(file.size, (at, edit into) => read_from(file, at, edit into), piece_size)
}

test "it reads what the plain reader does, however the file is cut into pieces" (seed: u32) {
  var rng = random.new(seed)
  file = as_binary_stl(any_grid(edit rng).outlines())
  expect read_bytes(file, 2048 + rng.below(9000))?.welded() == stl.read(file)
}

test "a change to any one number of a row is seen" {
  file = as_binary_stl(ball(3, 18, () => 1.0)[36..72])
  expect read_bytes(file)?.strips.size == 1
  for corner in 0..108 {
    for axis in 0..3 {
      var changed = copy file
      changed[header_size + offset_of(corner) + 4 * axis] ^= 1
      expect read_bytes(changed)?.welded() == stl.read(changed)
    }
  }
}

test "rows share their rails" {
  surface = read_bytes(as_binary_stl(ball(6, 30, () => 1.0))) else panic("it's sound")
  rails = surface.strips.filter(strip => strip.is_long()).map(strip => strip.rails())
  expect rails.size == 4 and Set.of(rails.flat_map(one => [one.up, one.down])).size == 5
}

test "a very long row is read as several" {
  length = longest_row + 20
  file = as_binary_stl(ball(3, length, () => 1.0)[2 * length..4 * length])
  surface = read_bytes(file) else panic("it's sound")
  expect surface.strips.size == 2 and surface.welded() == stl.read(file)
}

test "text, damage and a file that shrinks are left to the plain reader" {
  file = as_binary_stl(ball(6, 30, () => 1.0))
  expect read_bytes(file[..each(0, 83, 84, 5000)]) is none
  expect read_bytes(as_text_stl(cube(0.0, 1.0))) is none
  expect read_bytes(as_binary_stl(cube(0.0, each(F64.infinity(), F64.nan())))) is none
  expect read(file.size, (at, edit into) => read_from(file[..5000], at, edit into), 2048) is none
}

test "a number that isn't finite is seen anywhere in a row" {
  file = as_binary_stl(ball(3, 18, () => 1.0)[36..72])
  stray = each(F32.infinity(), F32.nan())
  for corner in 0..108 {
    // Each repeat of the corner changes with it, so that the row is still a row.
    var changed = copy file
    for other in 0..108 {
      at = header_size + offset_of(other)
      if bits_at(file, at) == bits_at(file, header_size + offset_of(corner)) {
        changed.store_le32(at + 4 * (corner % 3), stray.bits())
      }
    }

    expect read_bytes(changed) is none
  }
}

test "thousands of points that differ along just one axis stay apart, as the table grows" {
  (axis, count) = (each(0..3), 3000)
  var rng = random.new(1)
  corners = List.filled_by(3 * count, _ => {
    var numbers = [1.0; 3]
    numbers[axis] = F64(rng.below(count))
    vec3(numbers[0], numbers[1], numbers[2])
  })

  faces = corners.chunks(3).map(face => copy face)
  file = as_binary_stl(faces)
  expect read_bytes(file)?.welded() == stl.read(file)
}
