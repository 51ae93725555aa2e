import random { Rng }
import ./exports { read_from }
import ./grids { any_grid }
import ./obj

const example = embed "../examples/first-light/ship.obj"

fn read_bytes(file: [u8], segment_size: Size, piece_size: Size) -> Model {
  Model.of(List.filled_by(file.size.ceil_div(segment_size), index => {
    (start, end) = (index * segment_size, min((index + 1) * segment_size, file.size))
    read_segment(start, end, (at, edit into) => read_from(file, at, edit into), piece_size)
  }))
}

fn expect_same_as_plain(file: [u8], segment_size: Size, piece_size: Size) {
  plain = obj.read(file) catch _ {
    expect read_bytes(file, segment_size, piece_size) fails Unusual {}
    return
  }

  quick = read_bytes(file, segment_size, piece_size)
  expect quick.select(none)?.welded() == plain.whole.value
  expect quick.names() == plain.names() and quick.select("missing") is none
  for name in plain.names() { expect quick.select(name)?.welded() == plain.select(name) }
}

// One or two objects, each in the style of some modeling program.
fn any_file(edit rng: Rng) -> List<u8> {
  var file: Text = ["", "\u{feff}"][rng.below(2)], first = 1
  for _ in 0..1 + rng.below(2) {
    (grid, places, style) = (any_grid(edit rng), [0, 3, 6, 6, 6, 9][rng.below(6)], rng.below(4))
    file.add(["", "o hull\n", "o left wing\n", "g hull\n"][rng.below(4)])
    for point in grid.vertices {
      file.add("v {[point.x, point.y, point.z].map(n => n.to_fixed(places)).join(" ")}\n")
    }

    file.add("vn 0.0 1.0 0.0\nvt 0.5 0.5\n".repeat(rng.below(30)))
    offset = if rng.below(3) == 0 { -grid.vertices.size } else { first }
    for face in grid.faces {
      if rng.below(150) == 0 {
        file.add(["g fin\n", "g\n", "s 1\n", "\n", " "][rng.below(5)])
      }

      corners = face.map(n => "{n + offset}" + ["", "/{n}", "//{n}", "/{n}/{n}"][style])
      file.add("f {corners.join(" ")}\n")
    }

    first += grid.vertices.size
  }

  file.trim_suffix(["", "\n"][rng.below(2)])
    .replace("\n", ["\n", "\r\n"][rng.below(2)])
    .into_bytes()
}

test "it reads what the plain reader does, however the file is cut up" (seed: u32) {
  var rng = random.new(seed)
  expect_same_as_plain(any_file(edit rng), 200 + rng.below(20_000), 1 + rng.below(3000))
}

test "both readers find the same faces, whatever each line ends in" (seed: u32) {
  var rng = random.new(seed), mixed = List<u8>()
  (file, rarity) = (any_file(edit rng), [1, 3, 300][rng.below(3)])
  for line in file.split('\n') {
    mixed.extend(line)
    mixed.extend(if rng.below(rarity) == 0 { "\r" } else { "\n" })
  }

  expect obj.read(mixed) == obj.read(file)
  expect_same_as_plain(mixed, 200 + rng.below(20_000), 1 + rng.below(3000))
}

test "it reads the example, cut anywhere" {
  expect_same_as_plain(example, each(1, 2, 7, 64, 9999), each(1, 5, 9999))
}

test "it refuses just the damage that the plain reader does" (seed: u32) {
  var rng = random.new(seed)
  sound = "v 1.5 -2.25 3\nv 4.5 -6.75 0\nv 0.0 -0.00 1\nvn 1 0 0\nvt 0 1\nv 7 8 9\nv 2 2 2\n"
    + "o a\nf 1/1 2/1 4/1 3/1\nf 2/1 3/1 5/1 4/1\nf -5 -4 -2 -3\nf -4 -3 -1 -2\nf 1 2 3\n"
  strays = " \t\r\n/.-+e#0169fvog\0".bytes
  for _ in 0..50 {
    var file = copy sound.bytes
    for _ in 0..1 + rng.below(2) { file[rng.below(file.size)] = strays[rng.below(strays.size)] }
    expect_same_as_plain(file, 20 + rng.below(300), 1 + rng.below(300))
  }
}

test "a row of faces can't run past the vertices" {
  faces = each("f 1 2 4 3\nf 2 3 5 4\nv 0 0 0\n", "f -4 -3 -1 -2\nf -3 -2 -0 -1\n")
  expect read_bytes("v 1 0 0\nv 2 0 0\nv 1 1 0\nv 2 1 0\n{faces}", 99, 99) fails Unusual {}
}

test "a vertex that's a hair from a whole millionth isn't moved onto it" {
  near = each("0.25000000001", "0.25000000000000006", "0.24999999999999997")
  expect_same_as_plain("v 0 0 0\nv 0.25 0 0\nv {near} 0 0\nv 0 1 0\nf 1 2 4\nf 1 4 3\n", 99, 99)
}
