fn window_of(line: Str) -> List<u8> {
  copy ("9".repeat(lead) + line + "\n").pad_end(window_size, '7').bytes
}

fn layout_of(line: Str) -> Layout { Layout.of(line) else panic("it's a usual line") }

fn numbers_in(line: Str, like: Str) -> List<i32> {
  var batch = Batch()
  expect layout_of(like).read(window_of(line) + [0], edit batch) == 1
  batch.numbers.map(column => column[0])
}

test "a vertex is read in millionths" {
  expect numbers_in("v -12.345678 9  -981.25\r", "v -00.000000 0  -000.00\r")
    == [-12_345_678, 9_000_000, -981_250_000, 0]
}

test "a face is read without its textures and normals" {
  line = "f 99999999/1/2 7//3 -120/4 12345678"
  expect numbers_in(line, line) == [99_999_999, 7, -120, 12_345_678]
}

test "a line fits just if it differs only in the values of its digits" {
  line = each("v 1.5 -2.25 3", "f" + " 1234567/1234567890/1234567890".repeat(4))
  layout = layout_of(line)
  for at in lead..=lead + line.size {
    for byte in " \n/0:9.-e".bytes {
      var window = window_of(line)
      before = replace(edit window[at], byte)
      expect layout.fits(window) == (byte == before or (byte.is_digit() and before.is_digit()))
    }
  }
}

test "other lines have no layout" {
  vertex = ["v 1 2", "v 1 2 3 4", "v 1 2 3e1", "v 1 2 0.1234567", "v 1 2 3.", "v 1 2 -", "vn 1 2 3"]
  face = ["f 1 2", "f 1 2 3 4 5", "f 1 2 3x", "f 1 2 +3", "f 1 2 123456789", "f 1 2 3 # 4"]
  expect Layout.of(each(vertex)) is none and Layout.of(each(face)) is none
}
