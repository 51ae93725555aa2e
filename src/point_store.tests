test "millionths are the float that their digits would be read as" (count: i32, seed: u32) {
  for step in 0..200 {
    number = count +% i32.wrap(step * Int(seed))
    expect number.value() == "{number}e-6".to_float()
  }
}

test "points are numbered across chunks of any size" {
  var chunks = List<Chunk>(), count = 0
  for size in [0, 1, 1023, 0, 3, 2100, 1] {
    var columns = Columns<F64> {}
    for point in count..count + size { columns.push(F64(point), 0.0, 0.0) }
    chunks.push(:doubles(columns))
    count += size
  }

  store = PointStore.of(chunks)
  for point in 0..count { expect store.at(u32(point)).x == F64(point) }
  expect store.room_at(1025) == 2
}

test "two rails make no quads if any two corners of one meet" {
  (quad, (one, other)) =
    (each(0, 15, 16, 19), each((0, 1), (0, 21), (0, 22), (1, 21), (1, 22), (21, 22)))
  var columns = Columns<i32> {}
  for point in 0..42 { columns.push(7, i32(point), 7) }
  expect PointStore.of([:millionths(columns)]).make_quads(0, 21, 20)
  columns.y[quad + one] = columns.y[quad + other]
  expect not PointStore.of([:millionths(columns)]).make_quads(0, 21, 20)
}

test "the bounds of a range take in each of its points" {
  count = each(16, 17, 40)
  for stray in 0..count {
    var columns = Columns<i32> {}
    for point in 0..count {
      far = if point == stray { i32(1_000_000) } else { 0 }
      columns.push(far, -far, 2 * far)
    }

    expect PointStore.of([:millionths(columns)]).bounds(0, count)
      == Bounds { low: vec3(0.0, -1.0, 0.0), high: vec3(1.0, 0.0, 2.0) }
  }
}
