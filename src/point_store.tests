test "millionths are the float that their digits would be read as" (count: i32, seed: u32) {
  for step in 0..200 {
    number = count +% i32.wrap(step * Int(seed))
    expect number.value() == "{number}e-6".to_float()
  }
}

test "points are numbered across sheets of any size" {
  var sheets = List<Sheet>(), count = 0
  for size in [0, 1, 1023, 0, 3, 2100, 1] {
    var columns = Columns<F64> {}
    for point in count..count + size { columns.push(F64(point), 0.0, 0.0) }
    sheets.push(:doubles(columns))
    count += size
  }

  store = PointStore.of(sheets)
  for point in 0..count { expect store.at(u32(point)).x == F64(point) }
  expect store.room_at(1025) == 2
}
