part of point_store

proof fn millionths_differ(one: i32, other: i32) {
  claim (one.value() == other.value()) == (one == other)

  prove (one.value() * 1e6 - F64(one)).abs() <= 0.01
  prove (other.value() * 1e6 - F64(other)).abs() <= 0.01
}

proof fn singles_differ(one: F32, other: F32) {
  claim if one.value() == other.value() { one == other }

  prove F64(one).is_finite() == one.is_finite() and F64(other).is_finite() == other.is_finite()

  if one.is_finite() and other.is_finite() {
    prove if F64(one) == F64(other) { one == other }
  }
}

// Points that differ as they're stored still differ once they're widened.
spec fn differ_as_stored(left: Chunk, i: Int, right: Chunk, j: Int) -> Bool {
  match (left, right) {
    (:millionths(a), :millionths(b)) => has(a, i) and has(b, j) and differ(a, i, b, j)
    (:singles(a), :singles(b)) => has(a, i) and has(b, j) and differ(a, i, b, j)
    (:doubles(a), :doubles(b)) => has(a, i) and has(b, j) and differ(a, i, b, j)
    else => false
  }
}

spec fn has<T: Plain>(columns: Columns<T>, index: Int) -> Bool {
  0 <= index < min(columns.x.size, min(columns.y.size, columns.z.size))
}

proof fn widening_keeps_points_apart(left: Chunk, i: Int, right: Chunk, j: Int) {
  claim if differ_as_stored(left, i, right, j) { left.point(i) != right.point(j) }

  if differ_as_stored(left, i, right, j) {
    if (left, right) is (:millionths(a), :millionths(b)) {
      millionths_differ(a.x[i], b.x[j])
      millionths_differ(a.y[i], b.y[j])
      millionths_differ(a.z[i], b.z[j])
    }

    if (left, right) is (:singles(a), :singles(b)) { singles_differ(a.x[i], b.x[j]) }
  }
}

spec fn is_stored_quad(left: Chunk, i: Int, right: Chunk, j: Int) -> Bool {
  differ_as_stored(left, i, left, i + 1)
    and differ_as_stored(right, j, right, j + 1)
    and differ_as_stored(left, i, right, j)
    and differ_as_stored(left, i, right, j + 1)
    and differ_as_stored(left, i + 1, right, j)
    and differ_as_stored(left, i + 1, right, j + 1)
}

proof fn a_point_is_on_its_page(store: PointStore, page: Page, index: Int) {
  require any one in store.pages { identical(one, page) }, 0 <= index < page.chunk.count()
  claim identical(store.point(page.start + index), page.chunk.point(index))
}

proof fn a_stored_quad_is_a_quad(store: PointStore, left: Page, one: Int, right: Page, other: Int) {
  spec (i, j) = (one - left.start, other - right.start)

  require any page in store.pages { identical(page, left) }
  require any page in store.pages { identical(page, right) }
  require is_stored_quad(left.chunk, i, right.chunk, j)

  claim store.is_quad(one, other)

  a_point_is_on_its_page(store, left, i)
  a_point_is_on_its_page(store, left, i + 1)
  a_point_is_on_its_page(store, right, j)
  a_point_is_on_its_page(store, right, j + 1)
  widening_keeps_points_apart(left.chunk, i, left.chunk, i + 1)
  widening_keeps_points_apart(right.chunk, j, right.chunk, j + 1)
  widening_keeps_points_apart(left.chunk, i, right.chunk, j)
  widening_keeps_points_apart(left.chunk, i, right.chunk, j + 1)
  widening_keeps_points_apart(left.chunk, i + 1, right.chunk, j)
  widening_keeps_points_apart(left.chunk, i + 1, right.chunk, j + 1)
}
