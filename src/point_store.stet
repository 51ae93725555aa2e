// A file's points, by number. They're kept in the narrowest form that holds them exactly, with a
// list for each axis, so that points in a row can be loaded as vectors.
import vectors { vec3 }
import ./mesh { Bounds, Vec, greater, lesser }

pub trait Coordinate { value(self) -> F64 }

// What a millionth has that the float 1e-6 lacks.
const millionth_rest = (1e-6).mul_add(-1e6, 1.0) / 1e6

// A count of millionths. This is exactly a division by a million, but faster: it's off by under
// 2^-100 before its last rounding, and no such quotient is within 2^-75 of a tie.
pub i32 is Coordinate {
  inline fn value(self) -> F64 { F64(self).mul_add(1e-6, F64(self) * millionth_rest) }
}

pub F32 is Coordinate {
  inline fn value(self) -> F64 { F64(self) }
}

pub F64 is Coordinate {
  inline fn value(self) -> F64 { self }
}

// The numbers are finite, and none is -0.
pub data Columns<T> { x: List<T> = [], y: List<T> = [], z: List<T> = [] }

pub inline fn Columns.push<T: Plain>(edit self, x: T, y: T, z: T) {
  @x.push(x)
  @y.push(y)
  @z.push(z)
}

pub fn Columns.reserve<T: Plain>(edit self, more: Size) {
  @x.reserve(more)
  @y.reserve(more)
  @z.reserve(more)
}

pub inline fn Columns.at<T: Coordinate>(self, index: Int) -> Vec {
  vec3(@x[index].value(), @y[index].value(), @z[index].value())
}

// The points that one core read from one stretch of a file.
pub type Sheet = millionths(Columns<i32>) | singles(Columns<F32>) | doubles(Columns<F64>)

pub fn Sheet.count(self) -> Size {
  match self {
    :millionths(columns) => columns.x.size
    :singles(columns) => columns.x.size
    :doubles(columns) => columns.x.size
  }
}

// A sheet that has the points from `start` up to `end`.
data Page { start: u32, end: u32, sheet: Sheet }

const hint_spacing = 1024

// The sheets are never joined, since that would copy them. `hints` has the page of every 1024th
// point.
pub type PointStore { pages: List<Page>, hints: List<u32> }

pub fn PointStore.of(take sheets: List<Sheet>) -> PointStore {
  var pages = List<Page>(), hints = List<u32>(), start: u32 = 0
  for sheet in take sheets {
    end = start + u32(sheet.count())
    if end == start { continue }
    hints.grow_to(Int(end).ceil_div(hint_spacing), u32(pages.size))
    pages.push(Page { start, end, sheet })
    start = end
  }

  PointStore { pages, hints }
}

inline fn PointStore.page_of(self, point: u32) -> read Page {
  var index = Int(@hints[point / hint_spacing])
  while point >= @pages[index].end { index += 1 }
  @pages[index]
}

pub inline fn PointStore.at(self, point: u32) -> Vec {
  page = @page_of(point)
  index = Int(point) - page.start
  match page.sheet {
    :millionths(columns) => columns.at(index)
    :singles(columns) => columns.at(index)
    :doubles(columns) => columns.at(index)
  }
}

// How many points there are from this one to the end of its sheet. The calls below take ranges of
// points, and each range has to be within one sheet.
pub fn PointStore.room_at(self, point: u32) -> Int { Int(@page_of(point).end) - point }

pub const row_size = 8

// One coordinate of several points.
pub type Row = [F64; row_size]

inline fn row_of<T: Coordinate>(numbers: [T]) -> Row {
  require numbers.size == row_size

  var row = [0.0; row_size]
  for k in 0..row_size { row[k] = numbers[k].value() }
  row
}

// Covers `0..count` with whole rows. The last overlaps the one before it, so there's no odd end.
inline fn each_row_start(count: Size, visit: fn(Size)) {
  require count >= row_size

  for start in 0..count by row_size { visit(min(start, count - row_size)) }
}

inline fn Columns.each_row<T: Coordinate>(
  self,
  first: Int,
  count: Size,
  visit: fn(Size, Row, Row, Row),
) {
  (x, y, z) = (@x[first..][..count], @y[first..][..count], @z[first..][..count])
  each_row_start(count, at => {
    end = at + row_size
    visit(at, row_of(x[at..end]), row_of(y[at..end]), row_of(z[at..end]))
  })
}

// Passes each row's offset from `first`, and its x, y and z. A point may be in two rows.
pub inline fn PointStore.each_row(self, first: u32, count: Size, visit: fn(Size, Row, Row, Row)) {
  page = @page_of(first)
  index = Int(first) - page.start
  match page.sheet {
    :millionths(columns) => columns.each_row(index, count, visit)
    :singles(columns) => columns.each_row(index, count, visit)
    :doubles(columns) => columns.each_row(index, count, visit)
  }
}

inline fn weave_numbers<T: Coordinate + Plain>(evens: [T], odds: [T], edit out: [F64]) {
  require odds.size == evens.size, out.size == 2 * evens.size

  each_row_start(evens.size, at => {
    (even, odd) = (evens[at..at + row_size], odds[at..at + row_size])
    var woven = [even[0]; 2 * row_size]
    for k in 0..row_size { (woven[2 * k], woven[2 * k + 1]) = (even[k], odd[k]) }
    edit row = out[2 * at..2 * at + 2 * row_size]
    for k in 0..2 * row_size { row[k] = woven[k].value() }
  })
}

inline fn weave_columns<T: Coordinate + Plain, n>(
  a: Columns<T>,
  i: Int,
  b: Columns<T>,
  j: Int,
  count: Size,
  edit axes: [[F64; n]; 3],
  at: Size,
) {
  weave_numbers(a.x[i..][..count], b.x[j..][..count], edit axes[0][at..][..2 * count])
  weave_numbers(a.y[i..][..count], b.y[j..][..count], edit axes[1][at..][..2 * count])
  weave_numbers(a.z[i..][..count], b.z[j..][..count], edit axes[2][at..][..2 * count])
}

// Writes points to `axes` from `at` on, taking them in turn from two ranges in the same form.
pub simd fn PointStore.weave<n>(
  self,
  evens: u32,
  odds: u32,
  count: Size,
  edit axes: [[F64; n]; 3],
  at: Size,
) {
  (left, right) = (@page_of(evens), @page_of(odds))
  (i, j) = (Int(evens) - left.start, Int(odds) - right.start)
  match (left.sheet, right.sheet) {
    (:millionths(a), :millionths(b)) => weave_columns(a, i, b, j, count, edit axes, at)
    (:singles(a), :singles(b)) => weave_columns(a, i, b, j, count, edit axes, at)
    (:doubles(a), :doubles(b)) => weave_columns(a, i, b, j, count, edit axes, at)
    else => panic("the ranges are in the same form")
  }
}

inline fn range_of<T: Coordinate + Ordered + Plain>(numbers: [T]) -> (F64, F64) {
  var lows = [numbers[0]; row_size], highs = copy lows
  each_row_start(numbers.size, at => {
    row = numbers[at..at + row_size]
    for k in 0..row_size {
      (lows[k], highs[k]) = (lesser(lows[k], row[k]), greater(highs[k], row[k]))
    }
  })

  var low = lows[0], high = highs[0]
  for k in 1..row_size {
    (low, high) = (lesser(low, lows[k]), greater(high, highs[k]))
  }

  (low.value(), high.value())
}

inline fn Columns.bounds<T: Coordinate + Ordered + Plain>(self, first: Int, count: Size) -> Bounds {
  (x, y) = (range_of(@x[first..][..count]), range_of(@y[first..][..count]))
  z = range_of(@z[first..][..count])
  Bounds { low: vec3(x.0, y.0, z.0), high: vec3(x.1, y.1, z.1) }
}

pub simd fn PointStore.bounds(self, first: u32, count: Size) -> Bounds {
  page = @page_of(first)
  index = Int(first) - page.start
  match page.sheet {
    :millionths(columns) => columns.bounds(index, count)
    :singles(columns) => columns.bounds(index, count)
    :doubles(columns) => columns.bounds(index, count)
  }
}

inline fn have_match<T: Equal + Plain>(
  a: Columns<T>,
  i: Int,
  b: Columns<T>,
  j: Int,
  count: Size,
) -> Bool {
  (ax, ay, az) = (a.x[i..][..count], a.y[i..][..count], a.z[i..][..count])
  (bx, by, bz) = (b.x[j..][..count], b.y[j..][..count], b.z[j..][..count])
  var matches: u32 = 0
  for k in 0..count {
    matches |= u32((ax[k] == bx[k]) & (ay[k] == by[k]) & (az[k] == bz[k]))
  }

  matches != 0
}

inline fn are_apart<T: Equal + Plain>(
  a: Columns<T>,
  i: Int,
  b: Columns<T>,
  j: Int,
  count: Size,
) -> Bool {
  for (one, other) in [(i, j), (i, j + 1), (i + 1, j)] {
    if have_match(a, one, b, other, count + Int(one == i and other == j)) { return false }
  }

  not have_match(a, i, a, i + 1, count) and not have_match(b, j, b, j + 1, count)
}

// True if the two ranges of `count + 1` points are in the same form, and each of the `count` quads
// between them has its corners in four different places.
pub simd fn PointStore.make_quads(self, one: u32, other: u32, count: Size) -> Bool {
  (left, right) = (@page_of(one), @page_of(other))
  (i, j) = (Int(one) - left.start, Int(other) - right.start)
  match (left.sheet, right.sheet) {
    (:millionths(a), :millionths(b)) => are_apart(a, i, b, j, count)
    (:singles(a), :singles(b)) => are_apart(a, i, b, j, count)
    (:doubles(a), :doubles(b)) => are_apart(a, i, b, j, count)
    else => false
  }
}
