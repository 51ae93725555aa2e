// A file's points, by number. They're kept in the narrowest form that holds them exactly, with a
// list for each axis, so that points in a row can be loaded as vectors.
part proofs/point_store

import masks
import vectors { vec3 }
import ./mesh { Bounds, Triangle, Vec, greater, lesser }
import ./point_set { normalized }

pub trait Coordinate { value(self) -> F64 }

// What a millionth has that the float 1e-6 lacks.
const millionth_rest = (1e-6).mul_add(-1e6, 1.0) / 1e6

// A count of millionths. This is exactly a division by a million, but faster: it's off by under
// 2^-100 before its last rounding, and no such quotient is within 2^-75 of a tie.
pub i32 is Coordinate {
  inline fn value(self) -> F64 { F64(self).mul_add(1e-6, F64(self) * millionth_rest) }
}

pub F32 is Coordinate {
  inline fn value(self) -> F64 { F64(self) }
}

pub F64 is Coordinate {
  inline fn value(self) -> F64 { self }
}

// The numbers are finite, and none is -0.
pub data Columns<T> { x: List<T> = [], y: List<T> = [], z: List<T> = [] }

pub inline fn Columns.push<T: Plain>(edit self, x: T, y: T, z: T) {
  @x.push(x)
  @y.push(y)
  @z.push(z)
}

pub fn Columns.reserve<T: Plain>(edit self, more: Size) {
  @x.reserve_exact(more)
  @y.reserve_exact(more)
  @z.reserve_exact(more)
}

pub fn Columns.shrink_to_fit<T: Plain>(edit self) {
  @x.shrink_to_fit()
  @y.shrink_to_fit()
  @z.shrink_to_fit()
}

pub inline fn Columns.at<T: Coordinate>(self, index: Int) -> Vec {
  vec3(@x[index].value(), @y[index].value(), @z[index].value())
}

spec fn Columns.point<T: Coordinate + Plain>(self, index: Int) -> Vec {
  (some(x), some(y), some(z)) =
    (@x.get(index), @y.get(index), @z.get(index)) else return vec3(0.0, 0.0, 0.0)
  vec3(x.value(), y.value(), z.value())
}

// The points that one core read from one stretch of a file.
pub type Chunk = millionths(Columns<i32>) | singles(Columns<F32>) | doubles(Columns<F64>)

pub fn Chunk.count(self) -> Size {
  match self {
    :millionths(columns) => columns.x.size
    :singles(columns) => columns.x.size
    :doubles(columns) => columns.x.size
  }
}

spec fn Chunk.point(self, index: Int) -> Vec {
  match self {
    :millionths(columns) => columns.point(index)
    :singles(columns) => columns.point(index)
    :doubles(columns) => columns.point(index)
  }
}

// A chunk that has the points from `start` up to `end`.
data Page { start: u32, end: u32, chunk: Chunk }

const hint_spacing = 1024

// The chunks are never joined, since that would copy them. `hints` has the page of every 1024th
// point.
pub type PointStore { pages: List<Page>, hints: List<u32> }
  claim are_in_order(@pages) and are_hints(@hints, @pages)

spec fn are_in_order(pages: [Page]) -> Bool {
  every later, page in pages {
    page.end == page.start + page.chunk.count()
      and every earlier in 0..later { pages[earlier].end <= page.start }
  }
}

spec fn are_hints(hints: [u32], pages: [Page]) -> Bool {
  every index, hint in hints {
    hint < pages.size and every page in 0..Int(hint) { pages[page].end <= index * hint_spacing }
  }
}

// A point as it was read, found without the hints.
pub spec fn PointStore.point(self, number: Int) -> Vec {
  opaque

  page = @pages.first_where(one => number < one.end) else return vec3(0.0, 0.0, 0.0)
  page.chunk.point(number - page.start)
}

// Two points are in one place just if these are identical.
pub spec fn PointStore.place(self, number: Int) -> Vec { normalized(@point(number)) }

pub fn PointStore.of(take chunks: List<Chunk>) -> PointStore {
  var pages = List<Page>(), hints = List<u32>(), start: u32 = 0
  for chunk in take chunks {
    invariant hints.size * hint_spacing >= start and every page in pages { page.end <= start }

    end = start + u32(chunk.count())
    if end == start { continue }
    hints.grow_to(Int(end).ceil_div(hint_spacing), u32(pages.size))
    pages.push(Page { start, end, chunk })
    start = end
  }

  PointStore { pages, hints }
}

inline fn PointStore.page_of(self, point: u32) -> read Page {
  claim @pages.first_where(page => point < page.end) is some(page) and identical(page, result)

  var index = Int(@hints[point / hint_spacing])
  while point >= @pages[index].end { index += 1 }

  @pages[index]
}

pub inline fn PointStore.at(self, point: u32) -> Vec {
  claim identical(result, @point(point))

  page = @page_of(point)
  index = Int(point) - page.start
  match page.chunk {
    :millionths(columns) => columns.at(index)
    :singles(columns) => columns.at(index)
    :doubles(columns) => columns.at(index)
  }
}

inline fn Columns.corners<T: Coordinate>(self, a: u32, b: u32, c: u32) -> [Vec; 3] {
  [@at(a), @at(b), @at(c)]
}

inline fn PointStore.scattered_corners(self, triangle: Triangle) -> [Vec; 3] {
  [@at(triangle[0]), @at(triangle[1]), @at(triangle[2])]
}

pub inline fn PointStore.corners(self, triangle: Triangle) -> [Vec; 3] {
  claim every corner in 0..3 { identical(result[corner], @point(triangle[corner])) }

  [a, b, c] = triangle
  page = @page_of(max(max(a, b), c))
  start = page.start
  if a < start or b < start or c < start { return @scattered_corners(triangle) }
  match page.chunk {
    :millionths(columns) => columns.corners(a - start, b - start, c - start)
    :singles(columns) => columns.corners(a - start, b - start, c - start)
    :doubles(columns) => columns.corners(a - start, b - start, c - start)
  }
}

// Maps the points from `first` on, up to `count` of them.
pub inline fn PointStore.map<U: Plain>(self, first: u32, count: Size, f: fn(Vec) -> U) -> List<U> {
  var mapped = List<U>()
  mapped.reserve_exact(count)
  for page in @pages {
    (start, end) =
      (Int(max(first, page.start)) - page.start, min(first + count, page.end) - page.start)
    match page.chunk {
      :millionths(columns) => for index in start..end { mapped.push(f(columns.at(index))) }
      :singles(columns) => for index in start..end { mapped.push(f(columns.at(index))) }
      :doubles(columns) => for index in start..end { mapped.push(f(columns.at(index))) }
    }
  }

  mapped
}

// How many points there are from this one to the end of its chunk. The calls below take ranges of
// points, and each range has to be within one chunk.
pub fn PointStore.room_at(self, point: u32) -> Int { Int(@page_of(point).end) - point }

pub const row_size = 16

// One coordinate of several points.
pub type Row = [F64; row_size]

inline fn row_of<T: Coordinate>(numbers: [T]) -> Row {
  require numbers.size == row_size
  claim every k in 0..row_size { identical(result[k], numbers[k].value()) }

  var row = [0.0; row_size]
  for k in 0..row_size { row[k] = numbers[k].value() }
  row
}

// Covers `0..count` with whole rows. The last overlaps the one before it, so there's no odd end.
pub inline fn each_row_start(count: Size, visit: fn(Size)) {
  require count >= row_size

  for start in 0..count by row_size { visit(min(start, count - row_size)) }
}

inline fn Columns.each_row<T: Coordinate>(
  self,
  first: Int,
  count: Size,
  visit: fn(Size, Row, Row, Row),
) {
  (x, y, z) = (@x[first..][..count], @y[first..][..count], @z[first..][..count])
  each_row_start(count, at => {
    end = at + row_size
    visit(at, row_of(x[at..end]), row_of(y[at..end]), row_of(z[at..end]))
  })
}

// Passes each row's offset from `first`, and its x, y and z. A point may be in two rows.
pub inline fn PointStore.each_row(self, first: u32, count: Size, visit: fn(Size, Row, Row, Row)) {
  page = @page_of(first)
  index = Int(first) - page.start
  match page.chunk {
    :millionths(columns) => columns.each_row(index, count, visit)
    :singles(columns) => columns.each_row(index, count, visit)
    :doubles(columns) => columns.each_row(index, count, visit)
  }
}

// Copies a range of points to the start of a row for each axis.
pub inline fn PointStore.copy_points<n>(self, first: u32, count: Size, edit axes: [[F64; n]; 3]) {
  claim count <= n and every at in 0..count {
    identical(vec3(axes[0][at], axes[1][at], axes[2][at]), @point(first + at))
  }

  page = @page_of(first)
  index = Int(first) - page.start
  match page.chunk {
    :millionths(columns) => columns.copy_points(index, count, edit axes)
    :singles(columns) => columns.copy_points(index, count, edit axes)
    :doubles(columns) => columns.copy_points(index, count, edit axes)
  }
}

inline fn Columns.copy_points<T: Coordinate + Plain, n>(
  self,
  first: Int,
  count: Size,
  edit axes: [[F64; n]; 3],
) {
  claim first >= 0 and first + count <= @x.size
  claim count <= n and every at in 0..count {
    identical(vec3(axes[0][at], axes[1][at], axes[2][at]), @point(first + at))
  }

  @each_row(first, count, (at, x, y, z) => {
    axes[0][at..at + row_size].copy_from(x)
    axes[1][at..at + row_size].copy_from(y)
    axes[2][at..at + row_size].copy_from(z)
  })
}

inline fn range_of<T: Coordinate + Ordered + Plain>(numbers: [T]) -> (F64, F64) {
  var lows = [numbers[0]; row_size], highs = copy lows
  each_row_start(numbers.size, at => {
    row = numbers[at..at + row_size]
    for k in 0..row_size {
      (lows[k], highs[k]) = (lesser(lows[k], row[k]), greater(highs[k], row[k]))
    }
  })

  var low = lows[0], high = highs[0]
  for k in 1..row_size {
    (low, high) = (lesser(low, lows[k]), greater(high, highs[k]))
  }

  (low.value(), high.value())
}

inline fn Columns.bounds<T: Coordinate + Ordered + Plain>(self, first: Int, count: Size) -> Bounds {
  (x, y) = (range_of(@x[first..][..count]), range_of(@y[first..][..count]))
  z = range_of(@z[first..][..count])
  Bounds { low: vec3(x.0, y.0, z.0), high: vec3(x.1, y.1, z.1) }
}

pub simd fn PointStore.bounds(self, first: u32, count: Size) -> Bounds {
  page = @page_of(first)
  index = Int(first) - page.start
  match page.chunk {
    :millionths(columns) => columns.bounds(index, count)
    :singles(columns) => columns.bounds(index, count)
    :doubles(columns) => columns.bounds(index, count)
  }
}

inline fn are_apart<T: Equal + Plain>(
  a: Columns<T>,
  i: Int,
  b: Columns<T>,
  j: Int,
  count: Size,
) -> Bool {
  claim i >= 0 and i + count < min(a.x.size, min(a.y.size, a.z.size))
  claim j >= 0 and j + count < min(b.x.size, min(b.y.size, b.z.size))
  claim if result {
    every quad in 0..count { is_apart(a, i + quad, b, j + quad) }
  }

  size = count + 1
  (ax, ay, az) = (a.x[i..][..size], a.y[i..][..size], a.z[i..][..size])
  (bx, by, bz) = (b.x[j..][..size], b.y[j..][..size], b.z[j..][..size])
  var matches: u16 = 0
  each_row_start(count, at => {
    matches |= masks.bitmask_x16(k => {
      (near, far) = (at + k, at + k + 1)
      x = [ax[near], ax[far], bx[near], bx[far]]
      y = [ay[near], ay[far], by[near], by[far]]
      z = [az[near], az[far], bz[near], bz[far]]
      meet(x, y, z, 0, 1)
        | meet(x, y, z, 0, 2)
        | meet(x, y, z, 0, 3)
        | meet(x, y, z, 1, 2)
        | meet(x, y, z, 1, 3)
        | meet(x, y, z, 2, 3)
    })
  })

  matches == 0
}

spec fn is_apart<T: Equal + Plain>(a: Columns<T>, i: Int, b: Columns<T>, j: Int) -> Bool {
  differ(a, i, a, i + 1)
    and differ(b, j, b, j + 1)
    and differ(a, i, b, j)
    and differ(a, i, b, j + 1)
    and differ(a, i + 1, b, j)
    and differ(a, i + 1, b, j + 1)
}

spec fn differ<T: Equal + Plain>(a: Columns<T>, i: Int, b: Columns<T>, j: Int) -> Bool {
  a.x.get(i) != b.x.get(j) or a.y.get(i) != b.y.get(j) or a.z.get(i) != b.z.get(j)
}

// True if two corners of a quad are in one place.
inline fn meet<T: Equal + Plain>(x: [T; 4], y: [T; 4], z: [T; 4], one: Int, other: Int) -> Bool {
  (x[one] == x[other]) & (y[one] == y[other]) & (z[one] == z[other])
}

// True if these two points, and the one after each, are in four different places.
pub spec fn PointStore.is_quad(self, one: Int, other: Int) -> Bool {
  are_four(@point(one), @point(one + 1), @point(other), @point(other + 1))
}

spec fn are_four(a: Vec, b: Vec, c: Vec, d: Vec) -> Bool {
  a != b and a != c and a != d and b != c and b != d and c != d
}

pub spec fn PointStore.is_in_one_chunk(self, first: Int, count: Int) -> Bool {
  any page in @pages { page.start <= first and first + count <= page.end }
}

// True if the two ranges of `count + 1` points are in the same form, and each of the `count` quads
// between them has its corners in four different places.
pub simd fn PointStore.make_quads(self, one: u32, other: u32, count: Size) -> Bool {
  claim if result {
    every quad in 0..count { @is_quad(one + quad, other + quad) }
  }

  claim if result {
    @is_in_one_chunk(one, count + 1) and @is_in_one_chunk(other, count + 1)
  }

  (left, right) = (@page_of(one), @page_of(other))
  (i, j) = (Int(one) - left.start, Int(other) - right.start)
  is_sound = match (left.chunk, right.chunk) {
    (:millionths(a), :millionths(b)) => are_apart(a, i, b, j, count)
    (:singles(a), :singles(b)) => are_apart(a, i, b, j, count)
    (:doubles(a), :doubles(b)) => are_apart(a, i, b, j, count)
    else => false
  }

  prove every quad in 0..count {
    if is_sound { @is_quad(one + quad, other + quad) }
  } by {
    a_stored_quad_is_a_quad(self, left, one + quad, right, other + quad)
  }

  is_sound
}
