// Triangle meshes. Corners at exactly the same place become one point, so that triangles which
// touch share their edges, however the file listed them.
import vectors
import ./point_set { PointSet, are_distinct }

pub type Vec = vectors.Vec3<F64>

// The positions of three corners in a mesh's points, counterclockwise as seen from outside.
pub type Triangle = [u32; 3]

// Three sides for each of this many triangles can still be counted in 32 bits.
pub const max_triangles = 1 << 29

// The points are finite and all different, no triangle uses one twice, and each is in a face.
//
// Each face is kept as a fan of triangles around its first corner. The fan of a concave face can
// stick out of it, in layers that face opposite ways. Those cancel in a sum, but aren't surface, so
// code that needs to know where a face is has to ask fans.stet.
pub type Mesh {
  pub readonly points: List<Vec>,
  pub readonly triangles: List<Triangle>,
  pub readonly face_ends: List<u32>,  // where each face's fan ends in `triangles`
}
  claim are_distinct(@points) and are_triangles(@triangles, @points.size)
  claim are_rising(@face_ends) and (@face_ends.last() else 0) == @triangles.size

spec fn are_rising(ends: [u32]) -> Bool {
  every later in 0..ends.size {
    ends[later] > 0 and every earlier in 0..later { ends[earlier] < ends[later] }
  }
}

pub spec fn are_triangles(triangles: [Triangle], point_count: Int) -> Bool {
  every triangle in triangles { is_triangle(triangle, point_count) }
}

pub spec fn is_triangle(triangle: Triangle, point_count: Int) -> Bool {
  [a, b, c] = triangle
  a < point_count and b < point_count and c < point_count and a != b and b != c and c != a
}

pub fn Mesh.face_count(self) -> Size { @face_ends.size }

// How many triangles the faces before this one have.
pub spec fn Mesh.face_start(self, face: Int) -> Int {
  claim 0 <= result <= @triangles.size

  if 0 < face <= @face_ends.size { @face_ends[face - 1] } else { 0 }
}

pub spec fn Mesh.fan_of(self, face: Int) -> [Triangle] {
  if 0 <= face < @face_ends.size {
    @triangles[@face_start(face)..@face_start(face + 1)]
  } else {
    []
  }
}

pub inline fn Mesh.fan(self, face: Int) -> [Triangle] {
  claim result == @fan_of(face) and are_triangles(result, @points.size)

  start = if face == 0 { 0 } else { @face_ends[face - 1] }
  @triangles[start..@face_ends[face]]
}

pub inline fn Mesh.corners(self, triangle: Triangle) -> [Vec; 3] {
  [@points[triangle[0]], @points[triangle[1]], @points[triangle[2]]]
}

// The smallest box, with sides along the axes, that holds some points.
pub data Bounds { low: Vec, high: Vec }

pub fn Bounds.middle(self) -> Vec { @low * 0.5 + @high * 0.5 }
pub fn Bounds.longest_side(self) -> F64 { (@high - @low).max_abs_component() }

pub inline fn Bounds.holds(self, point: Vec) -> Bool { point.max(@low).min(@high) == point }

// Places are in order by x, then y, then z.
pub inline fn rank(place: Vec) -> (F64, F64, F64) { (place.x, place.y, place.z) }

// These skip the care that `min` and `max` take over NaN and -0, which no point has.
pub inline fn lesser<T: Ordered + Plain>(a: T, b: T) -> T {
  if b < a { b } else { a }
}

pub inline fn greater<T: Ordered + Plain>(a: T, b: T) -> T {
  if b > a { b } else { a }
}

pub inline fn Bounds.widen(edit self, low: Vec, high: Vec) {
  @low = Vec { x: lesser(@low.x, low.x), y: lesser(@low.y, low.y), z: lesser(@low.z, low.z) }
  @high = Vec {
    x: greater(@high.x, high.x),
    y: greater(@high.y, high.y),
    z: greater(@high.z, high.z),
  }
}

// Returns none for an empty mesh.
pub fn Mesh.bounds(self) -> Bounds? {
  first = try @points.first()
  var low = first, high = first
  for point in @points { (low, high) = (low.min(point), high.max(point)) }
  Bounds { low, high }
}

pub table BuildError | message: Str {
  not_finite         | "a corner isn't a finite number"
  too_many           | "it has over 500 million triangles"
}

pub type Builder {
  pub readonly known: PointSet,
  pub readonly triangles: List<Triangle> = [],
  pub readonly face_ends: List<u32> = [],
}
  claim are_triangles(@triangles, @known.points.size)
  claim are_rising(@face_ends) and (@face_ends.last() else 0) <= @triangles.size

// It grows past `expected_points` if it has to.
pub fn Builder.new(expected_points: Size = 0) -> Builder {
  Builder { known: PointSet(expected_points) }
}

// Starts to fetch the slot of a point that will be added soon, which would be a cache miss.
pub inline fn Builder.prefetch(self, place: Vec) { @known.prefetch(place) }

// Returns the point's position in the mesh, and adds it if it's new.
pub inline fn Builder.add_point(edit self, place: Vec) -> u32 { @known.add(place) }

// Adds the next triangle of a face's fan. Takes positions that `add_point` returned.
pub inline fn Builder.connect(edit self, a: u32, b: u32, c: u32) {
  require a != b and b != c and c != a
  require max(a, max(b, c)) < @known.points.size

  if @triangles.size == max_triangles { fail BuildError.too_many }
  @triangles.push([a, b, c])
}

// Makes one face of the triangles since the last one, if there are any.
pub inline fn Builder.end_face(edit self) {
  end = u32(@triangles.size)
  if end > (@face_ends.last() else 0) { @face_ends.push(end) }
}

// A triangle with two corners in one place is left out of a mesh. It covers nothing, and would hide
// an open edge that it lay along.
pub inline fn is_collapsed(a: Vec, b: Vec, c: Vec) -> Bool { a == b or b == c or c == a }

inline fn Builder.add_to_fan(edit self, corners: [Vec; 3]) {
  [a, b, c] = corners
  if is_collapsed(a, b, c) { return }
  first = @add_point(a)
  second = @add_point(b)
  third = @add_point(c)
  @connect(first, second, third)
}

pub fn Builder.add_triangle(edit self, corners: [Vec; 3]) {
  @add_to_fan(corners)
  @end_face()
}

pub fn Builder.copy_face(edit self, source: Mesh, face: Int) {
  for triangle in source.fan(face) { @add_to_fan(source.corners(triangle)) }
  @end_face()
}

pub fn Builder.face_count(self) -> Size { @face_ends.size }

// Ends the last face too.
pub fn Builder.finish(take self) -> Mesh {
  var builder = take self
  builder.end_face()
  Builder { known, triangles, face_ends } = take builder
  Mesh { points: known.into_points(), triangles, face_ends }
}
