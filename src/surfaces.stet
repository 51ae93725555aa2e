// A part's faces, in the compact form that they're measured in. Unlike in a Mesh, two points may be
// in the same place, as finding them all would take longer than the measuring does.
import ./mesh { Builder, Mesh, Triangle, Vec }
import ./point_store { Columns, PointStore }
import ./strip_list { Strip, long_strip }

// No triangle has two corners in one place. Each long strip has rails, for which
// `points.make_quads` holds. The parts of one file share its points, so some may be unused.
pub type Surface {
  pub readonly points: Frozen<PointStore>,
  pub readonly strips: List<Strip> = [],
  pub readonly triangle_count: Size = 0,
  is_face_open: Bool = false,  // whether a triangle of the face that's being added was kept
}

pub fn Surface.new(take points: Frozen<PointStore>) -> Surface { Surface { points } }

pub inline fn Surface.corners(self, triangle: Triangle) -> [Vec; 3] {
  [@points.at(triangle[0]), @points.at(triangle[1]), @points.at(triangle[2])]
}

inline fn Surface.add_singly(edit self, strip: Strip) {
  for index in 0..Int(strip.triangle_count) {
    triangle = strip.triangle(index)
    if not strip.joins[index % 2] { @is_face_open = false }
    [a, b, c] = @corners(triangle)
    if mesh.is_collapsed(a, b, c) { continue }
    strip_list.add_loose(edit @strips, triangle, replace(edit @is_face_open, true))
    @triangle_count += 1
  }
}

// Returns the strip's first few quads, up to the end of a sheet, and whether they can stay a strip.
fn Surface.front_of(self, strip: Strip) -> (Strip, Bool) {
  rails = strip_list.rails_of(strip.pair) else return (strip, false)
  room = min(@points.room_at(rails.up), @points.room_at(rails.down))
  count = min(strip.quad_count(), max(room - 1, 1))
  is_sound =
    count >= long_strip and not strip.joins[0] and @points.make_quads(rails.up, rails.down, count)

  (strip.quads(0, count), is_sound)
}

// Adds whole faces, without their collapsed triangles.
pub simd fn Surface.add(edit self, strips: [Strip]) {
  @strips.reserve(strips.size)
  for strip in strips {
    var rest = strip
    loop {
      (front, is_sound) = if rest.is_long() { @front_of(rest) } else { (rest, false) }
      if is_sound {
        @strips.push(front)
        @triangle_count += front.triangle_count
        @is_face_open = true
      } else {
        @add_singly(front)
      }

      if front.triangle_count == rest.triangle_count { break }
      rest = rest.quads(front.quad_count(), rest.quad_count() - front.quad_count())
    }
  }
}

pub fn Surface.of(source: Mesh) -> Surface {
  var columns = Columns<F64> {}, strips = List<Strip>()
  columns.reserve(source.points.size)
  for point in source.points { columns.push(point.x, point.y, point.z) }
  for face in 0..source.face_count() {
    for index, triangle in source.fan(face) {
      strip_list.add_triangle(edit strips, triangle, index > 0)
    }
  }

  var surface = Surface(Frozen.of(PointStore.of([:doubles(columns)])))
  surface.add(strips)
  surface
}

// Gives one number to all the points that are in one place. `recent` remembers the last few
// answers, which saves most of the hashing. A slot has a point's number plus 1, and its answer.
pub type Welder { pub builder: Builder, recent: List<(u32, u32)> }

pub fn Welder.new(expected_points: Size) -> Welder {
  slots = 1 << min(expected_points.bit_width(), 14)
  Welder { builder: Builder(expected_points), recent: List.filled(slots, (u32(0), u32(0))) }
}

pub inline fn Welder.number(edit self, points: PointStore, point: u32) -> u32 {
  edit slot = @recent[Int(point) & (@recent.size - 1)]
  if slot.0 != point + 1 {
    number = @builder.add_point(points.at(point)) catch _ { panic("a surface fits in a mesh") }
    slot = (point + 1, number)
  }

  slot.1
}

inline fn Welder.add(edit self, points: PointStore, strip: Strip, index: Size) {
  if not strip.joins[index % 2] { @builder.end_face() }
  [a, b, c] = strip.triangle(index)
  first = @number(points, a)
  second = @number(points, b)
  third = @number(points, c)
  @builder.connect(first, second, third) catch _ { panic("a surface fits in a mesh") }
}

fn Welder.finish(take self) -> Mesh {
  var builder = take @builder
  builder.end_face()
  builder.finish()
}

// The same faces in the same order, with the points that are in one place joined.
pub simd fn Surface.welded(self) -> Mesh {
  var welder = Welder(@triangle_count / 2)
  for strip in @strips {
    for index in 0..Int(strip.triangle_count) { welder.add(@points, strip, index) }
  }

  welder.finish()
}
