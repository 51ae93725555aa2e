// A part's faces, in the compact form that they're measured in. Unlike in a Mesh, two points may be
// in the same place, as finding them all would take longer than the measuring does.
import ./mesh { Bounds, Builder, Mesh, Triangle, Vec }
import ./point_store { Columns, PointStore }
import ./strip_list { Rails, Strip, long_strip }

pub const bundle_size = 16

// No triangle has two corners in one place. Each long strip has rails, for which
// `points.make_quads` holds. The parts of one file share its points, so some may be unused.
pub type Surface {
  pub readonly points: Frozen<PointStore>,
  pub readonly strips: List<Strip> = [],
  pub readonly triangle_count: Size = 0,
  pub readonly bundles: List<Bounds> = [],  // the bounds of each `bundle_size` strips
}

pub inline fn Surface.corners(self, triangle: Triangle) -> [Vec; 3] { @points.corners(triangle) }

// Takes the bounds of some of the last strip.
inline fn Surface.cover(edit self, bounds: Bounds) {
  bundle = (@strips.size - 1) / bundle_size
  if bundle == @bundles.size { @bundles.push(bounds) }
  @bundles[bundle].widen(bounds.low, bounds.high)
}

fn Surface.add_long(edit self, strip: Strip, rails: Rails) {
  // A strip usually shares a rail with the one before it, which may be in the same bundle.
  earlier = if @strips.size % bundle_size != 0
      and @strips.last() is some(last)
      and last.triangle_count == strip.triangle_count {
    some(last.rails())
  } else {
    none
  }

  @strips.push(strip)
  @triangle_count += strip.triangle_count
  for rail in [rails.up, rails.down] {
    if earlier?.up != rail and earlier?.down != rail {
      @cover(@points.bounds(rail, strip.quad_count() + 1))
    }
  }
}

// `is_face_open` says whether any triangle of the latest face was kept.
inline fn Surface.add_singly(edit self, strip: Strip, edit is_face_open: Bool) {
  for index in 0..Int(strip.triangle_count) {
    triangle = strip.triangle(index)
    if not strip.joins[index % 2] { is_face_open = false }
    [a, b, c] = @corners(triangle)
    if mesh.is_collapsed(a, b, c) { continue }
    strip_list.add_loose(edit @strips, triangle, replace(edit is_face_open, true))
    @triangle_count += 1
    var bounds = Bounds { low: a, high: a }
    for corner in [b, c] { bounds.widen(corner, corner) }
    @cover(bounds)
  }
}

// Returns the strip's first few quads, up to the end of a sheet, and their rails if they can stay a
// strip.
fn Surface.front_of(self, strip: Strip) -> (Strip, Rails?) {
  rails = strip_list.rails_of(strip.pair) else return (strip, none)
  room = min(@points.room_at(rails.up), @points.room_at(rails.down))
  count = min(strip.quad_count(), max(room - 1, 1))
  is_sound =
    count >= long_strip and not strip.joins[0] and @points.make_quads(rails.up, rails.down, count)

  (strip.quads(0, count), if is_sound { some(rails) } else { none })
}

// Adds whole faces, without their collapsed triangles.
simd fn Surface.add(edit self, strips: [Strip]) {
  var is_face_open = false
  for strip in strips {
    var rest = strip
    loop {
      (front, sound_rails) = if rest.is_long() { @front_of(rest) } else { (rest, none) }
      if sound_rails is some(rails) {
        @add_long(front, rails)
        is_face_open = true
      } else {
        @add_singly(front, edit is_face_open)
      }

      if front.triangle_count == rest.triangle_count { break }
      rest = rest.quads(front.quad_count(), rest.quad_count() - front.quad_count())
    }
  }
}

// Each stretch of strips has whole faces.
pub fn Surface.new(take points: Frozen<PointStore>, stretches: [[Strip]]) -> Surface {
  var surface = Surface { points }
  surface.strips.reserve_exact(stretches.sum(strips => strips.size) * 65 / 64)
  for strips in stretches { surface.add(strips) }
  surface
}

// Returns none for an empty surface.
pub fn Surface.bounds(self) -> Bounds? {
  var bounds = try @bundles.first()
  for bundle in @bundles { bounds.widen(bundle.low, bundle.high) }
  bounds
}

pub fn Surface.of(source: Mesh) -> Surface {
  var columns = Columns<F64> {}, strips = List<Strip>()
  columns.reserve(source.points.size)
  for point in source.points { columns.push(point.x, point.y, point.z) }
  for face in 0..source.face_count() {
    for index, triangle in source.fan(face) {
      strip_list.add_triangle(edit strips, triangle, index > 0)
    }
  }

  Surface(Frozen.of(PointStore.of([:doubles(columns)])), [strips[..]])
}

// Gives one number to all the points that are in one place. `recent` remembers the last few
// answers, which saves most of the hashing. A slot has a point's number plus 1, and its answer.
pub type Welder { pub builder: Builder, recent: List<(u32, u32)> }

pub fn Welder.new(expected_points: Size) -> Welder {
  slots = 1 << min(expected_points.bit_width(), 14)
  Welder { builder: Builder(expected_points), recent: List.filled(slots, (u32(0), u32(0))) }
}

pub inline fn Welder.number(edit self, points: PointStore, point: u32) -> u32 {
  edit slot = @recent[Int(point) & (@recent.size - 1)]
  if slot.0 != point + 1 {
    // Points are mostly first used in order, so this fetches a slot that will be needed soon.
    if points.room_at(point) > 4 { @builder.prefetch(points.at(point + 4)) }
    number = @builder.add_point(points.at(point)) catch _ { panic("a surface fits in a mesh") }
    slot = (point + 1, number)
  }

  slot.1
}

inline fn Welder.add(edit self, points: PointStore, strip: Strip, index: Size) {
  if not strip.joins[index % 2] { @builder.end_face() }
  [a, b, c] = strip.triangle(index)
  first = @number(points, a)
  second = @number(points, b)
  third = @number(points, c)
  @builder.connect(first, second, third) catch _ { panic("a surface fits in a mesh") }
}

fn Welder.finish(take self) -> Mesh { (take @builder).finish() }

// The same faces in the same order, with the points that are in one place joined.
pub simd fn Surface.welded(self) -> Mesh {
  var welder = Welder(@triangle_count / 2)
  for strip in @strips {
    for index in 0..Int(strip.triangle_count) { welder.add(@points, strip, index) }
  }

  welder.finish()
}

// Where a triangle is listed.
pub data Place { strip: Size, index: Size }

pub Place is Ordered

fn Surface.before(self, place: Place) -> Place {
  if place.index > 0 { return Place { ..place, index: place.index - 1 } }
  Place { strip: place.strip - 1, index: @strips[place.strip - 1].triangle_count - 1 }
}

inline fn Surface.after(self, place: Place) -> Place {
  if place.index + 1 < @strips[place.strip].triangle_count {
    return Place { ..place, index: place.index + 1 }
  }

  Place { strip: place.strip + 1, index: 0 }
}

inline fn Surface.joins(self, place: Place) -> Bool {
  place.strip < @strips.size and @strips[place.strip].joins[place.index % 2]
}

// Visits each triangle of the face that has this one, and returns the place after them.
pub inline fn Surface.each_in_face(self, member: Place, visit: fn(Strip, Size)) -> Place {
  var place = member
  while @joins(place) { place = @before(place) }
  loop {
    visit(@strips[place.strip], place.index)
    place = @after(place)
    if not @joins(place) { return place }
  }
}

// Returns the face that has this triangle as a mesh of its own, and the place after it.
pub fn Surface.face_at(self, member: Place) -> (Mesh, Place) {
  var welder = Welder(4)
  end = @each_in_face(member, (strip, index) => welder.add(@points, strip, index))
  (welder.finish(), end)
}
