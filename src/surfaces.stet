// A part's faces, in the compact form that they're measured in. Unlike in a Mesh, two points may be
// in the same place, as finding them all would take longer than the measuring does.
part proofs/surfaces

import ./mesh { Bounds, Builder, Mesh, Triangle, Vec }
import ./point_store { Columns, PointStore }
import ./strip_list { Member, Rails, Strip, long_strip, members_of }

pub const bundle_size = 16

// The parts of one file share its points, so some may be unused.
pub type Surface {
  pub readonly points: Frozen<PointStore>,
  pub readonly strips: List<Strip> = [],
  pub readonly triangle_count: Size = 0,
  pub readonly bundles: List<Bounds> = [],  // the bounds of each `bundle_size` strips
}
  claim @triangle_count == members_of(@strips).size
  claim @bundles.size == @strips.size.ceil_div(bundle_size)
  claim every strip in @strips { not strip.is_long() or is_row(@points, strip) }
  claim every member in members_of(@strips) { not is_collapsed(@points, member) }

// What vector code takes for granted about a long strip: it has rails, each within one chunk, and
// its faces are quads at most.
pub spec fn is_row(points: PointStore, strip: Strip) -> Bool {
  strip_list.rails_of(strip.pair) is some(rails)
    and points.is_in_one_chunk(rails.up, strip.triangle_count / 2 + 1)
    and points.is_in_one_chunk(rails.down, strip.triangle_count / 2 + 1)
    and not strip.joins[0]
}

// True if two of its corners are in one place.
spec fn is_collapsed(points: PointStore, member: Member) -> Bool {
  opaque

  mesh.is_collapsed(points.point(member.a), points.point(member.b), points.point(member.c))
}

// The same faces without their collapsed triangles. The first that's left of each starts its face.
spec fn uncollapsed(points: PointStore, members: [Member]) -> [Member] {
  last = members.last() else return []
  earlier = members[..members.size - 1]
  if is_collapsed(points, last) { return uncollapsed(points, earlier) }
  uncollapsed(points, earlier)
    + [Member { ..last, joins: last.joins and ends_open(points, earlier) }]
}

// True if any triangle of the latest face is kept.
spec fn ends_open(points: PointStore, members: [Member]) -> Bool {
  last = members.last() else return false
  not is_collapsed(points, last) or (last.joins and ends_open(points, members[..members.size - 1]))
}

// True if `surface` is `before` with these faces added.
spec fn has_added(
  surface: Surface,
  before: Surface,
  members: [Member],
  is_face_open: Bool,
) -> Bool {
  identical(surface.points, before.points)
    and members_of(surface.strips)
      == members_of(before.strips) + uncollapsed(before.points, members)
    and is_face_open == ends_open(before.points, members)
}

pub inline fn Surface.corners(self, triangle: Triangle) -> [Vec; 3] { @points.corners(triangle) }

// Takes the bounds of some of the last strip.
inline fn cover(edit bundles: List<Bounds>, strip_count: Size, bounds: Bounds) {
  claim bundles.size == max((old bundles).size, (strip_count - 1) / bundle_size + 1)

  bundle = (strip_count - 1) / bundle_size
  if bundle == bundles.size { bundles.push(bounds) }
  bundles[bundle].widen(bounds.low, bounds.high)
}

fn Surface.add_long(edit self, strip: Strip, rails: Rails) {
  proved require strip.is_long() and is_row(@points, strip)
  proved require every member in strip.members() { not is_collapsed(@points, member) }
  claim identical(@points, old @points) and @strips == old @strips + [strip]

  // A strip usually shares a rail with the one before it, which may be in the same bundle.
  earlier = if @strips.size % bundle_size != 0
      and @strips.last() is some(last)
      and last.triangle_count == strip.triangle_count {
    some(last.rails())
  } else {
    none
  }

  @strips.push(strip)
  @triangle_count += strip.triangle_count
  for rail in [rails.up, rails.down] {
    if earlier?.up != rail and earlier?.down != rail {
      cover(edit @bundles, @strips.size, @points.bounds(rail, strip.quad_count() + 1))
    }
  }
}

// `is_face_open` says whether any triangle of the latest face was kept.
inline fn Surface.add_one(edit self, strip: Strip, index: Size, edit is_face_open: Bool) {
  spec member = strip.member(index)
  spec joins = member.joins and old is_face_open
  claim identical(@points, old @points)
  claim if is_collapsed(@points, member) {
    @strips == old @strips and is_face_open == joins
  } else {
    members_of(@strips) == members_of(old @strips) + [Member { ..member, joins }] and is_face_open
  }

  triangle = strip.triangle(index)
  if not strip.joins[index % 2] { is_face_open = false }
  [a, b, c] = @corners(triangle)
  if mesh.is_collapsed(a, b, c) { return }
  strip_list.add_loose(edit @strips, triangle, replace(edit is_face_open, true))
  @triangle_count += 1
  var bounds = Bounds { low: a, high: a }
  for corner in [b, c] { bounds.widen(corner, corner) }
  cover(edit @bundles, @strips.size, bounds)
}

// Returns the strip's first few quads, up to the end of a chunk, and their rails if they can stay a
// strip.
fn Surface.front_of(self, strip: Strip) -> (Strip, Rails?) {
  proved require strip.is_long()
  claim result.0.triangle_count <= strip.triangle_count and result.0.triangle_count % 2 == 0
  claim result.0.members() == strip.members_to(result.0.triangle_count)
  claim if result.1 is not none {
    result.0.is_long()
      and is_row(@points, result.0)
      and every member in result.0.members() { not is_collapsed(@points, member) }
  }

  rails = strip_list.rails_of(strip.pair) else return (strip, none)
  room = min(@points.room_at(rails.up), @points.room_at(rails.down))
  count = min(strip.quad_count(), max(room - 1, 1))
  is_sound =
    count >= long_strip and not strip.joins[0] and @points.make_quads(rails.up, rails.down, count)

  prove every index in 0..2 * count {
    if is_sound { not is_collapsed(@points, strip.member(index)) }
  } by {
    half_of_a_quad_is_whole(@points, strip, rails, index)
  }

  (strip.quads(0, count), if is_sound { some(rails) } else { none })
}

// Adds whole faces, without their collapsed triangles.
simd fn Surface.add(edit self, strips: [Strip]) {
  claim identical(@points, old @points)
  claim members_of(@strips) == members_of(old @strips) + uncollapsed(@points, members_of(strips))

  var is_face_open = false
  spec var done: [Member] = []
  for position, strip in strips {
    invariant has_added(self, old self, done, is_face_open)

    var rest = strip
    loop {
      invariant done + rest.members() == members_of(strips[..position + 1])
      invariant has_added(self, old self, done, is_face_open)

      (front, sound_rails) = if rest.is_long() { @front_of(rest) } else { (rest, none) }
      if sound_rails is some(rails) {
        proof a_row_is_kept_whole(@points, done, front, front.triangle_count)
        @add_long(front, rails)
        is_face_open = true
      } else {
        for index in 0..Int(front.triangle_count) {
          invariant has_added(self, old self, done + front.members_to(index), is_face_open)

          @add_one(front, index, edit is_face_open)
        }
      }

      spec done = done + front.members()
      if front.triangle_count == rest.triangle_count { break }
      rest = rest.quads(front.quad_count(), rest.quad_count() - front.quad_count())
    }
  }
}

// Each stretch of strips has whole faces.
pub fn Surface.new(take points: Frozen<PointStore>, stretches: [[Strip]]) -> Surface {
  claim identical(result.points, old points)
  claim members_of(result.strips)
    == stretches.flat_map(strips => uncollapsed(result.points, members_of(strips)))

  var surface = Surface { points }
  surface.strips.reserve_exact(stretches.sum(strips => strips.size) * 65 / 64)
  for strips in stretches { surface.add(strips) }
  surface
}

// Returns none for an empty surface.
pub fn Surface.bounds(self) -> Bounds? {
  var bounds = try @bundles.first()
  for bundle in @bundles { bounds.widen(bundle.low, bundle.high) }
  bounds
}

// Returns the lowest number of a point that it uses, and a count from there that covers the rest.
pub fn Surface.point_range(self) -> (u32, Size) {
  var lowest = u32.max_value(), highest: u32 = 0
  for strip in @strips {
    [[a, b, c], [d, e, f]] = strip.pair
    lowest = min(lowest, min(min(min(a, b), min(c, d)), min(e, f)))
    highest = max(highest, max(max(max(a, b), max(c, d)), max(e, f)) + u32(strip.quad_count()))
  }

  (lowest, max(Int(highest) + 1 - lowest, 0))
}

pub fn Surface.of(source: Mesh) -> Surface {
  var columns = Columns<F64> {}, strips = List<Strip>()
  columns.reserve(source.points.size)
  for point in source.points { columns.push(point.x, point.y, point.z) }
  for face in 0..source.face_count() {
    for index, triangle in source.fan(face) {
      strip_list.add_triangle(edit strips, triangle, index > 0)
    }
  }

  Surface(Frozen.of(PointStore.of([:doubles(columns)])), [strips[..]])
}

// Gives one number to all the points that are in one place. `recent` remembers the last few
// answers, which saves most of the hashing. A slot has a point's number plus 1, and its answer.
pub type Welder {
  pub readonly points: read PointStore,
  pub readonly builder: Builder,
  recent: List<(u32, u32)>,
}
  claim every slot in @recent {
    slot.0 == 0 or stands_for(@builder.known.points, slot.1, @points.place(slot.0 - 1))
  }

pub spec fn stands_for(places: [Vec], number: Int, place: Vec) -> Bool {
  0 <= number < places.size and identical(places[number], place)
}

// The place that each number stands for.
pub spec fn Welder.places(self) -> [Vec] { @builder.known.points }

pub spec fn is_extended(places: [Vec], earlier: [Vec]) -> Bool {
  earlier.size <= places.size
    and every number, place in earlier { identical(places[number], place) }
}

pub fn Welder.new(points: PointStore, expected_points: Size) -> Welder {
  claim identical(result.points, points) and result.places().is_empty()
  claim result.builder.triangles.is_empty() and result.builder.face_ends.is_empty()

  slots = 1 << min(expected_points.bit_width(), 14)
  Welder { points, builder: Builder(expected_points), recent: List.filled(slots, (u32(0), u32(0))) }
}

pub inline fn Welder.number(edit self, point: u32) -> u32 {
  claim identical(@points, old @points) and is_extended(@places(), (old self).places())
  claim stands_for(@places(), result, @points.place(point))
  claim @builder.triangles == old @builder.triangles
    and @builder.face_ends == old @builder.face_ends

  edit slot = @recent[Int(point) & (@recent.size - 1)]
  if slot.0 != point + 1 {
    // Points are mostly first used in order, so this fetches a slot that will be needed soon.
    if @points.room_at(point) > 4 { @builder.prefetch(@points.at(point + 4)) }
    number = @builder.add_point(@points.at(point)) catch _ { panic("a surface fits in a mesh") }
    slot = (point + 1, number)
  }

  slot.1
}

// True if each triangle has the places of its member.
spec fn have_places(
  places: [Vec],
  triangles: [Triangle],
  points: PointStore,
  members: [Member],
) -> Bool {
  triangles.size == members.size
    and every index, member in members { has_places(places, triangles[index], points, member) }
}

spec fn has_places(places: [Vec], triangle: Triangle, points: PointStore, member: Member) -> Bool {
  stands_for(places, triangle[0], points.place(member.a))
    and stands_for(places, triangle[1], points.place(member.b))
    and stands_for(places, triangle[2], points.place(member.c))
}

// True if a face ends before each member that doesn't join the one before it, and nowhere else.
spec fn have_faces(face_ends: [u32], members: [Member]) -> Bool {
  every index in 1..members.size { ends_at(face_ends, index) == not members[index].joins }
}

spec fn ends_at(face_ends: [u32], index: Int) -> Bool {
  any end in face_ends { end == index }
}

spec fn Welder.holds(self, members: [Member]) -> Bool {
  have_places(@places(), @builder.triangles, @points, members)
    and have_faces(@builder.face_ends, members)
    and every end in @builder.face_ends { end < members.size }
}

spec fn Welder.is_one_on_from(self, before: Welder, member: Member) -> Bool {
  (count, ends) = (before.builder.triangles.size, before.builder.face_ends)
  identical(@points, before.points)
    and is_extended(@places(), before.places())
    and @builder.triangles.size == count + 1
    and @builder.triangles[..count] == before.builder.triangles
    and has_places(@places(), @builder.triangles[count], @points, member)
    and if member.joins or (ends.last() else 0) == count {
      @builder.face_ends == ends
    } else {
      count <= u32.max_value() and @builder.face_ends == ends + [u32(count)]
    }
}

inline fn Welder.add(edit self, strip: Strip, index: Size) {
  claim @is_one_on_from(old self, strip.member(index))

  if not strip.joins[index % 2] { @builder.end_face() }
  [a, b, c] = strip.triangle(index)
  first = @number(a)
  second = @number(b)
  third = @number(c)
  @builder.connect(first, second, third) catch _ { panic("a surface fits in a mesh") }
}

fn Welder.finish(take self) -> Mesh { (take @builder).finish() }

// True if the mesh has the same triangles in the same places, and groups them into the same faces.
pub spec fn Surface.is_same_as(self, joined: Mesh) -> Bool {
  have_places(joined.points, joined.triangles, @points, members_of(@strips))
    and have_faces(joined.face_ends, members_of(@strips))
}

// The same faces in the same order, with the points that are in one place joined.
pub simd fn Surface.welded(self) -> Mesh {
  claim @is_same_as(result)

  var welder = Welder(@points, @triangle_count / 2)
  for position, strip in @strips {
    invariant identical(welder.points, @points.value)
      and welder.holds(members_of(@strips[..position]))

    for index in 0..Int(strip.triangle_count) {
      invariant identical(welder.points, @points.value)
      invariant welder.holds(members_of(@strips[..position]) + strip.members_to(index))

      spec before = welder
      welder.add(strip, index)
      proof welding_one(before, welder, members_of(@strips[..position]), strip, index)
    }
  }

  welder.finish()
}

// Visits each triangle's position and corners.
pub inline fn Surface.each_triangle(self, visit: fn(Size, [Vec; 3])) {
  var done: Size = 0
  for strip in @strips {
    for index in 0..Int(strip.triangle_count) {
      visit(done + index, @corners(strip.triangle(index)))
    }

    done += strip.triangle_count
  }
}

// Where a triangle is listed.
pub data Address { strip: Size, index: Size }

pub Address is Ordered

fn Surface.before(self, address: Address) -> Address {
  if address.index > 0 { return Address { ..address, index: address.index - 1 } }
  Address { strip: address.strip - 1, index: @strips[address.strip - 1].triangle_count - 1 }
}

inline fn Surface.after(self, address: Address) -> Address {
  if address.index + 1 < @strips[address.strip].triangle_count {
    return Address { ..address, index: address.index + 1 }
  }

  Address { strip: address.strip + 1, index: 0 }
}

inline fn Surface.joins(self, address: Address) -> Bool {
  address.strip < @strips.size and @strips[address.strip].joins[address.index % 2]
}

// True for a long strip, unless its last quad is only the start of a larger face.
pub inline fn Surface.is_whole_row(self, position: Size) -> Bool {
  @strips[position].is_long() and not @joins(Address { strip: position + 1, index: 0 })
}

// The first triangle of the face that has this one.
pub inline fn Surface.face_start(self, member: Address) -> Address {
  var address = member
  while @joins(address) { address = @before(address) }
  address
}

// Visits each triangle of the face that has this one, and returns the address after them.
pub inline fn Surface.each_in_face(self, member: Address, visit: fn(Strip, Size)) -> Address {
  var address = @face_start(member)
  loop {
    visit(@strips[address.strip], address.index)
    address = @after(address)
    if not @joins(address) { return address }
  }
}

// Returns the face that has this triangle as a mesh of its own, and the address after it.
pub fn Surface.face_at(self, member: Address) -> (Mesh, Address) {
  var welder = Welder(@points, 4)
  end = @each_in_face(member, (strip, index) => welder.add(strip, index))
  (welder.finish(), end)
}

// Returns the faces that have these triangles, as a mesh of their own.
pub fn Surface.faces_at(self, members: [Address]) -> Mesh {
  var welder = Welder(@points, members.size)
  for member in members {
    _ = @each_in_face(member, (strip, index) => welder.add(strip, index))
  }

  welder.finish()
}

inline fn walk_to(edit path: List<Vec>, corner: Vec) {
  if path.size >= 2 and path[path.size - 2] == corner {
    _ = path.pop()
  } else if path.last() != corner {
    path.push(corner)
  }
}

// Makes `path` the outline of the face that has this triangle, without its diagonals and spikes,
// from a corner round to the same one. Returns the address after the face.
pub fn Surface.trace(self, member: Address, edit path: List<Vec>) -> Address {
  path.clear()
  end = @each_in_face(member, (strip, index) => {
    [a, b, c] = @corners(strip.triangle(index))
    for corner in [a, b, c, a] { walk_to(edit path, corner) }
  })

  var spike = 0
  while 2 * spike + 3 < path.size and path[spike + 1] == path[path.size - spike - 2] { spike += 1 }
  path.truncate(path.size - spike)
  path.remove_range(0, spike)
  end
}
