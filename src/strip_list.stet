// Lists triangles by the strip. A finely modeled part is mostly rows of quads between two rows of
// points, and a whole such row takes no more room here than one quad does.
import ./mesh { Triangle }
import ./point_store

// One triangle, any two, or a row of quads. Each quad is the one before it, with 1 added to the
// number of every corner. `joins` says which of the two belong to the same face as the triangle
// before them.
pub data Strip { pair: [Triangle; 2], joins: [Bool; 2], triangle_count: TriangleCount }

type TriangleCount = u32 where it == 1 or (it > 0 and it % 2 == 0)

// A triangle of a strip, written out.
pub spec data Member { a: Int, b: Int, c: Int, joins: Bool }

pub spec fn member_of(triangle: Triangle, joins: Bool) -> Member {
  Member { a: triangle[0], b: triangle[1], c: triangle[2], joins }
}

pub spec fn Strip.member(self, index: Int) -> Member {
  half = if index % 2 == 0 { 0 } else { 1 }
  ([a, b, c], step) = (@pair[half], index / 2)
  Member { a: a + step, b: b + step, c: c + step, joins: @joins[half] }
}

// Its first `count` triangles.
pub spec fn Strip.members_to(self, count: Int) -> [Member] {
  claim result.size == max(count, 0)
  claim every index, member in result { member == @member(index) }
  decreases count

  if count <= 0 { [] } else { @members_to(count - 1) + [@member(count - 1)] }
}

pub spec fn Strip.members(self) -> [Member] { @members_to(@triangle_count) }

// The plain list of triangles that some strips stand for.
pub spec fn members_of(strips: [Strip]) -> [Member] {
  last = strips.last() else return []
  members_of(strips[..strips.size - 1]) + last.members()
}

pub inline fn Strip.single(triangle: Triangle, joins: Bool) -> Strip {
  Strip { pair: [triangle, triangle], joins: [joins, joins], triangle_count: 1 }
}

pub inline fn Strip.quad_count(self) -> Size { @triangle_count / 2 }

inline fn shifted(triangle: Triangle, step: u32) -> Triangle {
  [triangle[0] + step, triangle[1] + step, triangle[2] + step]
}

pub inline fn Strip.triangle(self, index: Size) -> Triangle {
  claim member_of(result, @joins[index % 2]) == @member(index)

  shifted(@pair[index % 2], u32(index / 2))
}

pub inline fn Strip.quads(self, first: Size, count: Size) -> Strip {
  claim result.triangle_count == 2 * count
  claim result.members() == @members_to(2 * (first + count))[2 * first..]

  pair = [shifted(@pair[0], u32(first)), shifted(@pair[1], u32(first))]
  Strip { pair, joins: @joins, triangle_count: u32(2 * count) }
}

// Vector code works on strips of at least this many quads. The rest go a triangle at a time.
pub const long_strip = point_store.row_size

pub inline fn Strip.is_long(self) -> Bool { @triangle_count >= 2 * long_strip }

// The first points of the two rows that a strip lies between. The outline of its first quad is
// `up`, `up + 1`, `down + 1`, `down`.
pub data Rails { up: u32, down: u32 }

// Takes a corner of the first quad. Returns 1 if it's on `down`, and how far along its rail it is.
pub inline fn Rails.locate(self, corner: u32) -> (Int, Int) {
  if corner == @up or corner == @up + 1 { (0, corner - @up) } else { (1, corner - @down) }
}

inline fn is_turn_of(triangle: Triangle, a: Int, b: Int, c: Int) -> Bool {
  corners = (Int(triangle[0]), Int(triangle[1]), Int(triangle[2]))
  corners == (a, b, c) or corners == (b, c, a) or corners == (c, a, b)
}

// True if these are the halves of the quad, split from `a` to `c`.
inline fn are_halves(pair: [Triangle; 2], a: Int, b: Int, c: Int, d: Int) -> Bool {
  (is_turn_of(pair[0], a, b, c) and is_turn_of(pair[1], a, c, d))
    or (is_turn_of(pair[1], a, b, c) and is_turn_of(pair[0], a, c, d))
}

// True if the two triangles are the first quad between these rails, split either way.
pub spec fn lies_between(pair: [Triangle; 2], rails: Rails) -> Bool {
  (up, down) = (Int(rails.up), Int(rails.down))
  (up - down).abs() > 1
    and max(up, down) < u32.max_value()
    and (are_halves(pair, up, up + 1, down + 1, down)
      or are_halves(pair, up + 1, down + 1, down, up))
}

// Returns none unless the two triangles make a quad between two rails.
pub fn rails_of(pair: [Triangle; 2]) -> Rails? {
  claim never panics
  claim if result is some(rails) { lies_between(pair, rails) }
  claim every rails: Rails {
    if lies_between(pair, rails) { result == rails }
  }

  [[a, b, c], [d, e, f]] = pair
  low = Int(min(min(min(a, b), min(c, d)), min(e, f)))
  high = Int(max(max(max(a, b), max(c, d)), max(e, f))) - 1
  if high <= low + 1 { return none }
  for (up, down) in [(low, high), (high, low)] {
    if are_halves(pair, up, up + 1, down + 1, down)
        or are_halves(pair, up + 1, down + 1, down, up) {
      return Rails { up: u32(up), down: u32(down) }
    }
  }

  none
}

pub fn Strip.rails(self) -> Rails {
  proved require rails_of(@pair) is not none
  claim never panics
  claim rails_of(@pair) == result and lies_between(@pair, result)

  rails_of(@pair) else panic("a long strip has rails")
}

// Adds a row of quads, as more of the last strip if it carries that on.
pub inline fn add_quads(edit strips: List<Strip>, more: Strip) {
  claim members_of(strips) == members_of(old strips) + more.members()

  if edit strips.last() is some(last)
      and last.triangle_count > 1
      and last.quads(last.quad_count(), more.quad_count()) == more {
    last.triangle_count += more.triangle_count
  } else {
    strips.push(more)
  }
}

inline fn paired(one: Strip, other: Strip) -> Strip {
  pair = [one.pair[0], other.pair[0]]
  Strip { pair, joins: [one.joins[0], other.joins[0]], triangle_count: 2 }
}

// Adds a triangle that isn't expected to be in a row.
pub inline fn add_loose(edit strips: List<Strip>, triangle: Triangle, joins: Bool) {
  claim members_of(strips) == members_of(old strips) + [member_of(triangle, joins)]
  claim (old strips).size <= strips.size <= (old strips).size + 1 and not strips.is_empty()
  claim every at, strip in strips {
    not strip.is_long() or (at < (old strips).size and strip == (old strips)[at])
  }

  if edit strips.last() is some(last) and last.triangle_count == 1 {
    (last.pair[1], last.joins[1], last.triangle_count) = (triangle, joins, 2)
  } else {
    strips.push(Strip.single(triangle, joins))
  }
}

// Adds a triangle that may be half of a quad in a row. It waits alone for the next, to find out.
pub fn add_triangle(edit strips: List<Strip>, triangle: Triangle, joins: Bool) {
  claim members_of(strips) == members_of(old strips) + [member_of(triangle, joins)]

  added = Strip.single(triangle, joins)
  if strips.last()?.triangle_count == 1 and strips.pop() is some(waiting) {
    quad = paired(waiting, added)
    if rails_of(quad.pair) is not none { return add_quads(edit strips, quad) }
    add_loose(edit strips, waiting.pair[0], waiting.joins[0])
  }

  strips.push(added)
}
