// Numbers places in the order that they're first seen, so that corners which meet get one number.
part proofs/point_set

import ./mesh { BuildError, Vec, max_triangles }

// A place with any -0 turned into 0. Two finite places are equal just if these are identical.
pub spec fn normalized(place: Vec) -> Vec {
  opaque

  place + 0.0
}

pub spec fn are_distinct(points: [Vec]) -> Bool {
  every later in 0..points.size {
    every earlier in 0..later { not identical(points[earlier], points[later]) }
  }
}

// `slots` is a hash table of the points, with linear probing, that's at most half full. A slot
// holds a point's position plus one, or 0 if it's free.
pub type PointSet { pub readonly points: List<Vec>, slots: List<u32> }
  claim are_distinct(@points) and every point in @points { is_usual(point) }
  claim is_table_of(@slots, @points, @points.size)

spec fn is_usual(point: Vec) -> Bool {
  opaque

  point.is_finite() and identical(normalized(point), point)
}

// True if a search from `start` passes `slot` before it gets to `end`, going round if it has to.
spec fn is_on_the_way(slot: Int, start: Int, end: Int) -> Bool {
  if start <= end { start <= slot < end } else { slot >= start or slot < end }
}

// True if each of the first `count` points has a slot, with no free one on the way to it.
spec fn is_table_of(slots: [u32], points: [Vec], count: Int) -> Bool {
  is_power_of_two(slots.size)
    and count <= points.size
    and (every entry in slots { entry <= count })
    and every index in 0..count { is_listed(slots, points[index], index) }
}

spec fn is_listed(slots: [u32], point: Vec, index: Int) -> Bool {
  any end in 0..slots.size {
    slots[end] == index + 1 and every slot in 0..slots.size {
      if is_on_the_way(slot, home_of(point, slots.size), end) { slots[slot] != 0 }
    }
  }
}

spec fn is_power_of_two(size: Int) -> Bool {
  opaque

  0 < size <= 1 << 56 and size & (size - 1) == 0
}

spec fn home_of(point: Vec, size: Int) -> Int {
  opaque

  Int(hash(point) >> 16) & (size - 1)
}

// It grows past `expected_points` if it has to.
pub fn PointSet.new(expected_points: Size) -> PointSet {
  claim result.points.is_empty()

  PointSet { points: [], slots: List.filled(16 << (expected_points / 4).bit_width(), u32(0)) }
}

inline fn hash(point: Vec) -> u64 {
  // Round numbers differ only in their top bits, which a product alone wouldn't spread downward.
  mixed = point.x.bits() ^ point.y.bits().rotate_left(43) ^ point.z.bits().rotate_left(21)
  (mixed *% 0x9e37_79b9_7f4a_7c15) ^ mixed.mul_high(0x9e37_79b9_7f4a_7c15)
}

inline fn stirred(bits: u32) -> u32 { (bits ^ (bits >> 16)) *% 0x9e37_79b1 }

// 32 bits that look random, and depend only on the place and the salt.
pub inline fn fingerprint(place: Vec, salt: u32 = 1) -> u32 {
  var mixed = salt
  for number in [place.x, place.y, place.z] {
    mixed = stirred(mixed ^ u32.wrap(number.bits() ^ (number.bits() >> 32)))
  }

  stirred(mixed)
}

inline fn first_slot(point: Vec, size: Size) -> Int {
  claim result == home_of(point, size)

  Int(hash(point) >> 16) & (size - 1)
}

// Starts to fetch the slot of a point that will be added soon, which would be a cache miss.
pub inline fn PointSet.prefetch(self, place: Vec) {
  @slots.prefetch(first_slot(place + 0.0, @slots.size))
}

inline fn next_slot(slot: Int, size: Size) -> Int {
  proved require is_power_of_two(size), 0 <= slot < size
  claim result == if slot + 1 == size { 0 } else { slot + 1 }

  (slot + 1) & (size - 1)
}

// Returns the slot that holds this point, or else the free one where it belongs.
inline fn slot_for(slots: [u32], points: [Vec], point: Vec) -> Int {
  proved require is_power_of_two(slots.size), every entry in slots { entry <= points.size }
  claim 0 <= result < slots.size and (slots[result] == 0 or points[slots[result] - 1] == point)
  claim has_passed(slots, points, point, result)

  var slot = first_slot(point, slots.size)
  while slots[slot] != 0 and points[slots[slot] - 1] != point {
    // No slot that it has passed could have held the point.
    invariant has_passed(slots, points, point, slot)

    slot = next_slot(slot, slots.size)
  }

  slot
}

// True if all the slots on the way to `end` hold other points.
spec fn has_passed(slots: [u32], points: [Vec], point: Vec, end: Int) -> Bool {
  every slot in 0..slots.size {
    if is_on_the_way(slot, home_of(point, slots.size), end) {
      0 < slots[slot] <= points.size and points[slots[slot] - 1] != point
    }
  }
}

fn table_of(points: [Vec], size: Size) -> List<u32> {
  proved require is_power_of_two(size), are_distinct(points)
  proved require every point in points { is_usual(point) }
  claim is_table_of(result, points, points.size)

  var slots = List.filled(size, u32(0))
  for index, point in points {
    invariant is_table_of(slots, points, index)

    slot = slot_for(slots, points, point)
    proof equal_just_if_identical(point)
    slots[slot] = u32(index + 1)
  }

  slots
}

// Returns the point's position, and adds it if it's new.
pub inline fn PointSet.add(edit self, place: Vec) -> u32 {
  claim if succeeds {
    result < @points.size and identical(@points[result], normalized(place))
  }

  claim identical(@points, old @points) or identical(@points, old @points + [normalized(place)])

  point = place + 0.0  // This turns -0 into 0, so that the two have one hash.
  slot = slot_for(@slots, @points, point)
  proof equal_just_if_identical(place)
  if @slots[slot] != 0 { return @slots[slot] - 1 }

  if not point.is_finite() { fail BuildError.not_finite }
  proof normalized_is_usual(place)
  proof filling_adds_a_point(@slots, @points + [point], @points.size, slot)
  count = @points.size + 1
  if count > 3 * max_triangles { fail BuildError.too_many }
  @points.push(point)
  @slots[slot] = u32(count)
  if count * 2 > @slots.size { @slots = table_of(@points, @slots.size * 2) }
  u32(count - 1)
}

pub fn PointSet.into_points(take self) -> List<Vec> {
  claim identical(result, old @points)

  take @points
}
