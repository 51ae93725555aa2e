part of point_set

proof fn equal_just_if_identical(place: Vec) {
  claim every other: Vec {
    if is_usual(other) {
      (other == normalized(place)) == identical(other, normalized(place))
    }
  } by {
    equal_to_usual(other, place)
  }
}

proof fn equal_to_usual(other: Vec, place: Vec) {
  require is_usual(other)
  claim (other == normalized(place)) == identical(other, normalized(place))

  equal_numbers(other.x, place.x)
  equal_numbers(other.y, place.y)
  equal_numbers(other.z, place.z)
}

proof fn equal_numbers(one: F64, other: F64) {
  require one.is_finite(), identical(one + 0.0, one)
  claim (one == other + 0.0) == identical(one, other + 0.0)

  prove (one == other + 0.0) == identical(one + 0.0, other + 0.0 + 0.0)
}

proof fn normalized_is_usual(place: Vec) {
  require normalized(place).is_finite()
  claim is_usual(normalized(place)) and normalized(place) == normalized(place)

  prove identical(place + 0.0 + 0.0, place + 0.0)
}

proof fn filling_adds_a_point(slots: [u32], points: [Vec], count: Int, slot: Int) {
  require 0 <= count < points.size, is_table_of(slots, points, count)
  require 0 <= slot < slots.size, slots[slot] == 0, has_passed(slots, points, points[count], slot)
  claim if count < u32.max_value() {
    is_table_of(slots.with_item_at(slot, u32(count + 1)), points, count + 1)
  }
}
