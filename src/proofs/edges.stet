part of edges

// True if each side joins two different points.
pub spec fn are_proper(sides: [Side], point_count: Int) -> Bool {
  every side in sides { side.0 != side.1 and max(side.0, side.1) < point_count }
}

proof fn outlines_are_proper(fan: [Triangle], count: Int, point_count: Int) {
  require 0 <= count <= fan.size, mesh.are_triangles(fan, point_count)
  claim are_proper(fans.outline_to(fan, count), point_count)
}

proof fn tidying_keeps_them_proper(outline: [Side], point_count: Int) {
  require are_proper(outline, point_count)
  claim are_proper(without_spikes(outline), point_count)
}

proof fn trimming_keeps_them_proper(outline: [Side], point_count: Int) {
  require are_proper(outline, point_count)
  claim are_proper(trimmed(outline), point_count)
}

pub proof fn sides_join_two_points(surface: Mesh, count: Int) {
  spec size = surface.points.size
  claim are_proper(sides_to(surface, count), size)

  decreases count

  if count > 0 {
    sides_join_two_points(surface, count - 1)
    fan = surface.fan_of(count - 1)
    outlines_are_proper(fan, fan.size, size)
    tidying_keeps_them_proper(fans.outline_to(fan, fan.size), size)
    trimming_keeps_them_proper(without_spikes(fans.outline_to(fan, fan.size)), size)
  }
}

spec fn count_in_cell(found: [Mismatch], fault: Fault, lower: Int, higher: Int) -> Int {
  found.count(one => one.lower == lower and one.higher == higher and has_kind(one, fault))
}

spec fn count_in_row(found: [Mismatch], fault: Fault, lower: Int, size: Int) -> Int {
  range_list(0, size).sum(higher => count_in_cell(found, fault, lower, higher))
}

proof fn a_row_adds_up(found: [Mismatch], fault: Fault, lower: Int, size: Int) {
  require size >= 0
  claim count_in_row(found, fault, lower, size)
    == found.count(one => one.lower == lower and one.higher < size and has_kind(one, fault))
  decreases size

  if size > 0 { a_row_adds_up(found, fault, lower, size - 1) }
}

proof fn the_rows_add_up(found: [Mismatch], fault: Fault, rows: Int, size: Int) {
  require rows >= 0, size >= 0
  claim range_list(0, rows).sum(lower => count_in_row(found, fault, lower, size))
    == found.count(one => one.lower < rows and one.higher < size and has_kind(one, fault))
  decreases rows

  if rows > 0 {
    the_rows_add_up(found, fault, rows - 1, size)
    a_row_adds_up(found, fault, rows - 1, size)
  }
}

proof fn mismatches_are_faults(surface: Mesh, found: [Mismatch], fault: Fault) {
  spec sides = sides_of(surface)
  spec size = surface.points.size

  require are_proper(sides, size), every one in found { pairing.is_right(one, sides, size) }
  require every lower: Int, higher: Int {
    pairing.mentions(found, lower, higher) == Int(pairing.is_mismatched(sides, lower, higher))
  }

  claim found.count(one => has_kind(one, fault)) == edge_count(surface, fault)
  claim every one in found {
    has_kind(one, fault) == has_fault(sides, one.lower, one.higher, fault)
  }

  prove every one in found {
    one.lower < one.higher
      and has_kind(one, fault) == has_fault(sides, one.lower, one.higher, fault)
  }

  points = range_list(0, size)
  prove every lower in 0..size {
    count_in_row(found, fault, lower, size)
      == points.count(higher => lower < higher and has_fault(sides, lower, higher, fault))
  } by {
    prove every higher in 0..size {
      count_in_cell(found, fault, lower, higher)
        == Int(lower < higher and has_fault(sides, lower, higher, fault))
    } by {
      prove pairing.mentions(found, lower, higher)
        == Int(pairing.is_mismatched(sides, lower, higher))
    }
  }

  the_rows_add_up(found, fault, size, size)
}

proof fn the_outline_is_the_path(corners: [u32], fan: [Triangle], count: Int) {
  require is_fan_of(corners, fan), 0 <= count < fan.size
  claim fans.outline_to(fan, count) == if count == 0 { [] } else { path_to(corners, count + 1) }
  decreases count

  if count > 0 { the_outline_is_the_path(corners, fan, count - 1) }
}

proof fn a_path_has_no_spikes(corners: [u32], last: Int) {
  require 0 <= last < corners.size, are_different(corners)
  claim without_spikes(path_to(corners, last)) == path_to(corners, last)
  decreases last

  if last > 0 { a_path_has_no_spikes(corners, last - 1) }
}
