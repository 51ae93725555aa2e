part of edges

spec fn has_no_loops(sides: [Side]) -> Bool {
  every side in sides { side.0 != side.1 }
}

proof fn outlines_have_no_loops(fan: [Triangle], count: Int) {
  require 0 <= count <= fan.size, every triangle in fan { has_three_corners(triangle) }
  claim has_no_loops(fans.outline_to(fan, count))
}

proof fn tidying_adds_no_loops(outline: [Side]) {
  require has_no_loops(outline)
  claim has_no_loops(without_spikes(outline))
}

proof fn trimming_adds_no_loops(outline: [Side]) {
  require has_no_loops(outline)
  claim has_no_loops(trimmed(outline))
}

proof fn no_side_is_a_loop(surface: Mesh, count: Int) {
  claim has_no_loops(sides_to(surface, count))
  decreases count

  if count > 0 {
    no_side_is_a_loop(surface, count - 1)
    fan = surface.fan_of(count - 1)
    outlines_have_no_loops(fan, fan.size)
    tidying_adds_no_loops(fans.outline_to(fan, fan.size))
    trimming_adds_no_loops(without_spikes(fans.outline_to(fan, fan.size)))
  }
}

spec fn count_in_cell(found: [Mismatch], fault: Fault, lower: Int, higher: Int) -> Int {
  found.count(one => one.lower == lower and one.higher == higher and has_kind(one, fault))
}

spec fn count_in_row(found: [Mismatch], fault: Fault, lower: Int, size: Int) -> Int {
  range_list(0, size).sum(higher => count_in_cell(found, fault, lower, higher))
}

proof fn a_row_adds_up(found: [Mismatch], fault: Fault, lower: Int, size: Int) {
  require size >= 0
  claim count_in_row(found, fault, lower, size)
    == found.count(one => one.lower == lower and one.higher < size and has_kind(one, fault))
  decreases size

  if size > 0 { a_row_adds_up(found, fault, lower, size - 1) }
}

proof fn the_rows_add_up(found: [Mismatch], fault: Fault, rows: Int, size: Int) {
  require rows >= 0, size >= 0
  claim range_list(0, rows).sum(lower => count_in_row(found, fault, lower, size))
    == found.count(one => one.lower < rows and one.higher < size and has_kind(one, fault))
  decreases rows

  if rows > 0 {
    the_rows_add_up(found, fault, rows - 1, size)
    a_row_adds_up(found, fault, rows - 1, size)
  }
}

proof fn mismatches_are_faults(surface: Mesh, found: [Mismatch], fault: Fault) {
  spec sides = sides_of(surface)
  spec size = surface.points.size

  require has_no_loops(sides), every one in found { pairing.is_right(one, sides, size) }
  require every lower: Int, higher: Int {
    pairing.mentions(found, lower, higher) == Int(pairing.is_mismatched(sides, lower, higher))
  }

  claim found.count(one => has_kind(one, fault)) == edge_count(surface, fault)
  claim every one in found {
    has_kind(one, fault) == has_fault(sides, one.lower, one.higher, fault)
  }

  prove every one in found {
    one.lower < one.higher
      and has_kind(one, fault) == has_fault(sides, one.lower, one.higher, fault)
  }

  points = range_list(0, size)
  prove every lower in 0..size {
    count_in_row(found, fault, lower, size)
      == points.count(higher => lower < higher and has_fault(sides, lower, higher, fault))
  } by {
    prove every higher in 0..size {
      count_in_cell(found, fault, lower, higher)
        == Int(lower < higher and has_fault(sides, lower, higher, fault))
    } by {
      prove pairing.mentions(found, lower, higher)
        == Int(pairing.is_mismatched(sides, lower, higher))
      prove count_in_cell(found, fault, lower, higher)
        == if has_fault(sides, lower, higher, fault) {
          pairing.mentions(found, lower, higher)
        } else {
          0
        }
    }
  }

  the_rows_add_up(found, fault, size, size)
}

proof fn the_outline_is_the_path(corners: [u32], fan: [Triangle], count: Int) {
  require is_fan_of(corners, fan), 0 <= count < fan.size
  claim fans.outline_to(fan, count) == if count == 0 { [] } else { path_to(corners, count + 1) }
  decreases count

  if count > 0 { the_outline_is_the_path(corners, fan, count - 1) }
}

proof fn a_path_has_no_spikes(corners: [u32], last: Int) {
  require 0 <= last < corners.size, are_different(corners)
  claim without_spikes(path_to(corners, last)) == path_to(corners, last)
  decreases last

  if last > 0 {
    a_path_has_no_spikes(corners, last - 1)
    prove path_to(corners, last)[..last - 1] == path_to(corners, last - 1)
  }
}
