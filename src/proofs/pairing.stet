part of pairing

spec fn code_of(side: Side) -> Int { max(side.0, side.1) * 2 + Int(side.0 > side.1) }

// How many of the first `done` sides have this lower point.
spec fn count_at(sides: [Side], done: Int, point: Int) -> Int {
  require 0 <= done <= sides.size

  sides[..done].count(side => min(side.0, side.1) == point)
}

spec fn count_below(sides: [Side], point: Int) -> Int {
  sides.count(side => min(side.0, side.1) < point)
}

proof fn counts_add_up(sides: [Side], point: Int) {
  about count_below(sides, point)
  claim count_below(sides, point + 1)
    == count_below(sides, point) + count_at(sides, sides.size, point)
}

// Where a group starts once `done` sides are placed.
spec fn group_start(sides: [Side], done: Int, point: Int) -> Int {
  require 0 <= done <= sides.size

  count_below(sides, point + 1) - count_at(sides, done, point)
}

// The codes of those of the first `done` sides that have this lower point, with the latest first.
spec fn group_of(sides: [Side], done: Int, point: Int) -> [u32] {
  require 0 <= done <= sides.size
  claim result.size == count_at(sides, done, point)
  decreases done

  if done == 0 { return [] }
  (side, earlier) = (sides[done - 1], group_of(sides, done - 1, point))
  if min(side.0, side.1) == point { [u32.wrap(code_of(side))] + earlier } else { earlier }
}

spec fn holds_group(codes: [u32], sides: [Side], done: Int, point: Int) -> Bool {
  require 0 <= done <= sides.size

  (start, end) = (group_start(sides, done, point), count_below(sides, point + 1))
  0 <= start <= end <= codes.size and codes[start..end] == group_of(sides, done, point)
}

proof fn placing_a_side(codes: [u32], sides: [Side], done: Int, code: u32, point_count: Int) {
  require 0 <= done < sides.size, codes.size == sides.size, code == code_of(sides[done])
  require every point in 0..point_count { holds_group(codes, sides, done, point) }

  spec at = group_start(sides, done + 1, min(sides[done].0, sides[done].1))
  claim 0 <= at < codes.size
  claim every point in 0..point_count {
    holds_group(codes.with_item_at(at, code), sides, done + 1, point)
  } by {
    lower = min(sides[done].0, sides[done].1)
    (start, end) = (group_start(sides, done, point), count_below(sides, point + 1))
    filled = codes.with_item_at(at, code)
    prove holds_group(codes, sides, done, point)
    prove count_at(sides, done + 1, lower) <= count_at(sides, sides.size, lower)
    if point == lower {
      prove at == start - 1 and filled[at..end] == [code] + codes[start..end]
    } else {
      if point < lower { prove end <= count_below(sides, lower) <= at }
      if point > lower {
        prove at < count_below(sides, lower + 1) <= count_below(sides, point) <= start
      }

      prove filled[start..end] == codes[start..end]
    }
  }
}

proof fn tallies_are_runs(sides: [Side], done: Int, lower: Int, higher: Int) {
  require 0 <= done <= sides.size, every side in sides { code_of(side) <= u32.max_value() }
  claim tally_of(group_of(sides, done, lower), 2 * higher)
    == if lower <= higher { runs(sides[..done], lower, higher) } else { 0 }
  claim tally_of(group_of(sides, done, lower), 2 * higher + 1)
    == if lower < higher { runs(sides[..done], higher, lower) } else { 0 }
  decreases done

  if done > 0 { tallies_are_runs(sides, done - 1, lower, higher) }
}

spec fn is_uneven(group: [u32], higher: Int) -> Bool {
  tally_of(group, 2 * higher) != tally_of(group, 2 * higher + 1)
}

spec fn is_seen(group: [u32], done: Int, higher: Int) -> Bool {
  require 0 <= done <= group.size

  any at in 0..done { group[at] / 2 == higher }
}

spec fn is_tallied(found: Mismatch, group: [u32], lower: Int) -> Bool {
  found.lower == lower
    and found.upward == tally_of(group, 2 * found.higher)
    and found.downward == tally_of(group, 2 * found.higher + 1)
    and found.upward != found.downward
}
