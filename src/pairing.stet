// Pairs each side of a face with one that runs the other way along the same edge.
part proofs/pairing

// The points that it runs from and to.
pub type Side = (u32, u32)

// How many of the sides run from one point to the other.
pub spec fn runs(sides: [Side], from: Int, to: Int) -> Int {
  sides.count(side => side.0 == from and side.1 == to)
}

// How many more run that way than back.
pub spec fn surplus(sides: [Side], from: Int, to: Int) -> Int {
  runs(sides, from, to) - runs(sides, to, from)
}

pub spec fn are_among(sides: [Side], point_count: Int) -> Bool {
  every side in sides { side.0 < point_count and side.1 < point_count }
}

// The sides of all the faces, grouped by their lower point. Those of point p are
// `codes[starts[p]..starts[p + 1]]`. A side's code is its higher point times 2, plus 1 if it runs
// downward. `owners` is in the same order, or is empty.
type Groups { starts: List<u32>, codes: List<u32>, owners: List<u32> }

// This is a counting sort, which needs less memory and fewer cache misses than a table of edges.
fn group_sides(sides: [Side], point_count: Size, side_owners: [u32]) -> Groups {
  claim are_among(sides, point_count)
  claim every side in sides { code_of(side) <= u32.max_value() }
  claim result.starts.size == point_count + 1 and result.codes.size == sides.size
  claim every point in 0..point_count + 1 { result.starts[point] == count_below(sides, point) }
  claim every point in 0..point_count { holds_group(result.codes, sides, sides.size, point) }

  var starts = List.filled(point_count + 1, u32(0))
  for done, (from, to) in sides {
    invariant are_among(sides[..done], point_count)
    invariant every point in 0..starts.size { starts[point] == count_at(sides, done, point) }

    if max(from, to) >= point_count { panic("a side joins two of the points") }
    starts[min(from, to)] += 1
  }

  for next in 1..starts.size {
    invariant every point in 0..next { starts[point] == count_below(sides, point + 1) }
    invariant every point in next..starts.size {
      starts[point] == count_at(sides, sides.size, point)
    }

    starts[next] += starts[next - 1]
  }

  // Each group is filled from its end, which leaves its entry in `starts` at its start.
  var codes = List.filled(sides.size, u32(0)), owners = List.filled(side_owners.size, u32(0))
  for done, (from, to) in sides {
    invariant every point in 0..starts.size { starts[point] == group_start(sides, done, point) }
    invariant every side in sides[..done] { code_of(side) <= u32.max_value() }
    invariant every point in 0..point_count { holds_group(codes, sides, done, point) }

    lower = min(from, to)
    starts[lower] -= 1
    code = max(from, to) * 2 + u32(from > to)
    proof placing_a_side(codes, sides, done, code, point_count)
    codes[starts[lower]] = code
    if not owners.is_empty() { owners[starts[lower]] = side_owners[done] }
  }

  Groups { starts, codes, owners }
}

// An edge whose sides don't pair up, and how many of them run each way. `owner` is one of theirs.
pub data Mismatch { lower: u32, higher: u32, upward: u32, downward: u32, owner: u32? }

pub spec fn is_right(found: Mismatch, sides: [Side], point_count: Int) -> Bool {
  found.lower <= found.higher < point_count
    and found.upward == runs(sides, found.lower, found.higher)
    and found.downward == runs_down(sides, found.lower, found.higher)
    and found.upward != found.downward
}

// A side from a point to itself counts as upward.
pub spec fn runs_down(sides: [Side], lower: Int, higher: Int) -> Int {
  if lower == higher { 0 } else { runs(sides, higher, lower) }
}

pub spec fn mentions(found: [Mismatch], lower: Int, higher: Int) -> Int {
  found.count(one => one.lower == lower and one.higher == higher)
}

pub spec fn is_mismatched(sides: [Side], lower: Int, higher: Int) -> Bool {
  lower <= higher and runs(sides, lower, higher) != runs_down(sides, lower, higher)
}

// Lists each such edge once. If the sides have owners, it also links those that share an edge.
pub fn find_mismatches(
  sides: [Side],
  point_count: Size,
  side_owners: [u32],
  link: fn(u32, u32),
) -> List<Mismatch> {
  claim every one in result { is_right(one, sides, point_count) }
  claim every lower: Int, higher: Int {
    mentions(result, lower, higher) == Int(is_mismatched(sides, lower, higher))
  }

  Groups { starts, codes, owners } = group_sides(sides, point_count, side_owners)
  var found = List<Mismatch>(), tallies = List.filled(2 * point_count, u32(0))
  var latest = List.filled(if owners.is_empty() { 0 } else { point_count }, u32(0))
  for point in 0..point_count {
    invariant every one in found { is_right(one, sides, point_count) }
    invariant every lower: Int, higher: Int {
      mentions(found, lower, higher) == Int(lower < point and is_mismatched(sides, lower, higher))
    }

    group = codes[starts[point]..starts[point + 1]]
    prove group == group_of(sides, sides.size, point)
    if not owners.is_empty() {
      link_group(group, owners[starts[point]..], edit latest, link)
    }

    add_mismatches(edit found, group, u32(point), latest, edit tallies)
    prove every higher: Int {
      is_uneven(group, higher) == is_mismatched(sides, point, higher)
    } by {
      tallies_are_runs(sides, sides.size, point, higher)
    }

    prove every one in found { is_right(one, sides, point_count) } by {
      tallies_are_runs(sides, sides.size, point, one.higher)
    }
  }

  found
}

// Leaves an owner of each of the group's edges in `latest`, by its higher point.
inline fn link_group(group: [u32], owners: [u32], edit latest: [u32], link: fn(u32, u32)) {
  for index, code in group { latest[code / 2] = owners[index] }
  for index, code in group { link(latest[code / 2], owners[index]) }
}

spec fn tally_of(group: [u32], code: Int) -> Int { group.count(one => one == code) }

// `tallies` is scratch space, with a zero for each code.
inline fn add_mismatches(
  edit found: List<Mismatch>,
  group: [u32],
  lower: u32,
  latest: [u32],
  edit tallies: [u32],
) {
  proved require every tally in tallies { tally == 0 }
  claim every tally in tallies { tally == 0 }
  claim (old found).is_prefix_of(found)
  claim every at in (old found).size..found.size { is_tallied(found[at], group, lower) }
  claim every point: Int, higher: Int {
    mentions(found, point, higher)
      == mentions(old found, point, higher) + Int(point == lower and is_uneven(group, higher))
  }

  for code in group { tallies[code] += 1 }

  for done, code in group {
    invariant every one in 0..tallies.size {
      tallies[one] == if is_seen(group, done, one / 2) { 0 } else { tally_of(group, one) }
    }

    invariant every point: Int, higher: Int {
      mentions(found, point, higher)
        == mentions(old found, point, higher)
          + Int(point == lower and is_uneven(group, higher) and is_seen(group, done, higher))
    }

    // Clearing the tallies makes the edge's other sides pass, so that it's only listed once.
    higher = code / 2
    upward = replace(edit tallies[2 * higher], 0)
    downward = replace(edit tallies[2 * higher + 1], 0)
    if upward != downward {
      found.push(Mismatch { lower, higher, upward, downward, owner: latest.get(higher) })
    }
  }
}

// Returns the sides that are left once each is paired with one that runs the other way.
// It links the `owners` of sides that share an edge, and keeps only those of the sides it returns.
pub fn unpaired(
  sides: [Side],
  point_count: Size,
  edit owners: List<u32>,
  link: fn(u32, u32),
) -> List<Side> {
  claim are_among(result, point_count)
  claim every from: Int, to: Int { surplus(result, from, to) == surplus(sides, from, to) }

  var left = List<Side>()
  found = find_mismatches(sides, point_count, owners.take(), link)
  for done, Mismatch { lower, higher, upward, downward, owner } in found {
    invariant every from: Int, to: Int {
      if from < to {
        surplus(left, from, to) == mentions(found[..done], from, to) * surplus(sides, from, to)
      }
    }

    side = if upward > downward { (lower, higher) } else { (higher, lower) }
    left.grow_by((Int(upward) - downward).abs(), side)
    owners.grow_to(left.size, owner else panic("each side has an owner"))
  }

  left
}
