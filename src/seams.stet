// Finds out whether a surface is closed and in one piece, without visiting each of its edges.
//
// Inside a long strip every edge has a face on each side, so only its outline matters. The two long
// sides of that mostly cancel against its neighbors', a whole rail at a time.
part proofs/seams

import ./closure { Edge, Numbering, along, around, excess, flow }
import ./edges { FaultyEdges }
import ./mesh { Mesh, Triangle, Vec }
import ./pairing { Side }
import ./pieces { find_root }
import ./point_store { PointStore }
import ./strip_list { Member, Rails, Strip, members_of }
import ./surfaces { Surface, Welder, is_extended, stands_for }

// `is_one_piece` may be false for one piece, where its strips only touch away from their ends.
pub data Seams { faults: List<FaultyEdges>, is_one_piece: Bool }

const unseen = u32.max_value()

// The sides that are left after canceling, and a union-find over their ends.
//
// If those are few of the points, `welder` numbers them by their place. If they're most, hashing
// them all would be slow, so they keep their own numbers less `lowest`, until `join_loose_ends`.
type Outline {
  welder: Welder,
  lowest: u32? = none,
  sides: List<Side> = [],
  parents: List<u32> = [],
  piece_count: Int = 0,
}
  claim @lowest is not none or pairing.are_among(@sides, @welder.places().size)

fn Outline.new(surface: Surface) -> Outline {
  claim identical(result.welder.points, surface.points.value) and result.sides.is_empty()

  strips = surface.strips
  var lowest = unseen, highest: u32 = 0
  for strip in strips {
    for triangle in strip.pair {
      for corner in triangle {
        (lowest, highest) = (min(lowest, corner), max(highest, corner + u32(strip.quad_count())))
      }
    }
  }

  range = Int(highest) + 1 - lowest
  if not (0 < range <= 4 * strips.size) {
    return Outline { welder: Welder(surface.points, 2 * strips.size) }
  }

  Outline {
    welder: Welder(surface.points, strips.size / 64),
    lowest,
    parents: List.filled(range, unseen),
  }
}

inline fn Outline.number(edit self, point: u32) -> u32 {
  claim @follows(old self) and @names(result, point) and @sides == old @sides
  claim every edge: Edge { @flow(edge) == (old self).flow(edge) }

  number = if @lowest is some(lowest) { point - lowest } else { @welder.number(point) }
  proof numbering_more_keeps_the_flow(self, old self)
  if number == @parents.size { @parents.push(unseen) }
  if @parents[number] == unseen {
    @parents[number] = number
    @piece_count += 1
  }

  number
}

inline fn Outline.link(edit self, one: u32, other: u32) {
  claim identical(@welder, old @welder) and @lowest == old @lowest and @sides == old @sides

  a = find_root(edit @parents, one)
  b = find_root(edit @parents, other)
  @parents[max(a, b)] = min(a, b)
  @piece_count -= Int(a != b)
}

// `change` is how many more rails run upward than downward after this point than before it.
data RailEnd { point: u32, change: i32 }

inline fn Outline.add_triangle(edit self, triangle: Triangle) {
  spec member = strip_list.member_of(triangle, false)
  claim @follows(old self)
  claim every edge: Edge {
    @flow(edge) == (old self).flow(edge) + around(@welder.points, member, edge)
  }

  a = @number(triangle[0])
  b = @number(triangle[1])
  c = @number(triangle[2])
  @link(a, c)

  // The second half of a quad usually starts back along the first's last side.
  if @sides.last() == (b, a) {
    _ = @sides.pop()
  } else {
    @link(a, b)
    @sides.push((a, b))
  }

  @sides.push((b, c))
  @sides.push((c, a))
}

// Adds the two short sides of a long strip, and leaves its rails in `ends`.
inline fn Outline.add_row(edit self, rails: Rails, length: u32, edit ends: List<RailEnd>) {
  claim @follows(old self) and ends == old ends + ends_of(rails, length)
  claim every edge: Edge {
    @flow(edge)
      == (old self).flow(edge)
        + across(@welder.points, rails, length, edge)
        - across(@welder.points, rails, 0, edge)
  }

  corners = [rails.up, rails.up + length, rails.down + length, rails.down]
  for index in 0..4 {
    ends.push(RailEnd { point: corners[index], change: if index % 2 == 0 { 1 } else { -1 } })
  }

  a = @number(corners[0])
  b = @number(corners[1])
  c = @number(corners[2])
  d = @number(corners[3])
  for corner in [b, c, d] { @link(a, corner) }
  @sides.push((b, c))
  @sides.push((d, a))
}

// Adds `upward` sides from this point to the next, or if that's negative, sides that run back.
inline fn Outline.add_step(edit self, point: u32, upward: Int) {
  claim @follows(old self)
  claim every edge: Edge {
    @flow(edge) == (old self).flow(edge) + upward * onward(@welder.points, point, edge)
  }

  low = @number(point)
  high = @number(point + 1)
  @link(low, high)
  side = if upward > 0 { (low, high) } else { (high, low) }
  for count in 0..upward.abs() {
    invariant @follows(old self) and @names(low, point) and @names(high, point + 1)
    invariant every edge: Edge {
      @flow(edge)
        == (old self).flow(edge) + count * closure.step(@numbering(), side.0, side.1, edge)
    }

    @sides.push(side)
  }
}

// Adds the parts of the rails that don't cancel.
simd fn Outline.add_rails(edit self, take ends: List<RailEnd>) {
  proved require total_change(ends) == 0
  spec points = old @welder.points
  claim @follows(old self)
  claim every edge: Edge {
    @flow(edge) == (old self).flow(edge) + owed(points, old ends, edge)
  }

  ends.sort_by_int(end => end.point)
  prove every edge: Edge { owed(points, ends, edge) == owed(points, old ends, edge) }
  var upward = 0, reached: u32 = 0
  for done, end in ends {
    invariant @follows(old self) and upward == total_change(ends[..done])
    invariant done == 0 or reached == ends[done - 1].point
    invariant every edge: Edge {
      @flow(edge)
        == (old self).flow(edge)
          + owed(points, ends[..done], edge)
          + upward * rail_to(points, reached, edge)
    }

    if upward != 0 {
      for point in reached..end.point {
        invariant @follows(old self)
        invariant every edge: Edge {
          @flow(edge)
            == (old self).flow(edge)
              + owed(points, ends[..done], edge)
              + upward * rail_to(points, point, edge)
        }

        @add_step(u32(point), upward)
      }
    }

    (upward, reached) = (upward + end.change, end.point)
  }
}

// Renumbers the sides by the places of their ends, pairs them again, and returns those left.
fn Outline.join_loose_ends(edit self, lowest: u32) -> List<Side> {
  proved require @lowest == lowest
  claim every edge: Edge {
    flow(result, :listed(@welder.places()), edge) == (old self).flow(edge)
  }

  var firsts = List<u32>(), sides = List<Side>()
  loose = @sides.take()
  for done, (from, to) in loose {
    // Each new side runs between the same two places as the one that it replaces.
    invariant sides.size == done
      and every at, side in sides { @is_renumbered(side, loose[at], lowest) }

    start = @join(from, lowest, edit firsts)
    end = @join(to, lowest, edit firsts)
    sides.push((start, end))
  }

  left = pairing.unpaired(sides, firsts.size)
  proof renumbering_keeps_the_flow(self, sides, loose, lowest)
  proof closure.same_surplus_same_flow(left, sides, :listed(@welder.places()))
  left
}

// Returns the number of this end's place. `firsts` has the first end that was seen in each place.
inline fn Outline.join(edit self, end: u32, lowest: u32, edit firsts: List<u32>) -> u32 {
  proved require @lowest == lowest
  claim @follows(old self)
  claim stands_for(@welder.places(), result, @welder.points.place(lowest + end))

  number = @welder.number(lowest + end)
  if number == firsts.size { firsts.push(end) }
  @link(end, firsts[number])
  number
}

// `is_closed` is what the outline shows.
data Verdict { is_closed: Bool, piece_count: Int }

simd fn check_outline(surface: Surface) -> Verdict {
  claim if result.is_closed { closure.is_closed(surface) }

  spec points = surface.points.value
  var outline = Outline(surface), ends = List<RailEnd>()
  outline.sides.reserve_exact(4 * surface.strips.size + surface.strips.size / 16)
  for position, strip in surface.strips {
    invariant outline.accounts_for(points, ends, members_of(surface.strips[..position]))

    if strip.is_long() {
      rails = strip.rails()
      spec (before, earlier) = (outline, ends)
      outline.add_row(rails, u32(strip.quad_count()), edit ends)
      proof adding_a_row(
        before,
        outline,
        earlier,
        members_of(surface.strips[..position]),
        strip,
        rails,
      )
      continue
    }

    for index in 0..Int(strip.triangle_count) {
      invariant outline.accounts_for(
        points,
        ends,
        members_of(surface.strips[..position]) + strip.members_to(index),
      )

      outline.add_triangle(strip.triangle(index))
    }
  }

  outline.add_rails(ends)
  prove every edge: Edge {
    outline.flow(edge) == excess(points, members_of(surface.strips), edge)
  }

  left = pairing.unpaired(outline.sides, outline.parents.size)
  proof closure.same_surplus_same_flow(left, outline.sides, outline.numbering())
  is_closed = if outline.lowest is some(lowest) {
    outline.sides = left
    outline.join_loose_ends(lowest).is_empty()
  } else {
    left.is_empty()
  }

  Verdict { is_closed, piece_count: outline.piece_count }
}

pub fn inspect(surface: Surface) -> Seams {
  // The shortcut never changes the answer that a visit to every edge gives.
  claim if surface.welded() returns joined {
    if edges.find_faults(joined) returns faults { identical(result.faults, faults) }
  }

  claim result.faults.is_empty() == closure.is_closed(surface)
  claim result.faults.is_empty() or closure.are_counts_for(surface, result.faults)

  Verdict { is_closed, piece_count } = check_outline(surface)
  prove every joined: Mesh, found: List<FaultyEdges> {
    if surface.is_same_as(joined) and edges.are_faults_of(joined, found) {
      closure.is_closed(surface) == found.is_empty()
    }
  } by {
    closure.closed_just_if_none_are_found(surface, joined, found)
  }

  faults = if is_closed { [] } else { edges.find_faults(surface.welded()) }
  Seams { faults, is_one_piece: piece_count == 1 }
}
