// Finds out whether a surface is closed, and what its pieces are, without visiting each of its
// edges.
//
// Inside a long strip every edge has a face on each side, so only its outline matters. The two long
// sides of that mostly cancel against its neighbors', a whole rail at a time.
part proofs/closure_check

import ./closure { Edge, Numbering, along, around, excess, flow }
import ./edges { FaultyEdges }
import ./joints { Patches }
import ./mesh { Mesh, Triangle, Vec }
import ./pairing { Side }
import ./point_store { PointStore }
import ./strip_list { Member, Rails, Strip, members_of }
import ./surfaces { Surface, Welder, is_extended, stands_for }

// `labels` has each triangle's piece, or is empty if there's just one. Each is closed if the
// surface is, but a true piece may be cut into several, where more than two faces share an edge.
pub data Inspection { faults: List<FaultyEdges>, labels: List<u32> }

// The sides that are left after canceling, and the patch that owns each.
//
// If those are few of the points, `welder` numbers them by their place. If they're most, hashing
// them all would be slow, so they keep their own numbers less `lowest`, until `join_loose_ends`.
// Those are below `range`.
type Outline {
  welder: Welder,
  lowest: u32? = none,
  range: Size = 0,
  sides: List<Side> = [],
  owners: List<u32> = [],
  patches: Patches = Patches(),
}
  claim @lowest is not none or pairing.are_among(@sides, @welder.places().size)

fn Outline.new(surface: Surface) -> Outline {
  claim identical(result.welder.points, surface.points.value) and result.sides.is_empty()

  strips = surface.strips
  (lowest, range) = surface.point_range()
  if not (0 < range <= 4 * strips.size) {
    return Outline { welder: Welder(surface.points, 2 * strips.size) }
  }

  Outline { welder: Welder(surface.points, strips.size / 64), lowest, range }
}

inline fn Outline.number(edit self, point: u32) -> u32 {
  claim @follows(old self) and @names(result, point) and @sides == old @sides
  claim every edge: Edge { @flow(edge) == (old self).flow(edge) }

  if @lowest is some(lowest) { point - lowest } else { @welder.number(point) }
}

// `change` is how many more rails run upward than downward after this point than before it.
data RailEnd { point: u32, change: i32 }

inline fn Outline.add_triangle(edit self, triangle: Triangle, joins: Bool) {
  spec member = strip_list.member_of(triangle, false)
  claim @follows(old self)
  claim every edge: Edge {
    @flow(edge) == (old self).flow(edge) + around(@welder.points, member, edge)
  }

  a = @number(triangle[0])
  b = @number(triangle[1])
  c = @number(triangle[2])
  patch = @patches.add(1, joins)

  // The second half of a quad usually starts back along the first's last side.
  if @sides.last() == (b, a) {
    _ = @sides.pop()
    @patches.link(@owners.pop() else panic("each side has an owner"), patch)
  } else {
    @sides.push((a, b))
    @owners.push(patch)
  }

  @sides.push((b, c))
  @sides.push((c, a))
  @owners.push(patch)
  @owners.push(patch)
}

// Where a face has two corners in one place, the two sides of a diagonal can have different
// numbers. This gives the triangle the number that the one before it ended on, so that they cancel
// at once.
inline fn stitched(points: PointStore, triangle: Triangle, previous: u32) -> Triangle {
  claim result[0] == triangle[0] and result[2] == triangle[2]
  claim identical(points.place(result[1]), points.place(triangle[1]))

  [hub, from, to] = triangle
  if from == previous { return triangle }
  (one, other) = (points.at(from), points.at(previous))
  is_same = one.x.bits() == other.x.bits()
    and one.y.bits() == other.y.bits()
    and one.z.bits() == other.z.bits()
  if is_same { [hub, previous, to] } else { triangle }
}

// Adds the two short sides of a long strip, and leaves its rails in `ends`.
inline fn Outline.add_row(edit self, rails: Rails, length: u32, edit ends: List<RailEnd>) {
  claim @follows(old self) and ends == old ends + ends_of(rails, length)
  claim every edge: Edge {
    @flow(edge)
      == (old self).flow(edge)
        + across(@welder.points, rails, length, edge)
        - across(@welder.points, rails, 0, edge)
  }

  corners = [rails.up, rails.up + length, rails.down + length, rails.down]
  for index in 0..4 {
    ends.push(RailEnd { point: corners[index], change: if index % 2 == 0 { 1 } else { -1 } })
  }

  a = @number(corners[0])
  b = @number(corners[1])
  c = @number(corners[2])
  d = @number(corners[3])
  @sides.push((b, c))
  @sides.push((d, a))
  patch = @patches.add(2 * length, false)
  @owners.grow_by(2, patch)
  for rail in [rails.up, rails.down] { @patches.add_rail(rail, length, patch) }
}

// Adds `upward` sides from this point to the next, or if that's negative, sides that run back.
inline fn Outline.add_step(edit self, point: u32, upward: Int) {
  claim @follows(old self)
  claim every edge: Edge {
    @flow(edge) == (old self).flow(edge) + upward * onward(@welder.points, point, edge)
  }

  low = @number(point)
  high = @number(point + 1)
  side = if upward > 0 { (low, high) } else { (high, low) }
  for count in 0..upward.abs() {
    invariant @follows(old self) and @names(low, point) and @names(high, point + 1)
    invariant every edge: Edge {
      @flow(edge)
        == (old self).flow(edge) + count * closure.step(@numbering(), side.0, side.1, edge)
    }

    @sides.push(side)
  }

  @owners.grow_to(@sides.size, @patches.row_at(point))
}

// Adds the parts of the rails that don't cancel.
simd fn Outline.add_rails(edit self, take ends: List<RailEnd>) {
  proved require total_change(ends) == 0
  spec points = old @welder.points
  claim @follows(old self)
  claim every edge: Edge {
    @flow(edge) == (old self).flow(edge) + owed(points, old ends, edge)
  }

  @patches.join_rails()
  ends.sort_by_int(end => end.point)
  prove every edge: Edge { owed(points, ends, edge) == owed(points, old ends, edge) }
  var upward = 0, reached: u32 = 0
  for done, end in ends {
    invariant @follows(old self) and upward == total_change(ends[..done])
    invariant done == 0 or reached == ends[done - 1].point
    invariant every edge: Edge {
      @flow(edge)
        == (old self).flow(edge)
          + owed(points, ends[..done], edge)
          + upward * rail_to(points, reached, edge)
    }

    if upward != 0 {
      for point in reached..end.point {
        invariant @follows(old self)
        invariant every edge: Edge {
          @flow(edge)
            == (old self).flow(edge)
              + owed(points, ends[..done], edge)
              + upward * rail_to(points, point, edge)
        }

        @add_step(u32(point), upward)
      }
    }

    (upward, reached) = (upward + end.change, end.point)
  }
}

// Renumbers the sides by the places of their ends, pairs them again, and returns those left.
fn Outline.join_loose_ends(edit self, lowest: u32) -> List<Side> {
  proved require @lowest == lowest
  claim every edge: Edge {
    flow(result, :listed(@welder.places()), edge) == (old self).flow(edge)
  }

  var sides = List<Side>()
  loose = @sides.take()
  for done, (from, to) in loose {
    // Each new side runs between the same two places as the one that it replaces.
    invariant sides.size == done
      and every at, side in sides { @is_renumbered(side, loose[at], lowest) }

    start = @welder.number(lowest + from)
    end = @welder.number(lowest + to)
    sides.push((start, end))
  }

  left = pairing.unpaired(
    sides,
    @welder.builder.known.points.size,
    edit @owners,
    (one, other) => @patches.link(one, other),
  )
  proof renumbering_keeps_the_flow(self, sides, loose, lowest)
  proof closure.same_surplus_same_flow(left, sides, :listed(@welder.places()))
  left
}

// `is_closed` is what the outline shows.
data Verdict { is_closed: Bool, labels: List<u32> }

simd fn check_outline(surface: Surface) -> Verdict {
  claim if result.is_closed { closure.is_closed(surface) }

  spec points = surface.points.value
  var outline = Outline(surface), ends = List<RailEnd>(), previous: u32 = 0
  outline.sides.reserve_exact(4 * surface.strips.size + surface.strips.size / 16)
  outline.owners.reserve_exact(4 * surface.strips.size + surface.strips.size / 16)
  for position, strip in surface.strips {
    invariant outline.accounts_for(points, ends, members_of(surface.strips[..position]))

    if surface.is_whole_row(position) {
      rails = strip.rails()
      spec (before, earlier) = (outline, ends)
      outline.add_row(rails, u32(strip.quad_count()), edit ends)
      proof adding_a_row(
        before,
        outline,
        earlier,
        members_of(surface.strips[..position]),
        strip,
        rails,
      )
      continue
    }

    for index in 0..Int(strip.triangle_count) {
      invariant outline.accounts_for(
        points,
        ends,
        members_of(surface.strips[..position]) + strip.members_to(index),
      )

      var triangle = strip.triangle(index)
      joins = strip.joins[index % 2]
      if joins { triangle = stitched(surface.points, triangle, previous) }
      outline.add_triangle(triangle, joins)
      previous = triangle[2]
    }
  }

  outline.add_rails(ends)
  prove every edge: Edge {
    outline.flow(edge) == excess(points, members_of(surface.strips), edge)
  }

  point_count = max(outline.range, outline.welder.builder.known.points.size)
  left = pairing.unpaired(
    outline.sides,
    point_count,
    edit outline.owners,
    (one, other) => outline.patches.link(one, other),
  )
  proof closure.same_surplus_same_flow(left, outline.sides, outline.numbering())
  is_closed = if outline.lowest is some(lowest) {
    outline.sides = left
    outline.join_loose_ends(lowest).is_empty()
  } else {
    left.is_empty()
  }

  Verdict { is_closed, labels: (take outline.patches).into_labels() }
}

pub fn inspect(surface: Surface) -> Inspection {
  // The shortcut never changes the answer that a visit to every edge gives.
  claim if surface.welded() returns joined {
    if edges.find_faults(joined) returns faults { identical(result.faults, faults) }
  }

  claim result.faults.is_empty() == closure.is_closed(surface)
  claim result.faults.is_empty() or closure.are_counts_for(surface, result.faults)

  Verdict { is_closed, labels } = check_outline(surface)
  prove every joined: Mesh, found: List<FaultyEdges> {
    if surface.is_same_as(joined) and edges.are_faults_of(joined, found) {
      closure.is_closed(surface) == found.is_empty()
    }
  } by {
    closure.closed_just_if_none_are_found(surface, joined, found)
  }

  faults = if is_closed { [] } else { edges.find_faults(surface.welded()) }
  Inspection { faults, labels }
}
