// For any edge, the outline's sides and the rails that it still owes flow along it just as the
// triangles so far do. So if nothing is left in the end, the surface is closed.
part of closure_check

spec fn Outline.numbering(self) -> Numbering {
  if @lowest is some(lowest) { :counted(@welder.points, lowest) } else { :listed(@welder.places()) }
}

spec fn Outline.flow(self, edge: Edge) -> Int { flow(@sides, @numbering(), edge) }

spec fn Outline.names(self, number: Int, point: Int) -> Bool {
  if @lowest is some(lowest) { return lowest + number == point }
  stands_for(@welder.places(), number, @welder.points.place(point))
}

// True if each number that `before` gave out still stands for the same place.
spec fn Outline.follows(self, before: Outline) -> Bool {
  identical(@welder.points, before.welder.points)
    and @lowest == before.lowest
    and is_extended(@welder.places(), before.welder.places())
}

spec fn Outline.is_renumbered(self, side: Side, loose: Side, lowest: Int) -> Bool {
  stands_for(@welder.places(), side.0, @welder.points.place(lowest + loose.0))
    and stands_for(@welder.places(), side.1, @welder.points.place(lowest + loose.1))
}

proof fn renumbering_keeps_the_flow(outline: Outline, sides: [Side], loose: [Side], lowest: Int) {
  require sides.size == loose.size
  require every at, side in sides { outline.is_renumbered(side, loose[at], lowest) }
  claim every edge: Edge {
    flow(sides, :listed(outline.welder.places()), edge)
      == flow(loose, :counted(outline.welder.points, lowest), edge)
  }

  decreases sides.size

  if sides.size > 0 {
    renumbering_keeps_the_flow(outline, sides[..sides.size - 1], loose[..sides.size - 1], lowest)
  }
}

// The flow of the side from a point to the next.
spec fn onward(points: PointStore, point: Int, edge: Edge) -> Int {
  along(points.place(point), points.place(point + 1), edge)
}

// The flow of a rail from point 0 up to this one. Any other rail's is a difference of two of these.
spec fn rail_to(points: PointStore, end: Int, edge: Edge) -> Int {
  decreases end

  if end <= 0 {
    0
  } else {
    rail_to(points, end - 1, edge) + onward(points, end - 1, edge)
  }
}

// The flow of the side from one rail to the other, this far along them.
spec fn across(points: PointStore, rails: Rails, offset: Int, edge: Edge) -> Int {
  along(points.place(rails.up + offset), points.place(rails.down + offset), edge)
}

spec fn ends_of(rails: Rails, length: Int) -> [RailEnd] {
  [
    RailEnd { point: rails.up, change: 1 },
    RailEnd { point: u32.wrap(rails.up + length), change: -1 },
    RailEnd { point: u32.wrap(rails.down + length), change: 1 },
    RailEnd { point: rails.down, change: -1 },
  ]
}

spec fn total_change(ends: [RailEnd]) -> Int { ends.sum(end => Int(end.change)) }

// The flow of the rails that have these ends.
spec fn owed(points: PointStore, ends: [RailEnd], edge: Edge) -> Int {
  ends.sum(end => -Int(end.change) * rail_to(points, end.point, edge))
}

spec fn Outline.accounts_for(self, points: PointStore, ends: [RailEnd], members: [Member]) -> Bool {
  identical(@welder.points, points) and total_change(ends) == 0 and every edge: Edge {
    @flow(edge) + owed(points, ends, edge) == excess(points, members, edge)
  }
}

proof fn a_quad_flows_as_its_outline(
  points: PointStore,
  strip: Strip,
  rails: Rails,
  quad: Int,
  edge: Edge,
) {
  require quad >= 0, strip_list.lies_between(strip.pair, rails)
  claim around(points, strip.member(2 * quad), edge)
      + around(points, strip.member(2 * quad + 1), edge)
    == onward(points, rails.up + quad, edge)
      - onward(points, rails.down + quad, edge)
      + across(points, rails, quad + 1, edge)
      - across(points, rails, quad, edge)
}

proof fn a_row_flows_as_its_outline(
  points: PointStore,
  strip: Strip,
  rails: Rails,
  length: Int,
  edge: Edge,
) {
  require length >= 0, strip_list.lies_between(strip.pair, rails)
  claim excess(points, strip.members_to(2 * length), edge)
    == rail_to(points, rails.up + length, edge)
      - rail_to(points, rails.up, edge)
      - rail_to(points, rails.down + length, edge)
      + rail_to(points, rails.down, edge)
      + across(points, rails, length, edge)
      - across(points, rails, 0, edge)
  decreases length

  if length > 0 {
    a_row_flows_as_its_outline(points, strip, rails, length - 1, edge)
    a_quad_flows_as_its_outline(points, strip, rails, length - 1, edge)
    prove strip.members_to(2 * length)
      == strip.members_to(2 * length - 2)
        + [strip.member(2 * length - 2), strip.member(2 * length - 1)]
  }
}

proof fn adding_a_row(
  before: Outline,
  after: Outline,
  ends: [RailEnd],
  done: [Member],
  strip: Strip,
  rails: Rails,
) {
  spec (points, length) = (before.welder.points, strip.triangle_count / 2)

  require strip.is_long(), strip_list.lies_between(strip.pair, rails)
  require max(rails.up, rails.down) + length <= u32.max_value()
  require before.accounts_for(points, ends, done), after.follows(before)
  require every edge: Edge {
    after.flow(edge)
      == before.flow(edge) + across(points, rails, length, edge) - across(points, rails, 0, edge)
  }

  claim after.accounts_for(points, ends + ends_of(rails, length), done + strip.members())

  prove every edge: Edge {
    after.flow(edge) + owed(points, ends + ends_of(rails, length), edge)
      == excess(points, done + strip.members(), edge)
  } by {
    a_row_flows_as_its_outline(points, strip, rails, length, edge)
  }
}
