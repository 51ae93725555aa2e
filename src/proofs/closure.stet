part of closure

// Says which place each number stands for.
pub spec type Numbering = counted(points: PointStore, lowest: Int) | listed(places: [Vec])

pub spec fn Numbering.place(self, number: Int) -> Vec {
  match self {
    :counted(points, lowest) => points.place(lowest + number)
    :listed(places) => places.get(number) else vec3(0.0, 0.0, 0.0)
  }
}

pub spec fn step(numbering: Numbering, from: Int, to: Int, edge: Edge) -> Int {
  along(numbering.place(from), numbering.place(to), edge)
}

// How many more of these sides run along the edge than back.
pub spec fn flow(sides: [Side], numbering: Numbering, edge: Edge) -> Int {
  sides.sum(side => step(numbering, side.0, side.1, edge))
}

pub proof fn the_way_back_cancels(from: Vec, to: Vec, edge: Edge) {
  about along(from, to, edge)
  claim along(from, to, edge) + along(to, from, edge) == 0
}

spec fn is_balanced(sides: [Side]) -> Bool {
  every from: Int, to: Int { surplus(sides, from, to) == 0 }
}

proof fn removing_a_side(sides: [Side], at: Int, from: Int, to: Int) {
  require 0 <= at < sides.size
  claim runs(sides.without(at), from, to)
    == runs(sides, from, to) - Int(sides[at].0 == from and sides[at].1 == to)
}

proof fn balanced_sides_cancel(sides: [Side], numbering: Numbering, edge: Edge) {
  require is_balanced(sides)
  claim flow(sides, numbering, edge) == 0
  decreases sides.size

  if sides.last() is some((from, to)) {
    rest = sides[..sides.size - 1]
    if from == to {
      balanced_sides_cancel(rest, numbering, edge)
    } else {
      prove surplus(sides, from, to) == 0 and runs(rest, to, from) > 0
      if rest.find_where(side => side.0 == to and side.1 == from) is some(back) {
        prove every one: Int, other: Int { surplus(rest.without(back), one, other) == 0 } by {
          removing_a_side(rest, back, one, other)
        }

        sum_without(rest, back, side => step(numbering, side.0, side.1, edge))
        balanced_sides_cancel(rest.without(back), numbering, edge)
      }
    }
  }
}

spec fn turned(sides: [Side]) -> [Side] { sides.map(side => (side.1, side.0)) }

// Canceling by number is sound whatever places the numbers stand for.
pub proof fn same_surplus_same_flow(one: [Side], other: [Side], numbering: Numbering) {
  require every from: Int, to: Int { surplus(one, from, to) == surplus(other, from, to) }
  claim every edge: Edge { flow(one, numbering, edge) == flow(other, numbering, edge) } by {
    balanced_sides_cancel(one + turned(other), numbering, edge)
  }
}

proof fn flow_is_surplus(sides: [Side], places: [Vec], from: Int, to: Int) {
  require point_set.are_distinct(places), pairing.are_among(sides, places.size)
  require 0 <= from < places.size, 0 <= to < places.size

  spec edge = Edge { from: places[from], to: places[to] }
  claim flow(sides, :listed(places), edge) == surplus(sides, from, to)
}

spec fn turn(numbering: Numbering, triangle: Triangle, edge: Edge) -> Int {
  [a, b, c] = triangle
  step(numbering, a, b, edge) + step(numbering, b, c, edge) + step(numbering, c, a, edge)
}

spec fn turns(triangles: [Triangle], numbering: Numbering, edge: Edge) -> Int {
  triangles.sum(triangle => turn(numbering, triangle, edge))
}

proof fn diagonals_cancel(fan: [Triangle], count: Int, numbering: Numbering, edge: Edge) {
  require 0 <= count <= fan.size

  spec is_at_diagonal = 0 < count < fan.size and fans.share_diagonal(fan[count - 1], fan[count])
  claim flow(fans.outline_to(fan, count), numbering, edge)
    == turns(fan[..count], numbering, edge)
      + if is_at_diagonal { step(numbering, fan[count][0], fan[count][1], edge) } else { 0 }

  decreases count

  if count > 0 { diagonals_cancel(fan, count - 1, numbering, edge) }
}

proof fn spikes_cancel(outline: [Side], numbering: Numbering, edge: Edge) {
  claim flow(edges.without_spikes(outline), numbering, edge) == flow(outline, numbering, edge)
  decreases outline.size

  if outline.size > 0 { spikes_cancel(outline[..outline.size - 1], numbering, edge) }
}

proof fn ends_cancel(outline: [Side], numbering: Numbering, edge: Edge) {
  claim flow(edges.trimmed(outline), numbering, edge) == flow(outline, numbering, edge)
  decreases outline.size

  if outline.size >= 2 {
    middle = outline[1..outline.size - 1]
    ends_cancel(middle, numbering, edge)
  }
}

proof fn faces_flow_as_triangles_do(joined: Mesh, count: Int, edge: Edge) {
  require 0 <= count <= joined.face_ends.size

  spec numbering = Numbering.listed(joined.points)
  claim flow(edges.sides_to(joined, count), numbering, edge)
    == turns(joined.triangles[..joined.face_start(count)], numbering, edge)

  decreases count

  if count > 0 {
    faces_flow_as_triangles_do(joined, count - 1, edge)
    fan = joined.fan_of(count - 1)
    outline = fans.outline_to(fan, fan.size)
    diagonals_cancel(fan, fan.size, numbering, edge)
    spikes_cancel(outline, numbering, edge)
    ends_cancel(edges.without_spikes(outline), numbering, edge)
    prove joined.triangles[..joined.face_start(count)]
      == joined.triangles[..joined.face_start(count - 1)] + fan
  }
}

proof fn triangles_flow_as_members_do(surface: Surface, joined: Mesh, count: Int, edge: Edge) {
  require surface.is_same_as(joined), 0 <= count <= joined.triangles.size
  claim turns(joined.triangles[..count], :listed(joined.points), edge)
    == excess(surface.points, members_of(surface.strips)[..count], edge)
  decreases count

  if count > 0 {
    triangles_flow_as_members_do(surface, joined, count - 1, edge)
  }
}

proof fn no_faults_just_if_balanced(joined: Mesh) {
  spec (sides, size) = (edges.sides_of(joined), joined.points.size)
  claim pairing.are_among(sides, size)
  claim is_balanced(sides) == every fault: Fault { edges.edge_count(joined, fault) == 0 }

  edges.sides_join_two_points(joined, joined.face_ends.size)
  prove every fault: Fault {
    (edges.edge_count(joined, fault) == 0) == every one in 0..size {
      every other in one + 1..size { not edges.has_fault(sides, one, other, fault) }
    }
  } by {
    no_count_means_no_fault(joined, fault)
  }

  if every fault: Fault { edges.edge_count(joined, fault) == 0 } {
    prove every from: Int, to: Int { surplus(sides, from, to) == 0 }
  }
}

proof fn no_count_means_no_fault(joined: Mesh, fault: Fault) {
  spec (sides, size) = (edges.sides_of(joined), joined.points.size)
  claim (edges.edge_count(joined, fault) == 0) == every one in 0..size {
    every other in one + 1..size { not edges.has_fault(sides, one, other, fault) }
  }
}

pub proof fn closed_just_if_none_are_found(surface: Surface, joined: Mesh, found: [FaultyEdges]) {
  require surface.is_same_as(joined), edges.are_faults_of(joined, found)
  claim is_closed(surface) == found.is_empty()

  closed_just_if_no_edge_is_faulty(surface, joined)
  if found.first() is some(first) { prove edges.edge_count(joined, first.fault) > 0 }
}
