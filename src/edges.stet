// Finds the edges that keep a mesh from being a closed surface.
part proofs/edges

import ./fans
import ./mesh { Mesh, Triangle, Vec }
import ./pairing { Mismatch, Side, runs, surplus }

// On a closed surface, as many faces run one way along each edge as the other way.
pub type Fault =
  | open      // It has just one face, so it borders a hole.
  | branched  // It has three, five or more, as where a wall was left inside.
  | flipped   // Its faces could pair up, but they disagree about which side is out.

// Takes the number of faces that run each way along an edge.
fn fault_of(forward: Size, backward: Size) -> Fault? {
  claim (result is none) == (forward == backward)
  claim (result == :open) == (forward + backward == 1)

  if forward == backward { return none }
  if forward + backward == 1 { return :open }
  if (forward + backward) % 2 == 1 { :branched } else { :flipped }
}

// `example` is the two ends of one of the edges, to help the modeler find them.
pub data FaultyEdges { fault: Fault, count: Int, example: (Vec, Vec) }

// An outline without its spikes of no width, where it turns straight back. Like a diagonal, one
// would hide an open edge that it lay along.
pub spec fn without_spikes(outline: [Side]) -> [Side] {
  (from, to) = outline.last() else return []
  kept = without_spikes(outline[..outline.size - 1])
  if kept.last() == (to, from) { kept[..kept.size - 1] } else { kept + [(from, to)] }
}

// The outline may also start partway along a spike.
pub spec fn trimmed(outline: [Side]) -> [Side] {
  decreases outline.size

  if outline.size < 2 { return outline }
  (from, to) = outline[outline.size - 1]
  if outline[0] == (to, from) { trimmed(outline[1..outline.size - 1]) } else { outline }
}

// The sides of a face as it was modeled.
pub spec fn face_sides(fan: [Triangle]) -> [Side] {
  trimmed(without_spikes(fans.outline_to(fan, fan.size)))
}

// The sides of a mesh's first `count` faces.
pub spec fn sides_to(surface: Mesh, count: Int) -> [Side] {
  decreases count

  if count <= 0 {
    []
  } else {
    sides_to(surface, count - 1) + face_sides(surface.fan_of(count - 1))
  }
}

pub spec fn sides_of(surface: Mesh) -> [Side] { sides_to(surface, surface.face_ends.size) }

// True if the edge between these two points has this fault.
pub spec fn has_fault(sides: [Side], one: Int, other: Int, fault: Fault) -> Bool {
  faces = runs(sides, one, other) + runs(sides, other, one)
  match fault {
    :open => faces == 1
    :branched => faces > 1 and faces % 2 == 1
    :flipped => faces % 2 == 0 and runs(sides, one, other) != runs(sides, other, one)
  }
}

// The exact number of edges with this fault, by a look at every pair of points.
pub spec fn edge_count(surface: Mesh, fault: Fault) -> Int {
  opaque

  points = range_list(0, surface.points.size)
  points.sum(one => {
    points.count(other => one < other and has_fault(sides_of(surface), one, other, fault))
  })
}

// True if there's one entry for each kind of fault that the mesh has, with its exact count.
pub spec fn are_faults_of(surface: Mesh, found: [FaultyEdges]) -> Bool {
  (every edges in found { edges.count == edge_count(surface, edges.fault) > 0 })
    and every fault: Fault {
      found.count(edges => edges.fault == fault) == Int(edge_count(surface, fault) > 0)
    }
}

// Adds a face's sides, in order. `outline` and `kept` are scratch space.
pub inline fn add_face(
  fan: [Triangle],
  edit sides: List<Side>,
  edit outline: List<Side>,
  edit kept: List<Side>,
) {
  proved require every triangle in fan { has_three_corners(triangle) }
  claim sides == old sides + face_sides(fan)

  if fan.size == 1 { return fans.add_outline(fan, edit sides) }

  outline.clear()
  fans.add_outline(fan, edit outline)
  kept.clear()
  for done, (from, to) in outline {
    invariant kept == without_spikes(outline[..done])

    if kept.last() == (to, from) { _ = kept.pop() } else { kept.push((from, to)) }
  }

  var start = 0, end = kept.size
  while start + 1 < end and kept[start] == (kept[end - 1].1, kept[end - 1].0) {
    invariant 0 <= start <= end <= kept.size and trimmed(kept[start..end]) == trimmed(kept)

    (start, end) = (start + 1, end - 1)
  }

  sides.extend(kept[start..end])
}

fn list_sides(surface: Mesh) -> List<Side> {
  claim result == sides_of(surface)

  var sides = List<Side>(), outline = List<Side>(), kept = List<Side>()
  sides.reserve(3 * surface.triangles.size)
  for face in 0..surface.face_count() {
    add_face(surface.fan(face), edit sides, edit outline, edit kept)
  }

  sides
}

// Returns an entry for each kind of fault that the mesh has, and so none if it's closed.
pub fn find_faults(surface: Mesh) -> List<FaultyEdges> {
  claim are_faults_of(surface, result)
  claim every edges in result { is_example(surface, edges.example, edges.fault) }

  mismatches = pairing.find_mismatches(list_sides(surface), surface.points.size, [], (_, _) => {})
  proof sides_join_two_points(surface, surface.face_ends.size)
  var found = List<FaultyEdges>()
  for done, fault in [Fault.open, :branched, :flipped] {
    invariant every edges in found { edges.count == edge_count(surface, edges.fault) > 0 }
    invariant every kind: Fault {
      found.count(edges => edges.fault == kind)
        == Int(Int(kind) < done and edge_count(surface, kind) > 0)
    }

    proof mismatches_are_faults(surface, mismatches, fault)
    first = mismatches.first_where(one => has_kind(one, fault)) else continue
    count = mismatches.count(one => has_kind(one, fault))
    example = (surface.points[first.lower], surface.points[first.higher])
    found.push(FaultyEdges { fault, count, example })
  }

  found
}

inline fn has_kind(mismatch: Mismatch, fault: Fault) -> Bool {
  fault_of(mismatch.upward, mismatch.downward) == fault
}

spec fn is_example(surface: Mesh, ends: (Vec, Vec), fault: Fault) -> Bool {
  any one in 0..surface.points.size {
    any other in 0..surface.points.size {
      identical(ends, (surface.points[one], surface.points[other]))
        and has_fault(sides_of(surface), one, other, fault)
    }
  }
}

pub spec fn has_three_corners(triangle: Triangle) -> Bool {
  triangle[0] != triangle[1] and triangle[1] != triangle[2] and triangle[2] != triangle[0]
}

pub proof fn a_triangle_has_its_three_sides(triangle: Triangle) {
  require has_three_corners(triangle)

  spec (a, b, c) = (triangle[0], triangle[1], triangle[2])
  claim face_sides([triangle]) == [(a, b), (b, c), (c, a)]
  claim fans.outline_to([triangle], 1) == [(a, b), (b, c), (c, a)]
}

// The diagonals of a fan aren't edges, and no side that was drawn is lost, whatever the face's
// shape.
pub proof fn a_polygon_has_the_sides_that_were_drawn(corners: [u32], fan: [Triangle]) {
  require is_fan_of(corners, fan)
  claim face_sides(fan)
    == path_to(corners, corners.size - 1) + [(corners[corners.size - 1], corners[0])]

  last = corners.size - 1
  the_outline_is_the_path(corners, fan, fan.size - 1)
  a_path_has_no_spikes(corners, last)
}

spec fn are_different(corners: [u32]) -> Bool {
  every later in 0..corners.size {
    every earlier in 0..later { corners[earlier] != corners[later] }
  }
}

spec fn is_fan_of(corners: [u32], fan: [Triangle]) -> Bool {
  fan.size == corners.size - 2 > 0 and are_different(corners) and every index, triangle in fan {
    triangle == [corners[0], corners[index + 1], corners[index + 2]]
  }
}

// The sides from each corner to the next, as far as this one.
spec fn path_to(corners: [u32], last: Int) -> [Side] {
  require 0 <= last < corners.size
  claim result.size == last
  claim every index, side in result { side == (corners[index], corners[index + 1]) }

  if last == 0 {
    []
  } else {
    path_to(corners, last - 1) + [(corners[last - 1], corners[last])]
  }
}
