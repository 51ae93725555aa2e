// Finds the edges that keep a mesh from being a closed surface.
import ./fans
import ./mesh { Mesh, Vec }

// On a closed surface, as many faces run one way along each edge as the other way.
pub type Fault =
  | open      // It has just one face, so it borders a hole.
  | branched  // It has three, five or more, as where a wall was left inside.
  | flipped   // Its faces could pair up, but they disagree about which side is out.

// Takes the number of faces that run each way along an edge.
fn fault_of(forward: Size, backward: Size) -> Fault? {
  claim (result is none) == (forward == backward)
  claim (result == :open) == (forward + backward == 1)

  if forward == backward { return none }
  if forward + backward == 1 { return :open }
  if (forward + backward) % 2 == 1 { :branched } else { :flipped }
}

// `example` is the two ends of one of the edges, to help the modeler find them.
pub data FaultyEdges { fault: Fault, count: Int, example: (Vec, Vec) }

// The sides of all the faces, grouped by their lower point. Those of point p are
// `sides[starts[p]..starts[p + 1]]`. A side is its higher point times 2, plus 1 if it runs
// downward.
type Sides { starts: List<u32>, sides: List<u32> }

// Leaves out a spike of no width, where an outline turns straight back. Like a seam, it would hide
// an open edge that it lay along.
inline fn each_side(surface: Mesh, visit: fn(u32, u32)) {
  var kept = List<(u32, u32)>()
  for face in 0..surface.face_count() {
    fan = surface.fan(face)
    if fan.size == 1 {
      fans.each_edge(fan, visit)
      continue
    }

    kept.clear()
    fans.each_edge(fan, (from, to) => {
      if kept.last() == (to, from) { _ = kept.pop() } else { kept.push((from, to)) }
    })

    // The outline may also start partway along a spike.
    var start = 0, end = kept.size
    while start < end and kept[start] == (kept[end - 1].1, kept[end - 1].0) {
      (start, end) = (start + 1, end - 1)
    }

    for (from, to) in kept[start..end] { visit(from, to) }
  }
}

// This is a counting sort, which needs less memory and fewer cache misses than a table of edges.
fn group_sides(listed: [(u32, u32)], point_count: Size) -> Sides {
  var starts = List.filled(point_count + 1, u32(0))
  for (from, to) in listed { starts[min(from, to)] += 1 }
  for point in 1..starts.size { starts[point] += starts[point - 1] }

  // Each group is filled from its end, which leaves its entry in `starts` at its start.
  var sides = List.filled(listed.size, u32(0))
  for (from, to) in listed {
    lower = min(from, to)
    starts[lower] -= 1
    sides[starts[lower]] = max(from, to) * 2 + u32(from > to)
  }

  Sides { starts, sides }
}

// Passes each faulty edge to `visit`, with its lower and its higher point, and how many
// more of its sides run upward than downward.
inline fn each_fault(listed: [(u32, u32)], point_count: Size, visit: fn(Fault, Int, Int, Int)) {
  Sides { starts, sides } = group_sides(listed, point_count)

  // For each higher point, how many sides run up to it from the current one, and how many down.
  var tallies = List.filled(2 * point_count, u32(0))
  for lower in 0..point_count {
    group = sides[starts[lower]..starts[lower + 1]]
    for side in group { tallies[side] += 1 }
    for side in group {
      // Clearing the tallies makes the edge's other sides pass, so that it's only counted once.
      higher = Int(side / 2)
      forward = replace(edit tallies[2 * higher], 0)
      backward = replace(edit tallies[2 * higher + 1], 0)
      if fault_of(forward, backward) is some(fault) {
        visit(fault, lower, higher, Int(forward) - backward)
      }
    }
  }
}

// Returns the sides that are left once each is paired with one that runs the other way.
pub fn unpaired(sides: [(u32, u32)], point_count: Size) -> List<(u32, u32)> {
  var left = List<(u32, u32)>()
  each_fault(sides, point_count, (_, lower, higher, upward) => {
    (from, to) = if upward > 0 { (lower, higher) } else { (higher, lower) }
    left.grow_by(upward.abs(), (u32(from), u32(to)))
  })

  left
}

// Returns an entry for each kind of fault that the mesh has, and so none if it's closed.
pub fn find_faults(surface: Mesh) -> List<FaultyEdges> {
  var sides = List<(u32, u32)>(), found = List<FaultyEdges>()
  sides.reserve(3 * surface.triangles.size)
  each_side(surface, (from, to) => sides.push((from, to)))
  each_fault(sides, surface.points.size, (fault, lower, higher, _) => {
    if edit found.first_where(edges => edges.fault == fault) is some(edges) {
      edges.count += 1
    } else {
      example = (surface.points[lower], surface.points[higher])
      found.push(FaultyEdges { fault, count: 1, example })
    }
  })

  found.sorted_by(edges => Int(edges.fault))
}
