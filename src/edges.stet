// Finds the edges that keep a mesh from being a closed surface.
import ./fans
import ./mesh { Mesh, Vec }
import ./pairing { Mismatch }

// On a closed surface, as many faces run one way along each edge as the other way.
pub type Fault =
  | open      // It has just one face, so it borders a hole.
  | branched  // It has three, five or more, as where a wall was left inside.
  | flipped   // Its faces could pair up, but they disagree about which side is out.

// Takes the number of faces that run each way along an edge.
fn fault_of(forward: Size, backward: Size) -> Fault? {
  claim (result is none) == (forward == backward)
  claim (result == :open) == (forward + backward == 1)

  if forward == backward { return none }
  if forward + backward == 1 { return :open }
  if (forward + backward) % 2 == 1 { :branched } else { :flipped }
}

// `example` is the two ends of one of the edges, to help the modeler find them.
pub data FaultyEdges { fault: Fault, count: Int, example: (Vec, Vec) }

// Leaves out a spike of no width, where an outline turns straight back. Like a seam, it would hide
// an open edge that it lay along.
inline fn each_side(surface: Mesh, visit: fn(u32, u32)) {
  var kept = List<(u32, u32)>()
  for face in 0..surface.face_count() {
    fan = surface.fan(face)
    if fan.size == 1 {
      fans.each_edge(fan, visit)
      continue
    }

    kept.clear()
    fans.each_edge(fan, (from, to) => {
      if kept.last() == (to, from) { _ = kept.pop() } else { kept.push((from, to)) }
    })

    // The outline may also start partway along a spike.
    var start = 0, end = kept.size
    while start < end and kept[start] == (kept[end - 1].1, kept[end - 1].0) {
      (start, end) = (start + 1, end - 1)
    }

    for (from, to) in kept[start..end] { visit(from, to) }
  }
}

// Returns an entry for each kind of fault that the mesh has, and so none if it's closed.
pub fn find_faults(surface: Mesh) -> List<FaultyEdges> {
  var sides = List<(u32, u32)>(), found = List<FaultyEdges>()
  sides.reserve(3 * surface.triangles.size)
  each_side(surface, (from, to) => sides.push((from, to)))
  for mismatch in pairing.find_mismatches(sides, surface.points.size) {
    Mismatch { lower, higher, upward, downward } = mismatch
    fault = fault_of(upward, downward) else continue
    if edit found.first_where(edges => edges.fault == fault) is some(edges) {
      edges.count += 1
    } else {
      example = (surface.points[lower], surface.points[higher])
      found.push(FaultyEdges { fault, count: 1, example })
    }
  }

  found.sorted_by(edges => Int(edges.fault))
}
