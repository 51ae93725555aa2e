// Finds the edges that keep a mesh from being a closed surface.
import ./mesh { Mesh, Triangle, Vec }

// On a closed surface, as many triangles run one way along each edge as the other way.
pub type Fault =
  | open      // It has just one triangle, so it borders a hole.
  | branched  // It has three, five or more, as where a wall was left inside.
  | flipped   // Its triangles could pair up, but they disagree about which side is out.

// Takes the number of triangles that run each way along an edge.
fn fault_of(forward: Size, backward: Size) -> Fault? {
  claim (result is none) == (forward == backward)
  claim (result == :open) == (forward + backward == 1)

  if forward == backward { return none }
  if forward + backward == 1 { return :open }
  if (forward + backward) % 2 == 1 { :branched } else { :flipped }
}

// `example` is the two ends of one of the edges, to help the modeler find them.
pub data FaultyEdges { fault: Fault, count: Int, example: (Vec, Vec) }

// The sides of all the triangles, grouped by their lower point. Those of point p are
// `sides[starts[p]..starts[p + 1]]`. A side is its higher point times 2, plus 1 if it runs
// downward.
type Sides { starts: List<u32>, sides: List<u32> }

inline fn each_side(triangles: [Triangle], visit: fn(u32, u32)) {
  for [a, b, c] in triangles {
    visit(a, b)
    visit(b, c)
    visit(c, a)
  }
}

// This is a counting sort, which needs less memory and fewer cache misses than a table of edges.
fn group_sides(surface: Mesh) -> Sides {
  var starts = List.filled(surface.points.size + 1, u32(0))
  each_side(surface.triangles, (from, to) => starts[min(from, to)] += 1)
  for point in 1..starts.size { starts[point] += starts[point - 1] }

  // Each group is filled from its end, which leaves its entry in `starts` at its start.
  var sides = List.filled(3 * surface.triangles.size, u32(0))
  each_side(surface.triangles, (from, to) => {
    lower = min(from, to)
    starts[lower] -= 1
    sides[starts[lower]] = max(from, to) * 2 + u32(from > to)
  })

  Sides { starts, sides }
}

// Returns an entry for each kind of fault that the mesh has, and so none if it's closed.
pub fn find_faults(surface: Mesh) -> List<FaultyEdges> {
  Sides { starts, sides } = group_sides(surface)
  var found = List<FaultyEdges>()

  // For each higher point, how many sides run up to it from the current one, and how many down.
  var tallies = List.filled(2 * surface.points.size, u32(0))
  for lower in 0..surface.points.size {
    group = sides[starts[lower]..starts[lower + 1]]
    for side in group { tallies[side] += 1 }
    for side in group {
      // Clearing the tallies makes the edge's other sides pass, so that it's only counted once.
      higher = Int(side / 2)
      forward = replace(edit tallies[2 * higher], 0)
      backward = replace(edit tallies[2 * higher + 1], 0)
      fault = fault_of(forward, backward) else continue
      if edit found.first_where(edges => edges.fault == fault) is some(edges) {
        edges.count += 1
      } else {
        example = (surface.points[lower], surface.points[higher])
        found.push(FaultyEdges { fault, count: 1, example })
      }
    }
  }

  found.sorted_by(edges => Int(edges.fault))
}
