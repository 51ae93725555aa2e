// What it means for a surface to be closed. These definitions are only for claims, and use nothing
// but where its triangles' corners are: no rails, no hashing and no pairing.
part proofs/closure

import vectors { vec3 }
import ./edges { Fault, FaultyEdges }
import ./fans
import ./mesh { Mesh, Triangle, Vec }
import ./pairing { Side, runs, surplus }
import ./point_set
import ./point_store { PointStore }
import ./strip_list { Member, members_of }
import ./surfaces { Surface }

pub spec data Edge { from: Vec, to: Vec }

// 1 if a side runs along the edge, -1 if it runs back along it, and otherwise 0.
pub spec fn along(from: Vec, to: Vec, edge: Edge) -> Int {
  opaque

  Int(identical(from, edge.from) and identical(to, edge.to))
    - Int(identical(to, edge.from) and identical(from, edge.to))
}

pub spec fn around(points: PointStore, member: Member, edge: Edge) -> Int {
  (a, b, c) = (points.place(member.a), points.place(member.b), points.place(member.c))
  along(a, b, edge) + along(b, c, edge) + along(c, a, edge)
}

// How many more of these triangles' sides run along the edge than back.
pub spec fn excess(points: PointStore, members: [Member], edge: Edge) -> Int {
  members.sum(member => around(points, member, edge))
}

// Between any two places, as many sides run one way as the other.
pub spec fn is_closed(surface: Surface) -> Bool {
  opaque

  every edge: Edge {
    excess(surface.points, members_of(surface.strips), edge) == 0
  }
}

// True if these are the exact counts for the surface, once its corners that meet are joined.
pub spec fn are_counts_for(surface: Surface, faults: [FaultyEdges]) -> Bool {
  opaque

  any joined: Mesh {
    surface.is_same_as(joined) and edges.are_faults_of(joined, faults)
  }
}

// So leaving out diagonals and spikes never hides a hole, or makes one.
pub proof fn closed_just_if_no_edge_is_faulty(surface: Surface, joined: Mesh) {
  require surface.is_same_as(joined)
  claim is_closed(surface) == every fault: Fault { edges.edge_count(joined, fault) == 0 }

  sides = edges.sides_of(joined)
  numbering = Numbering.listed(joined.points)
  no_faults_just_if_balanced(joined)
  prove every edge: Edge {
    excess(surface.points, members_of(surface.strips), edge) == flow(sides, numbering, edge)
  } by {
    faces_flow_as_triangles_do(joined, joined.face_ends.size, edge)
    triangles_flow_as_members_do(surface, joined, joined.triangles.size, edge)
  }

  if is_closed(surface) {
    prove every from: Int, to: Int { surplus(sides, from, to) == 0 } by {
      if 0 <= from < joined.points.size and 0 <= to < joined.points.size {
        flow_is_surplus(sides, joined.points, from, to)
      }
    }
  } else if is_balanced(sides) {
    prove every edge: Edge { flow(sides, numbering, edge) == 0 } by {
      balanced_sides_cancel(sides, numbering, edge)
    }
  }
}
