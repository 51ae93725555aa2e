// Recovers a face as it was modeled from its fan of triangles.
import vectors { vec2 }
import extra/space
import ./mesh { Mesh, Triangle, Vec }

// Visits each side of a face's outline, and not the seams between its triangles.
pub inline fn each_edge(fan: [Triangle], visit: fn(u32, u32)) {
  for index, [hub, from, to] in fan {
    if index == 0 or fan[index - 1][2] != from { visit(hub, from) }
    visit(from, to)
    if index == fan.size - 1 or fan[index + 1][1] != to { visit(to, hub) }
  }
}

// The edges that have the face on one side. One that the outline runs along both ways, as it does
// to reach a hole or an island, may be in the open air.
pub fn border(fan: [Triangle]) -> List<(u32, u32)> {
  var edges = Set<(u32, u32)>()
  each_edge(fan, (from, to) => edges.add((from, to)))
  edges.keys().filter(((from, to)) => not edges.has((to, from)))
}

// The direction that a face is seen head-on from, or none if it has no area. It's taken from the
// largest triangle, since the triangles of an outline that crosses itself can add up to nothing.
fn normal_of(fan: [[Vec; 3]]) -> Vec? {
  largest = try fan.max_by(corners => doubled_area(corners).length_squared())
  doubled_area(largest).normalize()
}

pub inline fn doubled_area(corners: [Vec; 3]) -> Vec {
  (corners[1] - corners[0]).cross(corners[2] - corners[0])
}

pub type Shadow = vectors.Vec2<F64>

// How this side winds around the origin. The reversed side gives exactly the opposite, whatever the
// rounding, so a ray can't slip between two triangles or be counted by both.
pub inline fn winding(from: Shadow, to: Shadow) -> Int {
  turn = from.cross(to)
  Int(from.y <= 0.0 < to.y and turn > 0.0) - Int(to.y <= 0.0 < from.y and turn < 0.0)
}

// True if the point is inside the face's outline, seen head-on. On the outline, it may go either
// way.
pub fn covers(surface: Mesh, fan: [Triangle], point: Vec) -> Bool {
  normal = normal_of(fan.map(triangle => surface.corners(triangle))) else return false
  across = normal.unit_perpendicular() else panic("a normal has a length")
  up = normal.cross(across)
  var turns = 0
  each_edge(fan, (from, to) => {
    (a, b) = (surface.points[from] - point, surface.points[to] - point)
    turns += winding(vec2(a.dot(across), a.dot(up)), vec2(b.dot(across), b.dot(up)))
  })

  turns % 2 != 0
}

// The space that a face's corners span: within `bounds`, and from `low` to `high` along `normal`.
pub data Slab { bounds: space.Bounds<F64>, normal: Vec, low: F64, high: F64 }

pub fn Slab.thickness(self) -> F64 { @high - @low }

pub inline fn Slab.holds(self, point: Vec) -> Bool {
  @bounds.contains_point(point) and @low <= point.dot(@normal) <= @high
}

// If the fan doubles back over itself, returns a slab that holds all of its layers.
pub fn overlap_of(fan: [[Vec; 3]]) -> Slab? {
  normal = try normal_of(fan)
  if fan.all(corners => doubled_area(corners).dot(normal) >= 0.0) { return none }

  var bounds = space.Bounds.empty<F64>(), low = F64.infinity(), high = -F64.infinity()
  for corners in fan {
    for corner in corners {
      bounds = bounds.expand_to_point(corner)
      (low, high) = (min(low, corner.dot(normal)), max(high, corner.dot(normal)))
    }
  }

  Slab { bounds, normal, low, high }
}
