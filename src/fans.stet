// Recovers a face as it was modeled from its fan of triangles.
import vectors { vec2 }
import extra/space
import ./mesh { Mesh, Triangle, Vec }
import ./pairing { Side }

// True if two triangles of a fan share the side that ends the first and starts the second.
pub inline fn share_diagonal(one: Triangle, next: Triangle) -> Bool {
  one[0] == next[0] and one[2] == next[1]
}

// The sides that a triangle gives to its face's outline, which are those that aren't diagonals.
pub spec fn outer_sides(fan: [Triangle], index: Int) -> [Side] {
  require 0 <= index < fan.size

  [hub, from, to] = fan[index]
  first: [Side] = if index > 0 and share_diagonal(fan[index - 1], fan[index]) {
    []
  } else {
    [(hub, from)]
  }

  is_shared = index + 1 < fan.size and share_diagonal(fan[index], fan[index + 1])
  first + [(from, to)] + if is_shared { [] } else { [(to, hub)] }
}

// A face's outline, as far as its first `count` triangles.
pub spec fn outline_to(fan: [Triangle], count: Int) -> [Side] {
  require 0 <= count <= fan.size
  decreases count

  if count == 0 { [] } else { outline_to(fan, count - 1) + outer_sides(fan, count - 1) }
}

// Adds each side of a face's outline, and not the diagonals between its triangles.
pub inline fn add_outline(fan: [Triangle], edit sides: List<Side>) {
  claim sides == old sides + outline_to(fan, fan.size)

  for index, [hub, from, to] in fan {
    if index == 0 or not share_diagonal(fan[index - 1], fan[index]) { sides.push((hub, from)) }
    sides.push((from, to))
    if index == fan.size - 1 or not share_diagonal(fan[index], fan[index + 1]) {
      sides.push((to, hub))
    }
  }
}

fn outline(fan: [Triangle]) -> List<Side> {
  var sides = List<Side>()
  add_outline(fan, edit sides)
  sides
}

// The edges that have the face on one side. One that the outline runs along both ways, as it does
// to reach a hole or an island, may be in the open air.
pub fn border(fan: [Triangle]) -> List<Side> {
  edges = Set.of(outline(fan))
  edges.keys().filter(((from, to)) => not edges.has((to, from)))
}

// The direction that a face is seen head-on from, or none if it has no area. It's taken from the
// largest triangle, since the triangles of an outline that crosses itself can add up to nothing.
fn normal_of(fan: [[Vec; 3]]) -> Vec? {
  largest = try fan.max_by(corners => doubled_area(corners).length_squared())
  doubled_area(largest).normalize()
}

pub inline fn doubled_area(corners: [Vec; 3]) -> Vec {
  (corners[1] - corners[0]).cross(corners[2] - corners[0])
}

// The signed volume between a triangle and a point.
pub inline fn volume_under(corners: [Vec; 3], apex: Vec) -> F64 {
  doubled_area(corners).dot(corners[0] - apex) * (1.0 / 6.0)
}

pub type Shadow = vectors.Vec2<F64>

// How this side winds around the origin. The reversed side gives exactly the opposite, whatever the
// rounding, so a ray can't slip between two triangles or be counted by both.
pub inline fn winding(from: Shadow, to: Shadow) -> Int {
  turn = from.cross(to)
  Int(from.y <= 0.0 < to.y and turn > 0.0) - Int(to.y <= 0.0 < from.y and turn < 0.0)
}

// True if the point is inside the face's outline, seen head-on. On the outline, it may go either
// way.
pub fn covers(surface: Mesh, fan: [Triangle], point: Vec) -> Bool {
  normal = normal_of(fan.map(triangle => surface.corners(triangle))) else return false
  across = normal.unit_perpendicular() else panic("a normal has a length")
  up = normal.cross(across)
  var turns = 0
  for (from, to) in outline(fan) {
    (a, b) = (surface.points[from] - point, surface.points[to] - point)
    turns += winding(vec2(a.dot(across), a.dot(up)), vec2(b.dot(across), b.dot(up)))
  }

  turns % 2 != 0
}

// The space that a face's corners span: within `bounds`, and from `low` to `high` along `normal`.
pub data Slab { bounds: space.Bounds<F64>, normal: Vec, low: F64, high: F64 }

pub fn Slab.thickness(self) -> F64 { @high - @low }

pub inline fn Slab.holds(self, point: Vec) -> Bool {
  @bounds.contains_point(point) and @low <= point.dot(@normal) <= @high
}

// If the fan doubles back over itself, returns a slab that holds all of its layers.
pub fn overlap_of(fan: [[Vec; 3]]) -> Slab? {
  normal = try normal_of(fan)
  if fan.all(corners => doubled_area(corners).dot(normal) >= 0.0) { return none }

  var bounds = space.Bounds.empty<F64>(), low = F64.infinity(), high = -F64.infinity()
  for corners in fan {
    for corner in corners {
      bounds = bounds.expand_to_point(corner)
      (low, high) = (min(low, corner.dot(normal)), max(high, corner.dot(normal)))
    }
  }

  Slab { bounds, normal, low, high }
}
