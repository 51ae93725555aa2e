// Splits a face of any shape into triangles that cover it, and nothing else.
import vectors { vec3 }
import ./fans { doubled_area }
import ./mesh { Vec }

// Three positions in a face's outline, in the outline's own order.
pub type Tile = [Int; 3]

// A corner as it's seen head-on. It's in whole steps, so that no two tests can disagree.
data Spot { x: Int, y: Int }

// About how many steps wide a face is. A turn then fits in an Int.
const reach = 1 << 28

const stretch: Vec = vec3(0.1487, 0.2453, 0.4)

// Twice the triangle's area, which is negative if it's clockwise.
inline fn turn(a: Spot, b: Spot, c: Spot) -> Int {
  (b.x - a.x) * (c.y - a.y) - (b.y - a.y) * (c.x - a.x)
}

// The dot product of the ways from one spot to two others.
inline fn dot_at(from: Spot, a: Spot, b: Spot) -> Int {
  (a.x - from.x) * (b.x - from.x) + (a.y - from.y) * (b.y - from.y)
}

fn farthest(outline: [Vec], distance: fn(Vec) -> F64) -> Vec {
  outline.max_by(distance) else panic("a face has corners")
}

// Three corners that are far apart, which give the face a plane.
fn base_of(outline: [Vec]) -> [Vec; 3] {
  var middle = vec3(0.0, 0.0, 0.0)
  for corner in outline { middle += corner / F64(outline.size) }
  a = farthest(outline, corner => (corner - middle).length_squared())
  b = farthest(outline, corner => (corner - a).length_squared())
  [a, b, farthest(outline, corner => doubled_area([a, b, corner]).length_squared())]
}

// How far a face is from flat, as the thickness of its base and the corner that's farthest off it.
// A face of over four corners may be thicker, but never thinner.
pub fn warp_of(outline: [Vec]) -> F64 {
  [a, b, c] = base_of(outline)
  normal = doubled_area([a, b, c])
  d = farthest(outline, corner => (corner - a).dot(normal).abs())

  // A tetrahedron is thinnest across two of its edges.
  edges = [b - a, c - a, d - a, c - b, d - b, d - c]
  var widest = 0.0
  for index, one in edges {
    for other in edges[..index] { widest = max(widest, one.cross(other).length()) }
  }

  (d - a).dot(normal).abs() / widest
}

// The outline as it's seen from the side where it runs counterclockwise, or none if it's a line.
fn spots_of(outline: [Vec]) -> List<Spot>? {
  base = base_of(outline)
  normal = try doubled_area(base).normalize()
  across = (base[1] - base[0]) / (base[1] - base[0]).length_squared()
  up = normal.cross(across)

  // It's stretched a little at a slant, or rounding would choose between a rectangle's diagonals.
  slant = stretch - normal * stretch.dot(normal)
  var spots = outline.map(corner => {
    way = corner - base[0]
    offset = (way + slant * way.dot(slant)) * F64(reach)
    Spot { x: whole_steps(offset.dot(across)), y: whole_steps(offset.dot(up)) }
  })

  var area: i128 = 0
  for index in 2..spots.size { area += turn(spots[0], spots[index - 1], spots[index]) }
  if area < 0 {
    for edit spot in spots { spot.y = -spot.y }
  }

  spots
}

fn whole_steps(along: F64) -> Int {
  along.round().to_int() else panic("no corner is far beyond the base")
}

data Frame { low: Spot, high: Spot }

fn Frame.joined(self, other: Frame) -> Frame {
  Frame {
    low: Spot { x: min(@low.x, other.low.x), y: min(@low.y, other.low.y) },
    high: Spot { x: max(@high.x, other.high.x), y: max(@high.y, other.high.y) },
  }
}

// True if it's wholly to the right of the line through these spots.
inline fn Frame.is_right_of(self, from: Spot, to: Spot) -> Bool {
  x = if to.y > from.y { @low.x } else { @high.x }
  y = if to.x > from.x { @high.y } else { @low.y }
  turn(from, to, Spot { x, y }) < 0
}

// Takes a counterclockwise triangle.
inline fn Frame.misses(self, a: Spot, b: Spot, c: Spot) -> Bool {
  @high.x < min(a.x, min(b.x, c.x))
    or @low.x > max(a.x, max(b.x, c.x))
    or @high.y < min(a.y, min(b.y, c.y))
    or @low.y > max(a.y, max(b.y, c.y))
    or @is_right_of(a, b)
    or @is_right_of(b, c)
    or @is_right_of(c, a)
}

// What's left of an outline as its corners are cut off. `frames` is a tree over `leaves`, in which
// node n holds 2n and 2n + 1, so that a cut needn't be tried against every corner.
type Ring {
  spots: [Spot],
  before: List<Int>,
  after: List<Int>,
  is_cut: List<Bool>,
  leaves: List<Int>,
  frames: List<Frame>,
}

fn Ring.new(spots: [Spot]) -> Ring {
  count = spots.size
  before = List.filled_by(count, at => (at + count - 1) % count)
  after = List.filled_by(count, at => (at + 1) % count)

  // The tips of teeth are near each other, and so are the notches, but not a tip and a notch.
  var leaves = List.filled_by(count, at => at)
  leaves.sort_by_int(at => Int(turn(spots[before[at]], spots[at], spots[after[at]]) > 0))
  points = leaves.map(at => Frame { low: spots[at], high: spots[at] })
  var frames = points + points
  for node in reverse 1..count { frames[node] = frames[2 * node].joined(frames[2 * node + 1]) }
  Ring { spots, before, after, is_cut: List.filled(count, false), leaves, frames }
}

fn Ring.tile_at(self, tip: Int) -> Tile { [@before[tip], tip, @after[tip]] }

// True if the outline gets into the tile at a corner that's under this node.
fn Ring.enters(self, tile: Tile, node: Int) -> Bool {
  corners = [@spots[tile[0]], @spots[tile[1]], @spots[tile[2]]]
  if @frames[node].misses(corners[0], corners[1], corners[2]) { return false }
  if node < @leaves.size {
    return @enters(tile, 2 * node) or @enters(tile, 2 * node + 1)
  }

  other = @leaves[node - @leaves.size]
  if @is_cut[other] or tile.has(other) { return false }

  // An outline passes a place twice on its way to a hole or an island, and back.
  same = corners.find(@spots[other]) else return true
  (at, ahead, behind) = (corners[same], corners[(same + 1) % 3], corners[(same + 2) % 3])
  [@before[other], @after[other]].any(next => {
    turn(at, ahead, @spots[next]) > 0 and turn(at, @spots[next], behind) > 0
  })
}

// A corner can go if its tile is within the outline, or if it's repeated or is a spike's tip.
fn Ring.can_cut(self, tile: Tile) -> Bool {
  (a, b, c) = (@spots[tile[0]], @spots[tile[1]], @spots[tile[2]])
  if turn(a, b, c) == 0 { return dot_at(b, a, c) >= 0 }
  turn(a, b, c) > 0 and not @enters(tile, 1)
}

// `length` is the square of the cut's.
data Cut { length: Int, tip: Int }

fn Ring.cut_at(self, tip: Int) -> Cut {
  (from, to) = (@spots[@before[tip]], @spots[@after[tip]])
  Cut { length: dot_at(from, to, to), tip }
}

fn is_shorter(one: Cut, other: Cut) -> Bool { one.length < other.length }

// Cuts corners off, by the shortest cuts first, which are the quickest to try.
fn cut_up(spots: [Spot]) -> List<Tile>? {
  var ring = Ring(spots), tiles = List<Tile>()
  var untried = Heap.of(List.filled_by(spots.size, tip => ring.cut_at(tip)), is_shorter)
  while tiles.size < spots.size - 2 {
    cut = try untried.pop(is_shorter)
    tile = ring.tile_at(cut.tip)
    if ring.is_cut[cut.tip] or cut != ring.cut_at(cut.tip) or not ring.can_cut(tile) { continue }
    [from, tip, to] = tile
    ring.is_cut[tip] = true
    ring.after[from] = to
    ring.before[to] = from
    tiles.push(tile)
    for neighbor in [from, to] { untried.push(ring.cut_at(neighbor), is_shorter) }
  }

  tiles
}

// Takes the tiles abc and bad. True if cd is inside them, and d is inside the circle through abc.
fn should_swap(a: Spot, b: Spot, c: Spot, d: Spot) -> Bool {
  within = [(a, b, c), (b, c, a), (c, a, b)].sum(((one, from, to)) => {
    i128(dot_at(d, one, one)) * turn(d, from, to)
  })

  within > 0 and turn(a, d, c) > 0 and turn(b, c, d) > 0
}

// Swaps diagonals until they're Delaunay's, which don't depend on the order of the cuts. Putting
// the corners back one by one, from the last that was cut, takes far fewer swaps than any other
// way.
fn evened(tiles: [Tile], spots: [Spot]) -> List<Tile> {
  var apexes = Map<(Int, Int), Int>(), untried = List<(Int, Int)>()
  for _, tile in reverse tiles {
    add_sides(edit apexes, tile)
    untried.push((tile[0], tile[2]))
    while untried.pop() is some((a, b)) {
      (some(c), some(d)) = (apexes.get((a, b)), apexes.get((b, a))) else continue
      if not should_swap(spots[a], spots[b], spots[c], spots[d]) { continue }
      for side in [(a, b), (b, a)] { apexes.swap_remove(side) }
      for half in [[a, d, c], [b, c, d]] { add_sides(edit apexes, half) }
      untried.extend([(a, d), (d, b), (b, c), (c, a)])
    }
  }

  apexes.filter_map(((a, b), c) => if a < min(b, c) { some([a, b, c]) } else { none })
}

fn add_sides(edit apexes: Map<(Int, Int), Int>, tile: Tile) {
  for at in 0..3 { apexes[(tile[at], tile[(at + 1) % 3])] = tile[(at + 2) % 3] }
}

// Returns none if the outline crosses itself, or is a line. Some tiles may have no area. The top
// and the bottom of a plate get the same tiles, so they stay apart however it's bent. Any tiles do
// for a face that `is_flat`, which is quicker.
pub fn tiles_of(outline: [Vec], is_flat: Bool = false) -> List<Tile>? {
  require outline.size >= 3

  spots = try spots_of(outline)
  tiles = try cut_up(spots)
  if is_flat { tiles } else { evened(tiles, spots) }
}
