// A surface as it was modeled, with tiles in place of the fans of its concave faces. concave.stet
// says why.
import vectors { vec3 }
import ./concave
import ./fans { doubled_area }
import ./mesh { Triangle, Vec }
import ./point_set { fingerprint }
import ./strip_list { Strip }
import ./sums { Relief }
import ./surfaces { Address, Surface }
import ./tiling

// Up to this share of a part's size, a face's warp is only rounding.
const least_warp = 1e-5

// Rounding can make corners that are in line turn back by this many radians in all, and their fan
// stick out by this share of its face.
const least_notch = 0.01
const least_overhang = 1e-4

// Flat fans with under this share of the area between them can't hide a piece that has 1% of it.
const least_share = 0.001

// The tiles of the face that runs from `start` up to `end`.
pub data TiledFace { start: Address, end: Address, tiles: List<Triangle>, is_flat: Bool }

pub fn are_flat(faces: [TiledFace]) -> Bool { faces.all(face => face.is_flat) }

// A face's corners in order, by their numbers and their places. It ends before `end`.
type Outline {
  points: List<u32> = [],
  corners: List<Vec> = [],
  end: Address = Address { strip: 0, index: 0 },
}

// Takes any triangle of the face.
inline fn Outline.load(edit self, surface: Surface, member: Address) {
  @points.clear()
  @corners.clear()
  @end = surface.each_in_face(member, (strip, index) => {
    triangle = strip.triangle(index)
    corners = surface.corners(triangle)
    first_new = if @corners.last() == corners[1] { 2 } else { 0 }
    @points.extend(triangle[first_new..])
    @corners.extend(corners[first_new..])
  })
}

// A flat face needs tiles if its fan sticks out of it, and a warped one if it's concave at all.
fn needs_tiles(outline: [Vec], size: F64) -> Bool {
  var area = vec3(0.0, 0.0, 0.0), notches = 0.0, overhang = 0.0
  for index in 2..outline.size {
    area += doubled_area([outline[0], outline[index - 1], outline[index]])
  }

  normal = area.normalize() else return false
  var before = outline[outline.size - 2], at = outline[outline.size - 1]
  for after in outline {
    turn = (at - before).cross(after - at).dot(normal)
    if turn < 0.0 { notches += (-turn).atan2((at - before).dot(after - at)) }
    overhang += max(-doubled_area([outline[0], at, after]).dot(normal), 0.0)
    (before, at) = (at, after)
  }

  if notches == 0.0 { return false }
  if tiling.warp_of(outline) > least_warp * size { return notches > least_notch }
  overhang > least_overhang * area.length()
}

// Returns none for a face that has to stay a fan.
fn Outline.tiled(self, start: Address, size: F64) -> TiledFace? {
  warp = tiling.warp_of(@corners)
  if warp > concave.most_tiled_warp * size { return none }
  is_flat = warp <= least_warp * size
  var tiles = try tiling.tiles_of(@corners, is_flat)
  tiles.retain(([a, b, c]) => not mesh.is_collapsed(@corners[a], @corners[b], @corners[c]))
  if tiles.is_empty() { return none }
  numbered = tiles.map(([a, b, c]) => [@points[a], @points[b], @points[c]])
  TiledFace { start, end: @end, tiles: numbered, is_flat }
}

// Returns each concave face that needs tiles, in order. `size` is the longest side.
pub simd fn tile_concave_faces(surface: Surface, relief: Relief, size: F64) -> List<TiledFace> {
  var faces = List<TiledFace>(), outline = Outline {}, area = 0.0
  concave.each_doubtful(surface, relief, address => {
    if address < outline.end { return }
    outline.load(surface, address)
    if not needs_tiles(outline.corners, size) { return }
    faces.push(outline.tiled(surface.face_start(address), size) else return)
    for index in 2..outline.corners.size {
      corners = [outline.corners[0], outline.corners[index - 1], outline.corners[index]]
      area += doubled_area(corners).length()
    }
  })

  if are_flat(faces) and area < least_share * relief.area { [] } else { faces }
}

// Visits each face of over three corners, and where it starts.
inline fn each_polygon(surface: Surface, visit: fn(Outline, Address)) {
  var outline = Outline {}
  while outline.end.strip < surface.strips.size {
    start = outline.end
    outline.load(surface, start)
    if outline.corners.size > 3 { visit(outline, start) }
  }
}

// Faces with the same corners have the same key, and others hardly ever do.
fn Outline.key(self) -> (Int, Int) {
  (@corners.sum(at => Int(fingerprint(at, 1))), @corners.sum(at => Int(fingerprint(at, 2))))
}

// The same, and each face that has the corners of another, as on the seam between two halves. If
// rounding has warped those, their fans can leave a gap, where their tiles don't.
pub fn tile_seams_and_concave_faces(surface: Surface, size: F64) -> List<TiledFace> {
  var counts = Map<(Int, Int), Int>(), faces = List<TiledFace>()
  each_polygon(surface, (outline, _) => counts.increment(outline.key()))
  each_polygon(surface, (outline, start) => {
    if counts[outline.key()] == 1 and not needs_tiles(outline.corners, size) { return }
    if outline.tiled(start, size) is some(face) { faces.push(face) }
  })

  faces
}

// `labels` has each triangle's piece, or is empty if there's just one.
pub data Skin { surface: Surface, labels: List<u32> }

// Takes the surface's own labels.
pub fn Skin.of(surface: Surface, labels: [u32], faces: [TiledFace]) -> Skin {
  var strips = List<Strip>(), new_labels = List<u32>(), done: Size = 0, ahead = faces
  for position, strip in surface.strips {
    own = if labels.is_empty() { labels } else { labels[done..][..strip.triangle_count] }
    done += strip.triangle_count
    if ahead.is_empty() or position < ahead[0].start.strip {
      strips.push(strip)
      new_labels.extend(own)
      continue
    }

    for index in 0..Int(strip.triangle_count) {
      address = Address { strip: position, index }
      if ahead.first()?.end == address { ahead = ahead[1..] }
      if ahead.is_empty() or address < ahead[0].start {
        strip_list.add_triangle(edit strips, strip.triangle(index), strip.joins[index % 2])
        if own.get(index) is some(label) { new_labels.push(label) }
      } else if address == ahead[0].start {
        for tile in ahead[0].tiles { strip_list.add_loose(edit strips, tile, false) }
        if own.get(index) is some(label) { new_labels.grow_by(ahead[0].tiles.size, label) }
      }
    }
  }

  Skin { surface: Surface(surface.points, [strips[..]]), labels: new_labels }
}
