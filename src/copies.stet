// Finds a piece that was duplicated in place. That's a closed set of faces, each of which the part
// has twice or more, with the same corners and facing the same way.
import vectors { vec3 }
import ./edges
import ./fans { doubled_area }
import ./joints { Split }
import ./mesh { Builder, Mesh, Vec }
import ./pairing { Side }
import ./repeats
import ./closure_check
import ./sheets
import ./surfaces { Address, Surface }

// The sides of each face, in an order that doesn't depend on its first corner.
fn outlines_of(whole: Mesh) -> List<List<Side>> {
  var outline = List<Side>(), kept = List<Side>()
  List.filled_by(whole.face_count(), face => {
    var sides = List<Side>()
    edges.add_face(whole.fan(face), edit sides, edit outline, edit kept)
    sides.sort()
    sides
  })
}

// A side of a face, as a number that sorts quickly.
data Use { key: Int, face: Int }

inline fn key_of(from: u32, to: u32) -> Int { Int(from) << 31 | Int(to) }

// Takes sorted uses, and returns those that run back along this side.
fn partners_of(side: Side, uses: [Use]) -> [Use] {
  key = key_of(side.1, side.0)
  from_first = uses[uses.partition_point(one => one.key < key)..]
  from_first[..from_first.find_where(one => one.key != key) else from_first.size]
}

// Drops each of the faces that has a side which no other runs back along, until there are none.
fn closed_among(faces: [Int], outlines: [List<Side>]) -> List<Int> {
  var uses = List<Use>(), is_kept = List.filled(outlines.size, false), untried = copy faces
  for face in faces {
    is_kept[face] = not outlines[face].is_empty()
    for (from, to) in outlines[face] { uses.push(Use { key: key_of(from, to), face }) }
  }

  uses.sort_by_int(one => one.key)
  while untried.pop() is some(face) {
    if not is_kept[face] { continue }
    if outlines[face].all(side => partners_of(side, uses).any(one => is_kept[one.face])) {
      continue
    }

    is_kept[face] = false
    for side in outlines[face] {
      for partner in partners_of(side, uses) { untried.push(partner.face) }
    }
  }

  faces.filter(face => is_kept[face])
}

fn have_closed_set(surface: Surface, faces: [Address]) -> Bool {
  outlines = outlines_of(surface.faces_at(faces))
  not closed_among(List.filled_by(outlines.size, face => face), outlines).is_empty()
}

// A quick test, which is never false if there's a copy, and hardly ever true if there isn't.
pub fn is_likely(surface: Surface) -> Bool {
  suspects = repeats.find_suspects(surface, 1)
  if not have_closed_set(surface, suspects) { return false }

  // Two faces that are back to back are closed, and among millions such a pair is often suspected.
  again = Set.of(repeats.find_suspects(surface, 2))
  have_closed_set(surface, suspects.filter(face => again.has(face)))
}

fn area_of(whole: Mesh, face: Int) -> Vec {
  var area = vec3(0.0, 0.0, 0.0)
  for triangle in whole.fan(face) { area += doubled_area(whole.corners(triangle)) }
  area
}

// Of these different faces, returns those that are back to back at an edge with no others.
fn rim_faces(whole: Mesh, faces: [Int], outlines: [List<Side>]) -> Set<Int> {
  var users = Map<Side, List<Int>>(), rims = Set<Int>()
  for face in faces {
    for (from, to) in outlines[face] {
      users.get_or_insert((min(from, to), max(from, to)), []).push(face)
    }
  }

  for _, pair in users {
    [one, other] = pair else continue

    // A solid that's far out of range looks like a sheet. This is then NaN or 0, and gives it a
    // rim.
    if not (area_of(whole, one).dot(area_of(whole, other)) > 0.0) { rims.add(one) }
  }

  rims
}

// Returns the least corner of any piece that's there twice.
pub fn find(whole: Mesh) -> Vec? {
  outlines = outlines_of(whole)
  var firsts = Map<List<Side>, Int>(), doubled = Set<Int>(), builder = Builder()
  for face, outline in outlines {
    first = firsts.get_or_insert(outline, face)
    if first != face { doubled.add(first) }
  }

  closed = closed_among(doubled.keys(), outlines)
  for face in closed {
    builder.copy_face(whole, face) catch _ { panic("the whole mesh was built") }
  }

  copies = builder.finish()
  split = Split(copies, closure_check.inspect(Surface.of(copies)).labels)

  // Where two pieces end at the face that two others start from, the wall between them is a sheet
  // that's there twice. Unlike a fin, it has no rim.
  var is_wall = sheets.find(split)
  if is_wall.has(true) {
    rims = rim_faces(whole, firsts.values(), outlines)
    for index, face in closed {
      if rims.has(face) { is_wall[split.piece_of(index)] = false }
    }
  }

  split.least_corner(piece => not is_wall[piece])
}
