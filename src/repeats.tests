import random
import ./edges
import ./grids { any_surface }
import ./shapes { ball, surface_of }

// How many times the mesh has each face, by its sides.
fn tally(faces: mesh.Mesh) -> Map<List<[u64; 6]>, Int> {
  var counts = Map<List<[u64; 6]>, Int>(), outline = List<(u32, u32)>(), kept = copy outline
  for face in 0..faces.face_count() {
    var sides = List<(u32, u32)>()
    edges.add_face(faces.fan(face), edit sides, edit outline, edit kept)
    counts.increment(
      sides
        .map(((from, to)) => {
          (a, b) = (faces.points[from], faces.points[to])
          [a.x.bits(), a.y.bits(), a.z.bits(), b.x.bits(), b.y.bits(), b.z.bits()]
        })
        .sorted()
    )
  }

  counts
}

test "every repeat of a face is suspected, in a row or not" (seed: u32, salt: u32) {
  var rng = random.new(seed)
  once = any_surface(edit rng)
  first = rng.below(once.strips.size)
  if once.strips[first].joins[0] { return }
  surface = Surface(once.points, [once.strips[..], once.strips[first..]])
  suspected = tally(surface.faces_at(find_suspects(surface, salt)))
  for face, count in tally(surface.welded()) { expect (suspected.get(face) else 0) >= count - 1 }
}

test "few other faces are" {
  surface = surface_of(ball(100, 200, () => 1.0))
  expect find_suspects(surface, 1).size < surface.triangle_count / 300
}
