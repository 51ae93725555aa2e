import random
import vectors { vec3 }
import ./exports { as_obj }
import ./obj
import ./plain_edges { tidied }
import ./shapes { Face, ball, box, cube, inside_out, mesh_of, starting_at, triangles_of }

fn counts(faces: [Face]) -> List<(Fault, Int)> {
  find_faults(mesh_of(faces)).map(edges => (edges.fault, edges.count))
}

test "closed shapes have no faults" {
  expect counts(cube(0.0, 1.0)) == []
  expect counts(ball(9, 14, () => 2.0)) == []
  expect counts(inside_out(cube(0.0, 1.0))) == []
  expect counts(cube(0.0, 1.0) + box(vec3(1.0, 1.0, 0.0), vec3(2.0, 2.0, 1.0))) == []
}

test "a hole has as many open edges as it has sides" {
  expect counts(cube(0.0, 1.0)[1..]) == [(:open, 3)]
  expect counts(cube(0.0, 1.0)[2..]) == [(:open, 4)]
  expect counts(cube(0.0, 1.0)[4..]) == [(:open, 8)]
}

test "a flipped face, a doubled face and a fin are told apart from a hole" {
  faces = cube(0.0, 1.0)
  expect counts(inside_out(faces[..1]) + faces[1..]) == [(:flipped, 3)]
  expect counts(faces + faces[..1]) == [(:branched, 3)]
  fin: Face = [vec3(0.0, 0.0, 0.0), vec3(1.0, 0.0, 0.0), vec3(0.0, -1.0, -1.0)]
  expect counts(faces + [fin]) == [(:open, 2), (:branched, 1)]
}

test "a collapsed triangle doesn't hide an open edge" {
  faces = cube(0.0, 1.0)
  [a, b, _] = triangles_of(faces)[0]
  expect counts(faces[1..] + [[a, a, b]]) == [(:open, 3)]
}

// With so few points, random triangles often share edges.
type Corner = Int where 0 <= it < 6

fn place(corner: Int) -> Vec { vec3(F64(corner), F64(corner * corner), 0.0) }

fn runs_along(triangle: [Corner; 3], from: Int, to: Int) -> Bool {
  [a, b, c] = triangle
  a != b and b != c and c != a and [(a, b), (b, c), (c, a)].any(side => side == (from, to))
}

test "the counts match a look at every pair of points" (triangles: List<[Corner; 3]>) {
  var open = List<(Vec, Vec)>(), branched = 0, flipped = 0
  for from in 0..6 {
    for to in 0..from {
      one_way = triangles.count(triangle => runs_along(triangle, from, to))
      other_way = triangles.count(triangle => runs_along(triangle, to, from))
      match one_way + other_way {
        1 => open.push((place(from), place(to)))
        total if total % 2 == 1 => branched += 1
        else => flipped += Int(one_way != other_way)
      }
    }
  }

  faces = triangles.map(triangle => triangle.map(corner => place(corner)))
  expected: List<(Fault, Int)> = [(:open, open.size), (:branched, branched), (:flipped, flipped)]
  expect counts(faces) == expected.filter(((_, count)) => count > 0)
  if find_faults(mesh_of(faces)).first()
      is some(FaultyEdges { fault: :open, example: (a, b), .. }) {
    expect open.has((a, b)) or open.has((b, a))
  }
}

fn counts_in_obj(outlines: [Face]) -> List<(Fault, Int)> {
  find_faults(obj.read(as_obj(outlines)).whole).map(edges => (edges.fault, edges.count))
}

test "an open edge across the notch of a V is counted, whichever corner is listed first" {
  (right, notch, left) = (vec3(4.0, 1.0, 0.0), vec3(0.0, 0.5, 0.0), vec3(-4.0, 1.0, 0.0))
  v = starting_at([right, notch, left, vec3(0.0, -1.0, 0.0)], each(0..4))
  expect counts_in_obj([v, [left, notch, right]]) == [(:open, 3)]
}

test "the counts are of the edges that were drawn, for faces of any shape" (seed: u32) {
  var rng = random.new(seed), runs = [[0; 6]; 6]
  outlines =
    List.filled_by(1 + rng.below(5), _ => List.filled_by(3 + rng.below(7), _ => rng.below(6)))
  for outline in outlines.map(one => tidied(one)) {
    for index, from in outline { runs[from][outline[(index + 1) % outline.size]] += 1 }
  }

  drawn = outlines.map(outline => outline.map(place))
  expect counts_in_obj(drawn) == plain_counts((from, to) => runs[from][to])
}

// `runs` says how many faces run from one corner to another.
fn plain_counts(runs: fn(Int, Int) -> Int) -> List<(Fault, Int)> {
  var open = 0, branched = 0, flipped = 0
  for from in 0..6 {
    for to in 0..from {
      match runs(from, to) + runs(to, from) {
        1 => open += 1
        total if total % 2 == 1 => branched += 1
        else => flipped += Int(runs(from, to) != runs(to, from))
      }
    }
  }

  kinds: List<(Fault, Int)> = [(:open, open), (:branched, branched), (:flipped, flipped)]
  kinds.filter(((_, count)) => count > 0)
}
