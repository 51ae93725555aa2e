import math
import random
import vectors { vec3 }
import extra/space/shapes as geometry
import ./crafts { craft_with, plain_turn, rear_engine }
import ./design { Part }
import ./exports { as_obj }
import ./flight { Thruster }
import ./grids { any_surface }
import ./obj
import ./plain_ballast
import ./prisms { prism }
import ./shapes { Face, ball, box, cube, starting_at, surface_of, triangles_of }

fn part_of(faces: [Face], at: [F64; 3] = [0.0, 0.0, 0.0]) -> Surveyed {
  part = Part { name: "part", mesh: "part.stl", density: 1.0, at }
  surface = Frozen.of(surface_of(faces))
  Surveyed(part, surface)
}

test "the weight goes on the side of the thrust, as far out as the ship reaches" {
  craft = craft_with([rear_engine(0.2, 0.0)])
  hull = part_of(cube(-1.0, 1.0))
  expect suggest(craft, [hull]) == Ballast { mass: 250.0, at: vec3(1.0, 0.0, 0.0), part: 0 }

  wing = box(vec3(0.0, -0.1, -1.0), vec3(3.2, 0.1, 1.0))
  expect suggest(craft, [hull, part_of(wing, [1.0, 0.0, 0.0])])
    == Ballast { mass: 50.0, at: vec3(4.2, 0.0, 0.0), part: 1 }

  // A weight on a high wing would tip the ship another way.
  expect suggest(craft, [hull, part_of(wing, [1.0, 0.5, 0.0])])?.part == 0
}

test "there's no spot if the thrust is outside the ship, or nearly" {
  craft = craft_with([rear_engine(each(0.6, 1.0, 1.5), 0.0)])
  expect suggest(craft, [part_of(cube(-1.0, 1.0))]) is none
}

test "no weight stops engines that twist the ship" {
  twisting = [1.0, -1.0].map(side => {
    Thruster { at: vec3(side + 0.1, 0.0, -3.0), force: vec3(0.0, 100.0 * side, 1000.0) }
  })

  expect suggest(craft_with(twisting), [part_of(cube(-1.0, 1.0))]) is none
}

test "a weight is found on a ball's skin for any small miss, and stops the spin" (seed: u32) {
  var rng = random.new(seed)
  [x, y, tilt_x, tilt_y] = List.filled_by(4, _ => rng.float() - 0.5) else panic("there are four")
  engines = [Thruster { at: vec3(x, y, 0.0), force: vec3(tilt_x, tilt_y, 1.0) * 50_000.0 }]
  craft = craft_with(engines)
  weight = suggest(craft, [part_of(ball(8, 12, () => 2.0))]) else panic("no spot was found")
  expect 1.85 < weight.at.length() < 2.001
  expect plain_turn(craft.body.joined(Body.point(weight.mass, weight.at)), engines, [1.0]) <= 1.0
}

fn part_drawn_as(outlines: [Face]) -> Surveyed {
  part = Part { name: "part", mesh: "part.obj", density: 1.0 }
  model = obj.read("o part\n{as_obj(outlines)}")
  surface = Frozen.of(Surface.of(model.select("part") else panic("it has that name")))
  Surveyed(part, surface)
}

fn distance_to(skin: [Face], point: Vec) -> F64 {
  gaps = triangles_of(skin)
    .map(([a, b, c]) => (geometry.closest_point_on_triangle(point, a, b, c) - point).length())
  gaps.min() else panic("there are triangles")
}

// How far the skin reaches from the z axis, straight along `outward`.
fn plain_reach(skin: [Face], outward: Vec) -> F64 {
  var reach = 0.0
  for [a, b, c] in triangles_of(skin) {
    for (from, to) in [(a.xy(), b.xy()), (b.xy(), c.xy()), (c.xy(), a.xy())] {
      if outward.xy().cross(from) * outward.xy().cross(to) >= 0.0 { continue }
      reach = max(reach, from.cross(to) / outward.xy().cross(to - from))
    }
  }

  reach
}

test "a weight is on the part that it names, with the most leverage, whatever its faces" (
  seed: u32,
) {
  var rng = random.new(seed)
  drawings = List.filled_by(1 + rng.below(2), _ => {
    shift = vec3(rng.float() - 0.5, rng.float() - 0.5, rng.float() - 0.5) * 4.0
    prism(edit rng).moved(point => point + shift).rounded(6 + 9 * rng.below(2))
  })

  parts = drawings.map(drawing => part_drawn_as(drawing.outlines))
  for _ in 0..8 {
    (angle, miss) = (math.tau * rng.float(), 0.05 + rng.float())
    outward = vec3(angle.cos(), angle.sin(), 0.0)
    engines = [rear_engine(miss * outward.x, miss * outward.y)]
    craft = craft_with(engines)
    reach = plain_reach(drawings.flat_map(drawing => drawing.skin), outward)

    // A weight as heavy as the ship moves the balance point halfway to itself.
    weight = suggest(craft, parts) else {
      expect reach < 2.0 * miss
      continue
    }

    expect weight.mass <= craft.body.mass

    // Spots are printed to a millimeter here.
    expect distance_to(drawings[weight.part].skin, weight.at) < 0.001
    expect (weight.at.dot(outward) - reach).abs() < 0.001
    expect plain_turn(craft.body.joined(Body.point(weight.mass, weight.at)), engines, [1.0]) <= 1.0
  }
}

// The farthest spot toward +x, in the plane y = 0, on a sheet that has this face on both sides.
fn spot_on(outline: [Vec], first: Int) -> Vec? {
  front = starting_at(outline, first)
  sheet = part_drawn_as([front, starting_at(front.reversed(), front.size - 1)])
  farthest_spot([sheet], vec3(0.0, 0.0, 0.0), vec3(1.0, 0.0, 0.0), vec3(0.0, 0.0, 1.0))?.at
}

fn corners(places: [[Int; 3]]) -> List<Vec> {
  places.map(([x, y, z]) => vec3(F64(x), F64(y), F64(z)))
}

test "along a flat side, the spot is level with the center" {
  side = corners([[1, -1, -3], [1, 1, -3], [1, 1, 3], [1, -1, 3]])
  expect spot_on(side, each(0..4)) == vec3(1.0, 0.0, 0.0)
}

test "a spike of no width takes no weight" {
  spiked = corners([[0, -1, 0], [2, -1, 0], [5, 1, 0], [2, -1, 0], [2, 1, 0], [0, 1, 0]])
  expect spot_on(spiked, each(0..6)) == vec3(2.0, 0.0, 0.0)
}

test "a warped face is split from its first corner" {
  saddle = corners([[2, -1, -3], [1, 1, -3], [2, 1, 3], [1, -1, 3]])
  expect spot_on(saddle, 0) == vec3(2.0, 0.0, 0.0)
  expect spot_on(saddle, 1)?.x == 1.5
}

test "the notch of a warped or a crossed face takes no weight" {
  warped = corners([[4, -4, 1], [2, 0, 0], [4, 4, 0], [1, 0, 0]])
  crossed = corners([[1, -1, 0], [3, -1, 0], [1, 1, 0], [3, 1, 0]])
  expect spot_on(each(warped, crossed), each(0..4)) == vec3(2.0, 0.0, 0.0)
}

test "the spot is the plain version's, even where several tie" (seed: u32) {
  var rng = random.new(seed)
  parts = List
    .filled_by(1 + rng.below(2), _ => {
      (scale, at) = (F64(1 + rng.below(3)) / 2.0, [F64(rng.below(2)), 0.0, 0.0])
      part = Part { name: "part", mesh: "part.obj", density: 1.0, scale, at }
      Surveyed(part, Frozen.of(any_surface(edit rng)))
    })
    .repeat(1 + rng.below(2))

  meshes = parts.map(one => (one.part, one.surface.welded()))
  for slant in [0.0, 0.0, 1.0, 1.0, 1.0] {
    center = vec3(rng.float(), rng.float(), rng.float()) * (0.3 * slant)
    tilted = vec3(rng.float() - 0.5, (rng.float() - 0.5) * slant, (rng.float() - 0.5) * slant)
    outward = tilted.normalize() else continue
    along = outward.unit_perpendicular() else continue
    expect farthest_spot(parts, center, outward, along).map(spot => (spot.at, spot.part))
      == plain_ballast.farthest_spot(meshes, center, outward, along)
  }
}
