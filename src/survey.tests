import random
import vectors { vec3 }
import ./plain
import ./shapes { Face, Faces, ball, cube, moved, surface_of }

fn surveyed(part: Part, faces: [Face]) -> Surveyed {
  surface = Frozen.of(surface_of(faces))
  Surveyed(part, surface)
}

fn hull() -> Part { Part { name: "hull", mesh: "hull.stl", density: 10.0 } }

test "fuel counts only while the tanks are full" {
  tank = Part { ..hull(), fuel_density: 20.0, scale: 2.0, at: [3.0, 0.0, 0.0] }
  parts = [surveyed(hull(), cube(-1.0, 1.0)), surveyed(tank, cube(-0.5, 0.5))]
  expect whole_ship(parts, :full).map(ship => (ship.mass, ship.center.x)) == (320.0, 2.25)
  expect whole_ship(parts, :empty).map(ship => (ship.mass, ship.center.x)) == (160.0, 1.5)
}

test "one open part leaves the ship without figures" {
  parts = [surveyed(hull(), cube(0.0, 1.0)), surveyed(hull(), cube(0.0, 1.0)[1..])]
  expect whole_ship(parts, each(Tanks.all)) is none
}

test "a scale or a density that overflows is refused" {
  part = each(Part { ..hull(), scale: 1e80 }, Part { ..hull(), fuel_density: 1e308 })
  expect examine(part, surface_of(cube(0.0, 9.0))) is :flawed(:out_of_range)
}

type PartCount = Int where 1 <= it <= 5

test "a whole ship agrees with the plain version" (seed: u32, count: PartCount, tanks: Tanks) {
  var rng = random.new(seed), parts = List<Surveyed>(), weights = List<plain.Weight>()
  var all_faces = Faces()
  for _ in 0..count {
    faces = ball(3, 5, () => 0.3 + rng.float())
    at = vec3(rng.float(), rng.float(), rng.float()) * 20.0
    (scale, density, fuel) = (0.1 + 3.0 * rng.float(), 1.0 + 8000.0 * rng.float(), 800.0)
    part = Part { ..hull(), density, fuel_density: fuel, scale, at: [at.x, at.y, at.z] }
    parts.push(surveyed(part, faces))

    placed = moved(faces, point => point * scale + at)
    weights += plain.weights_of(placed, if tanks is :full { density + fuel } else { density })
    all_faces += placed
  }

  ship = whole_ship(parts, tanks) else panic("every part is closed")
  bounds = surface_of(all_faces).bounds() else panic("there's a part")
  expect plain.agree(ship, plain.body_of(weights), bounds.longest_side())
}
