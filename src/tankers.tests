// Ships of cubes for tests of a burn, and a plain version of how their tanks drain.
import random { Rng }
import vectors { vec3 }
import ./body { Body }
import ./burn { Burn }
import ./design { Design, Engine, Part }
import ./plain { Weight }
import ./shapes { cube, surface_of }
import ./survey { Surveyed }

// A cube of 2 m and one tonne.
pub fn hull_at(x: F64) -> Part {
  Part { name: "hull", mesh: "cube.stl", density: 125.0, scale: 2.0, at: [x, 0.0, 0.0] }
}

// A cube of 1 m and 50 kg, which holds this many kilograms of fuel.
pub fn tank_at(x: F64, fuel: F64, drain: Int = 1) -> Part {
  Part {
    name: "tank",
    mesh: "cube.stl",
    density: 50.0,
    fuel_density: fuel,
    drain: some(some(F64(drain))),
    at: [x, 0.0, 0.0],
  }
}

// Its nose points along +z, and it has an engine at each of these places along x.
pub fn tanker(parts: [Part], places: [F64], thrust: F64 = 5000.0) -> Design {
  engines = places.map(x => Engine { name: "at {x}", at: [x, 0.0, -3.0], thrust })
  Design { forward: [0.0, 0.0, 1.0], parts: copy parts, engines }
}

pub fn surveyed(ship: Design) -> List<Surveyed> {
  ship.parts.map(part => Surveyed(part, Frozen.of(surface_of(cube(-0.5, 0.5)))))
}

pub fn burn_of(ship: Design) -> Burn {
  Burn.of(ship, surveyed(ship)) else panic("the figures are ordinary")
}

// Its balance point often wanders out from between its engines, and back. Some of those are canted.
pub fn any_tanker(edit rng: Rng) -> Design {
  tanks = List.filled_by(1 + rng.below(4), _ => {
    at = [6.0 * rng.float() - 3.0, 2.0 * rng.float() - 1.0, 4.0 * rng.float() - 2.0]
    tank = tank_at(0.0, 50.0 + 900.0 * rng.float(), 1 + rng.below(3))
    Part { ..tank, at, scale: 0.7 + 0.6 * rng.float() }
  })

  (count, reach) = (3 + rng.below(3), 0.3 + 1.5 * rng.float())
  (thrust, cant) = ((10.0).pow(1.0 + 3.0 * rng.float()), [0.0, 0.0, 0.02][rng.below(3)])
  engines = List.filled_by(count, index => {
    angle = 6.28 * F64(index) / F64(count)
    Engine {
      name: "e{index}",
      at: [reach * angle.cos(), reach * angle.sin(), -3.0],
      thrust: thrust * (1.0 + rng.float()),
      pushes: [cant * angle.cos(), cant * angle.sin(), 1.0],
    }
  })

  Design { forward: [0.0, 0.0, 1.0], parts: [hull_at(0.0)] + tanks, engines }
}

fn fuel_in(part: Part) -> F64 { (part.fuel_density else 0.0) * part.scale.powi(3) }

fn drain_of(part: Part) -> F64 { (part.drain else none) else 1.0 }

// Takes what's been burned out of the tanks, a number at a time, and returns how full each part is.
pub fn plain_fills(ship: Design, level: Int) -> List<F64> {
  var to_burn = ship.parts.sum(fuel_in) * (1.0 - F64(level) / 10_000.0)
  var fills = ship.parts.map(_ => 1.0), numbers = ship.parts.map(drain_of).sorted_by(one => one)
  numbers.dedup()
  for number in numbers {
    held = ship.parts.filter(part => drain_of(part) == number).sum(fuel_in)
    taken = min(held, to_burn)
    to_burn -= taken
    for index, part in ship.parts {
      if drain_of(part) == number and held > 0.0 { fills[index] = 1.0 - taken / held }
    }
  }

  fills
}

// Six weights along a cube's axes have its mass, center and inertia.
pub fn plain_weights(ship: Design, level: Int) -> List<Weight> {
  var weights = List<Weight>()
  for index, fill in plain_fills(ship, level) {
    part = ship.parts[index]
    mass = (part.density * part.scale.powi(3) + fuel_in(part) * fill) / 6.0
    for axis in [vec3(0.5, 0.0, 0.0), vec3(0.0, 0.5, 0.0), vec3(0.0, 0.0, 0.5)] {
      for side in [-part.scale, part.scale] {
        weights.push(Weight { mass, at: design.vector(part.at) + axis * side })
      }
    }
  }

  weights
}

pub fn plain_ship(ship: Design, level: Int) -> Body { plain.body_of(plain_weights(ship, level)) }
