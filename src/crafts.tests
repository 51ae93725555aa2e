// Simple ships for tests, and plain physics to judge them by.
import vectors { vec3 }
import extra/space
import ./body { Body }
import ./flight { Craft, Thruster }
import ./mesh { Vec }

// An engine at the back, which pushes along +z.
pub fn rear_engine(x: F64, y: F64, thrust: F64 = 10_000.0) -> Thruster {
  Thruster { at: vec3(x, y, -3.0), force: vec3(0.0, 0.0, thrust) }
}

// A ship of one tonne, whose nose points along +z.
pub fn craft_at(center: Vec, thrusters: [Thruster]) -> Craft {
  inertia = space.Mat3.from_scale(vec3(4000.0, 5000.0, 2000.0))
  Craft.of(Body { mass: 1000.0, center, inertia }, vec3(0.0, 0.0, 1.0), thrusters)
    else panic("the figures are ordinary")
}

pub fn craft_with(thrusters: [Thruster]) -> Craft { craft_at(vec3(0.0, 0.0, 0.0), thrusters) }

// How many degrees the ship turns in its first ten seconds, with settings from 0 to 1. It solves
// inertia × spin = torque by Cramer's rule.
pub fn plain_turn(ship: Body, thrusters: [Thruster], settings: [F64]) -> F64 {
  var torque = vec3(0.0, 0.0, 0.0)
  for index, one in thrusters {
    torque += (one.at - ship.center).cross(one.force * settings[index])
  }

  (x, y, z) = (ship.inertia.x, ship.inertia.y, ship.inertia.z)
  spin =
    vec3(torque.dot(y.cross(z)), torque.dot(z.cross(x)), torque.dot(x.cross(y))) / x.dot(y.cross(z))
  (spin.length() * 10.0 * 10.0 / 2.0).to_degrees()
}
