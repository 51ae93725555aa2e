// What a ship does when its engines fire, and what counts as flying straight.
import math { pi }
import vectors { vec3 }
import extra/space
import ./body { Body, Matrix }
import ./design { Design }
import ./mesh { Vec }

// A throttle is a whole number of trillionths, so the setting that's checked is the one that's
// printed. A millionth of a strong engine is enough to spin a small ship.
pub const full_throttle = 1_000_000_000_000
pub type Throttle = Int where 0 <= it <= full_throttle

// 0.02°/s² turns a ship by 1° in its first ten seconds.
pub const max_spin = 0.02 * pi / 180.0
pub const max_slide = pi / 180.0

// An engine, with its force at full power.
pub data Thruster { at: Vec, force: Vec }

pub fn thrusters_of(ship: Design) -> List<Thruster> {
  ship.engines.map(engine => Thruster {
    at: design.vector(engine.at),
    force: ship.force_of(engine),
  })
}

// `spin` is the angular acceleration from rest, in radians per second squared.
pub data Motion { force: Vec, spin: Vec }

Motion is vector

pub type Craft {
  pub readonly body: Body,
  pub readonly nose: Vec,
  pub readonly thrusters: List<Thruster>,
  pub readonly effects: List<Motion>,  // what each thruster does alone, at full power
  pub readonly full_thrust: F64,       // the forward force of all the main engines
}
  claim @effects.size == @thrusters.size

// Returns none if a figure overflows or underflows, or no engine pushes forward.
pub fn Craft.of(ship: Body, nose: Vec, thrusters: [Thruster]) -> Craft? {
  claim if result is some(craft) {
    identical((craft.body, craft.nose), (ship, nose)) and identical(craft.thrusters[..], thrusters)
  }

  if not ship.is_in_range() { return none }

  // The inertia is inverted at a size near 1, since its determinant could be out of range.
  size = ship.inertia.x.x + ship.inertia.y.y + ship.inertia.z.z
  inverse: Matrix = try (ship.inertia / size).inverse()
  effects = thrusters.map(thruster => {
    torque = (thruster.at - ship.center).cross(thruster.force)
    Motion { force: thruster.force, spin: inverse.apply(torque) / size }
  })

  main_effects = effects.filter(effect => design.is_main_engine(effect.force, nose))
  full_thrust = main_effects.sum(effect => effect.force.dot(nose))
  largest = effects.sum(effect => effect.force.length() + effect.spin.length())
  if not (0.0 < full_thrust * full_thrust and (largest * largest).is_finite()) { return none }
  if not (full_thrust / ship.mass).is_finite() { return none }
  craft = Craft { body: ship, nose, thrusters, effects, full_thrust }
  if craft.thrust_line_offset().is_finite() { craft } else { none }
}

// The main engines at full power, and the others off.
pub fn Craft.full_power(self) -> List<Throttle> {
  @thrusters.map(
    one => Throttle(if design.is_main_engine(one.force, @nose) { full_throttle } else { 0 })
  )
}

pub fn Craft.motion(self, throttles: [Throttle]) -> Motion {
  require throttles.size == @effects.size

  var total = Motion { force: vec3(0.0, 0.0, 0.0), spin: vec3(0.0, 0.0, 0.0) }
  for index, effect in @effects {
    total += effect * (F64(throttles[index]) / F64(full_throttle))
  }

  total
}

// The motion with each throttle this share of the way from one setting to another. Motion is linear
// in the throttles, so they needn't be blended and rounded one by one.
pub fn Craft.blended_motion(self, from: [Throttle], to: [Throttle], share: F64) -> Motion {
  @motion(from) * (1.0 - share) + @motion(to) * share
}

// How much of the full thrust is pushing the ship forward.
pub fn Craft.thrust_share(self, motion: Motion) -> F64 { motion.force.dot(@nose) / @full_thrust }

// The angle between the nose and the way that the ship is pushed.
pub fn Craft.slide(self, motion: Motion) -> F64 { space.angle_between(@nose, motion.force) }

// The limit shrinks with the thrust, or any ship could pass by turning its engines nearly off. It
// doesn't grow when side thrusters add to the full thrust.
pub fn Craft.is_steady(self, motion: Motion) -> Bool {
  share = @thrust_share(motion)
  share > 0.0 and motion.spin.length() <= max_spin * min(share, 1.0)
}

pub fn Craft.spins(self) -> Bool { not @is_steady(@motion(@full_power())) }

pub fn Craft.flies_straight(self, motion: Motion) -> Bool {
  @is_steady(motion) and @slide(motion) <= max_slide
}

// The way from the balance point to the nearest point of the line of thrust, at full power.
pub fn Craft.thrust_line_offset(self) -> Vec {
  motion = @motion(@full_power())
  torque = @body.inertia.apply(motion.spin)
  motion.force.cross(torque) / motion.force.length_squared()
}

// Returns none if its figures would be out of range.
pub fn Craft.with_engines_moved(self, shift: Vec) -> Craft? {
  Craft.of(@body, @nose, @thrusters.map(one => Thruster { ..one, at: one.at + shift }))
}

// The spin at full power that would be left with the line of thrust through the balance point.
pub fn Craft.twist(self) -> F64? {
  centered = try @with_engines_moved(-@thrust_line_offset())
  centered.motion(@full_power()).spin.length()
}
