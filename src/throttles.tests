import random { Rng }
import vectors { vec3 }
import extra/space
import ./body { Body }
import ./crafts { craft_at, craft_with, plain_turn, rear_engine }
import ./flight { Thruster }
import ./mesh { Vec }
import ./plain { Weight }

test "the engine that's farther from the balance point is turned down" {
  engines = [rear_engine(-1.0, 0.0), rear_engine(1.0, 0.0)]
  expect suggest(craft_at(vec3(0.6, 0.0, 0.0), engines)) == [250_000_000_000, full_throttle]
}

test "a hair out of the engines' plane doesn't matter, but a centimeter does" {
  engines = [rear_engine(-1.0, 0.0), rear_engine(1.0, 0.0)]
  expect suggest(craft_at(vec3(0.6, 2e-5, 0.0), engines))
    is some([249_000_000_000..=251_000_000_000, 1_000_000_000_000])
  expect suggest(craft_at(vec3(0.6, 0.01, 0.0), engines)) is none
}

test "there's no setting for one engine, or for engines that are all on one side" {
  expect suggest(craft_with([rear_engine(0.1, 0.0)])) is none
  expect suggest(craft_with([rear_engine(0.1, 0.0), rear_engine(2.0, 0.0)])) is none
}

fn side_engine(z: F64, push: F64) -> Thruster {
  Thruster { at: vec3(0.0, 0.0, z), force: vec3(push, 0.0, 0.0) }
}

test "steering engines are used in pairs, and only as much as they're needed" {
  steering = [side_engine(2.0, 1000.0), side_engine(-2.0, -1000.0), side_engine(2.0, -1000.0)]
  craft = craft_with([rear_engine(0.1, 0.0)] + steering)
  expect suggest(craft) is some([
    1_000_000_000_000,
    249_000_000_000..=251_000_000_000,
    249_000_000_000..=251_000_000_000,
    0,
  ])
}

test "one steering engine stops the spin, but leaves a slide" {
  craft = craft_with([rear_engine(0.1, 0.0), side_engine(2.0, 1000.0)])
  expect suggest(craft) == [full_throttle, 500_000_000_000]
  expect not craft.flies_straight(craft.motion([full_throttle, 500_000_000_000]))
}

test "any float becomes a throttle from off to full" (setting: F64) {
  expect 0 <= throttle_near(setting, 10.pow(each(0..=8))) <= full_throttle
  expect [F64.nan(), -1e-9, 1.0 + 1e-9].map(odd => throttle_near(odd, 1)) == [0, 0, full_throttle]
}

type EngineCount = Int where 1 <= it <= 12

// The last engine is placed and aimed so that some random settings balance exactly.
test "if settings exist, ones that are as good are found" (
  seed: u32,
  count: EngineCount,
  is_canted: Bool,
) {
  var rng = random.new(seed), engines = List<Thruster>()
  var force = vec3(0.0, 0.0, 0.0), torque = vec3(0.0, 0.0, 0.0)
  for _ in 0..count {
    cant = if is_canted { 0.4 } else { 0.0 }
    aim = vec3((rng.float() - 0.5) * cant, (rng.float() - 0.5) * cant, 1.0)
    at = vec3(rng.float() - 0.5, rng.float() - 0.5, -rng.float()) * 6.0
    engine = Thruster { at, force: aim * (500.0 + 5000.0 * rng.float()) }
    setting = 0.2 + 0.8 * rng.float()
    force += engine.force * setting
    torque += at.cross(engine.force) * setting
    engines.push(engine)
  }

  // One engine can't cancel a twist about its own axis, so that's left to a pair.
  last = vec3(-force.x, -force.y, 4000.0)
  twist = last * (torque.dot(last) / last.length_squared())
  engines.push(Thruster { at: torque.cross(last) / last.length_squared(), force: last })
  if is_canted {
    arm = twist.unit_perpendicular() else panic("random engines twist")
    engines.push(Thruster { at: arm, force: arm.cross(twist) / 2.0 })
    engines.push(Thruster { at: -arm, force: -arm.cross(twist) / 2.0 })
  }

  craft = craft_with(engines)
  throttles = suggest(craft) else panic("no settings were found")
  settings = fractions(throttles)
  pushed = craft.motion(throttles).force
  expect plain_turn(craft.body, engines, settings) <= 1.0
  expect pushed.xy().length() <= pushed.z * (1.0).to_radians().tan()
  expect pushed.z >= 0.95 * (force.z + 4000.0)
}

fn fractions(throttles: [Throttle]) -> List<F64> {
  throttles.map(throttle => F64(throttle) / F64(full_throttle))
}

test "a small ship with strong engines gets as many digits as it needs" {
  inertia = space.Mat3.from_scale(vec3(4.0, 4.0, 2.0))
  drone = Body { mass: 100.0, center: vec3(0.1, 0.0, 0.0), inertia }
  engines = [rear_engine(-0.2, 0.0, 70_000.0), rear_engine(0.3, 0.0, 70_000.0)]
  craft = Craft.of(drone, vec3(0.0, 0.0, 1.0), engines) else panic("the figures are ordinary")
  settings = fractions(suggest(craft) else panic("no settings were found"))
  expect settings[1] == 1.0 and plain_turn(drone, engines, settings) <= 1.0
}

// Each power of ten in the range is as likely as the next.
fn between(edit rng: Rng, low: F64, high: F64) -> F64 { low * (high / low).pow(rng.float()) }

fn in_box(edit rng: Rng, reach: Vec) -> Vec {
  (vec3(rng.float(), rng.float(), rng.float()) * 2.0 - 1.0) * reach
}

// Returns engines that can balance exactly about the origin, and how hard they then push along z.
fn engines_that_balance(edit rng: Rng, reach: Vec, thrust: F64) -> (List<Thruster>, F64) {
  (cant, spread) = ([0.0, 0.01, 0.4][rng.below(3)], [1.0, 10.0, 1000.0][rng.below(3)])
  var engines = List<Thruster>(), force = vec3(0.0, 0.0, 0.0), torque = vec3(0.0, 0.0, 0.0)
  for _ in 0..1 + rng.below(12) {
    aim = in_box(edit rng, vec3(cant, cant, cant)) + vec3(0.0, 0.0, 1.0)
    strength = thrust / between(edit rng, 1.0, spread)
    engine = Thruster { at: in_box(edit rng, reach), force: aim * strength }
    setting = 0.2 + 0.8 * rng.float()
    force += engine.force * setting
    torque += engine.at.cross(engine.force) * setting
    engines.push(engine)
  }

  last = vec3(-force.x, -force.y, force.z)
  engines.push(Thruster { at: torque.cross(last) / last.length_squared(), force: last })
  if cant > 0.0 {
    twist = last * (torque.dot(last) / last.length_squared())
    arm = (twist.unit_perpendicular() else panic("random engines twist")) * reach.z
    push = arm.cross(twist) / (2.0 * arm.length_squared())
    engines += [Thruster { at: arm, force: push }, Thruster { at: -arm, force: -push }]
  }

  (engines, 2.0 * force.z)
}

// From a toy of 100 g to a freighter, and from an ion drive to 10,000 g for each engine.
test "settings are found for a ship of any size, shape, power and heading" (seed: u32) {
  var rng = random.new(seed)
  for _ in 0..20 {
    (mass, length) = (between(edit rng, 0.1, 1e7), between(edit rng, 0.1, 300.0))
    reach = vec3(between(edit rng, 0.03, 1.0), between(edit rng, 0.03, 1.0), 1.0) * length
    turn = space.Quat.from_rotation_vector(in_box(edit rng, vec3(3.0, 3.0, 3.0)))
    ship = plain.body_of(List.filled_by(8, _ => {
      Weight { mass: mass / 8.0, at: turn.rotate(in_box(edit rng, reach)) }
    }))

    thrust = mass * between(edit rng, 1e-5, 1e5)
    (upright, forward) = engines_that_balance(edit rng, reach, thrust)
    engines = upright.map(one => {
      Thruster { at: ship.center + turn.rotate(one.at), force: turn.rotate(one.force) }
    })

    nose = turn.rotate(vec3(0.0, 0.0, 1.0))
    craft = Craft.of(ship, nose, engines) else panic("the figures are ordinary")
    settings = fractions(suggest(craft) else panic("no settings were found"))
    var pushed = vec3(0.0, 0.0, 0.0)
    for index, engine in upright { pushed += engine.force * settings[index] }
    expect plain_turn(ship, engines, settings) <= 1.0
    expect pushed.xy().length() <= pushed.z * (1.0).to_radians().tan()
    expect pushed.z >= 0.95 * forward
  }
}

// In each case, only one mix of the engines comes close.
test "settings that use nearly all of a limit are found, with an engine at full power" {
  pair = [rear_engine(-1.0, 0.0), rear_engine(1.0, 0.0)]
  (craft, is_straight) = each(
    (craft_at(vec3(0.3, each(5e-5, 6e-5, 6.9e-5), 0.0), pair), true),
    (craft_with([rear_engine(each(0.03, 0.034), 0.0), side_engine(2.0, 20_000.0)]), true),
    (
      craft_with([rear_engine(each(0.04, 1.7, 1.95, 1.995), 0.0), side_engine(2.0, 20_000.0)]),
      false,
    ),
  )

  throttles = suggest(craft) else panic("no settings were found")
  expect throttles.max() == full_throttle
  expect craft.flies_straight(craft.motion(throttles)) == is_straight
  expect plain_turn(craft.body, craft.thrusters, fractions(throttles)) <= 1.0
}

test "the slide is kept within its limit toward any side" {
  bearing = F64(each(0..24)) * pi / 12.0
  slanted = Thruster {
    at: vec3(0.0, 0.0, 0.0),
    force: vec3(bearing.cos(), bearing.sin(), 5.0) * 2000.0,
  }

  craft = craft_with([rear_engine(0.0, 0.0), slanted])
  throttles = suggest(craft) else panic("no settings were found")

  // At a degree of slide, the slanted engine is at 9.56%.
  motion = craft.motion(throttles)
  expect craft.flies_straight(motion) and motion.force.z >= 0.95 * 10_956.0
}

test "nothing is offered that spins, slides over 45° or keeps under 1% of the thrust" {
  expect suggest(craft_at(vec3(0.3, 7.1e-5, 0.0), [rear_engine(-1.0, 0.0), rear_engine(1.0, 0.0)]))
    is none
  expect suggest(craft_with([rear_engine(2.05, 0.0), side_engine(2.0, 20_000.0)])) is none
  expect suggest(craft_with([rear_engine(-1.0, 0.0, 45.0), rear_engine(1.0, 0.0)])) is none
  expect suggest(craft_with([rear_engine(-1.0, 0.0, 55.0), rear_engine(1.0, 0.0)])) is not none
}

test "a little thrust is given up to leave almost no spin, but not a lot" {
  // Only the second engine is out of line, and the ship is just steady with it on.
  (thrust, setting) = each((400.0, 0.0), (700.0, 1.0))
  engines = [rear_engine(0.0, 0.0), rear_engine(1.2 / thrust, 0.0, thrust)]
  settings = fractions(suggest(craft_with(engines)) else panic("no settings were found"))
  expect settings[0] == 1.0 and settings[1].is_near(setting, 0.01)
}

// The ship is put out of line until the planted settings use most of the limits on spin and slide.
test "settings are found when the best ones still leave some spin and slide" (seed: u32) {
  var rng = random.new(seed)
  for _ in 0..20 {
    reach = vec3(2.0, 2.0, 4.0)
    lumps =
      plain.body_of(List.filled_by(8, _ => Weight { mass: 125.0, at: in_box(edit rng, reach) }))
    engines = List.filled_by(2 + rng.below(3), _ => {
      rear_engine(4.0 * rng.float() - 2.0, 0.0, between(edit rng, 3000.0, 30_000.0))
    })

    planted = engines.map(_ => 0.2 + 0.8 * rng.float())
    forces = List.filled_by(engines.size, index => engines[index].force.z * planted[index])
    middle = List.filled_by(engines.size, index => engines[index].at.x * forces[index]).sum()
      / forces.sum()
    share = forces.sum() / engines.sum(engine => engine.force.z)
    turn_per_meter = plain_turn(Body { ..lumps, center: vec3(middle, 1.0, 0.0) }, engines, planted)
    ship = Body { ..lumps, center: vec3(middle, 0.97 * rng.float() * share / turn_per_meter, 0.0) }
    (tilt, bearing) = ((0.97 * rng.float()).to_radians(), 7.0 * rng.float())
    nose = vec3(tilt.sin() * bearing.cos(), tilt.sin() * bearing.sin(), tilt.cos())

    craft = Craft.of(ship, nose, engines) else panic("the figures are ordinary")
    throttles = suggest(craft) else panic("no settings were found")
    expect plain_turn(ship, engines, fractions(throttles)) <= 1.0
    expect craft.motion(throttles).force.z >= 0.95 * forces.sum()
  }
}
