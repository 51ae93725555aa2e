import random
import vectors { vec3 }
import ./crafts { craft_at, craft_with, plain_turn, rear_engine }
import ./flight { Thruster }

test "the engine that's farther from the balance point is turned down" {
  engines = [rear_engine(-1.0, 0.0), rear_engine(1.0, 0.0)]
  expect suggest(craft_at(vec3(0.6, 0.0, 0.0), engines)) == [250_000, 1_000_000]
}

test "a hair out of the engines' plane doesn't matter, but a centimeter does" {
  engines = [rear_engine(-1.0, 0.0), rear_engine(1.0, 0.0)]
  expect suggest(craft_at(vec3(0.6, 2e-5, 0.0), engines)) is some([249_000..=251_000, 1_000_000])
  expect suggest(craft_at(vec3(0.6, 0.01, 0.0), engines)) is none
}

test "there's no setting for one engine, or for engines that are all on one side" {
  expect suggest(craft_with([rear_engine(0.1, 0.0)])) is none
  expect suggest(craft_with([rear_engine(0.1, 0.0), rear_engine(2.0, 0.0)])) is none
}

fn side_engine(z: F64, push: F64) -> Thruster {
  Thruster { at: vec3(0.0, 0.0, z), force: vec3(push, 0.0, 0.0) }
}

test "steering engines are used in pairs, and only as much as they're needed" {
  steering = [side_engine(2.0, 1000.0), side_engine(-2.0, -1000.0), side_engine(2.0, -1000.0)]
  craft = craft_with([rear_engine(0.1, 0.0)] + steering)
  expect suggest(craft) is some([1_000_000, 249_000..=251_000, 249_000..=251_000, 0])
}

test "one steering engine stops the spin, but leaves a slide" {
  craft = craft_with([rear_engine(0.1, 0.0), side_engine(2.0, 1000.0)])
  expect suggest(craft) == [1_000_000, 500_000]
  expect not craft.flies_straight(craft.motion([1_000_000, 500_000]))
}

test "any float becomes a throttle from off to full" (setting: F64) {
  expect 0 <= throttle_near(setting, each(1, 10, 100)) <= 1_000_000
  expect [F64.nan(), -1e-9, 1.0 + 1e-9].map(odd => throttle_near(odd, 1)) == [0, 0, 1_000_000]
}

type EngineCount = Int where 1 <= it <= 12

// The last engine is placed and aimed so that some random settings balance exactly.
test "if settings exist, ones that are as good are found" (
  seed: u32,
  count: EngineCount,
  is_canted: Bool,
) {
  var rng = random.new(seed), engines = List<Thruster>()
  var force = vec3(0.0, 0.0, 0.0), torque = vec3(0.0, 0.0, 0.0)
  for _ in 0..count {
    cant = if is_canted { 0.4 } else { 0.0 }
    aim = vec3((rng.float() - 0.5) * cant, (rng.float() - 0.5) * cant, 1.0)
    at = vec3(rng.float() - 0.5, rng.float() - 0.5, -rng.float()) * 6.0
    engine = Thruster { at, force: aim * (500.0 + 5000.0 * rng.float()) }
    setting = 0.2 + 0.8 * rng.float()
    force += engine.force * setting
    torque += at.cross(engine.force) * setting
    engines.push(engine)
  }

  // One engine can't cancel a twist about its own axis, so that's left to a pair.
  last = vec3(-force.x, -force.y, 4000.0)
  twist = last * (torque.dot(last) / last.length_squared())
  engines.push(Thruster { at: torque.cross(last) / last.length_squared(), force: last })
  if is_canted {
    arm = twist.unit_perpendicular() else panic("random engines twist")
    engines.push(Thruster { at: arm, force: arm.cross(twist) / 2.0 })
    engines.push(Thruster { at: -arm, force: -arm.cross(twist) / 2.0 })
  }

  craft = craft_with(engines)
  throttles = suggest(craft) else panic("no settings were found")
  settings = throttles.map(throttle => F64(throttle) / 1e6)
  pushed = craft.motion(throttles).force
  expect plain_turn(craft.body, engines, settings) <= 1.0
  expect pushed.xy().length() <= pushed.z * (1.0).to_radians().tan()
  expect pushed.z >= 0.95 * (force.z + 4000.0)
}
