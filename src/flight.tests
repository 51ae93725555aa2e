import ./crafts { craft_with, rear_engine }

test "an engine off to one side swings the nose to the other" {
  craft = craft_with([rear_engine(0.5, 0.0)])
  motion = craft.motion(craft.full_power())
  expect (motion.spin - vec3(0.0, -1.0, 0.0)).length() < 1e-12
  expect motion.spin.cross(craft.nose).x < 0.0
}

test "straight means at most a degree in ten seconds" {
  (offset, is_straight) = each((0.0, true), (0.000174, true), (0.000175, false))
  craft = craft_with([rear_engine(offset, 0.0)])
  expect craft.flies_straight(craft.motion([full_throttle])) == is_straight
  expect (crafts.plain_turn(craft.body, craft.thrusters, [1.0]) <= 1.0) == is_straight
}

test "straight means a push within a degree of the nose" {
  (degrees, is_straight) = each((0.99, true), (1.01, false))
  force = vec3(degrees.to_radians().sin(), 0.0, degrees.to_radians().cos())
  craft = craft_with([Thruster { at: -force, force }])
  expect craft.flies_straight(craft.motion([full_throttle])) == is_straight
}

test "turning the engines down or off isn't a cure" {
  craft = craft_with([rear_engine(0.5, 0.0)])
  expect not craft.is_steady(craft.motion([each(0, 1, 1_000_000, 100_000_000)]))
}

test "a slanted push through the balance point slides, but doesn't spin" {
  craft = craft_with([Thruster { at: vec3(-1.0, 0.0, -1.0), force: vec3(500.0, 0.0, 500.0) }])
  motion = craft.motion(craft.full_power())
  expect craft.is_steady(motion) and not craft.flies_straight(motion)
  expect craft.slide(motion).to_degrees().is_near(45.0, 1e-9)
}

test "engines for steering and braking are off at full power" {
  others = [vec3(9.0, 0.0, 0.0), vec3(0.0, 0.0, -9.0)].map(force => Thruster {
    at: vec3(0.0, 0.0, 3.0),
    force,
  })

  expect craft_with([rear_engine(0.0, 0.0)] + others).full_power() == [full_throttle, 0, 0]
}

test "side thrusters that add to the thrust don't raise the limit on spin" {
  pair = [1e6, -1e6].map(x => Thruster { at: vec3(0.0, 0.0, 0.0), force: vec3(x, 0.0, 1500.0) })
  craft = craft_with([rear_engine(0.000175, 0.0)] + pair)
  motion = craft.motion([full_throttle; 3])
  expect craft.thrust_share(motion) == 1.3 and not craft.is_steady(motion)
}

test "figures that overflow or underflow are refused" {
  craft = craft_with([rear_engine(0.0, 0.0)])
  engine =
    each(rear_engine(1e300, 0.0), rear_engine(0.0, 0.0, 1e300), rear_engine(0.0, 0.0, 1e-300))
  expect Craft.of(craft.body, craft.nose, [engine]) is none
}

test "a line of thrust that overflows is refused, though the spin doesn't" {
  inertia = space.Mat3.identity<F64>() * 5e86
  heavy = Body { mass: 1e70, center: vec3(0.0, 0.0, 0.0), inertia }
  engines = [rear_engine(-1e232, 0.0, 1e8), rear_engine(1e7, 0.0, 1e69)]
  expect Craft.of(heavy, vec3(0.0, 0.0, 1.0), engines) is none
}
