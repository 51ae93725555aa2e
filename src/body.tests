test "two weights make a dumbbell" {
  dumbbell = Body.point(3.0, vec3(0.0, 0.0, 0.0)).joined(Body.point(1.0, vec3(4.0, 0.0, 0.0)))
  inertia = space.Mat3.from_scale(vec3(0.0, 12.0, 12.0))
  expect dumbbell == Body { mass: 4.0, center: vec3(1.0, 0.0, 0.0), inertia }
  expect dumbbell.placed(2.0, vec3(0.0, 1.0, 0.0))
    == Body { mass: 32.0, center: vec3(2.0, 1.0, 0.0), inertia: inertia * 32.0 }

  expect dumbbell.is_in_range()
  expect not dumbbell.placed(each(1e100, 1e-100), vec3(0.0, 0.0, 0.0)).is_in_range()
}

test "a slanted dumbbell has negative products of inertia" {
  dumbbell = Body.point(1.0, vec3(-1.0, -2.0, 0.0)).joined(Body.point(1.0, vec3(1.0, 2.0, 0.0)))
  expect dumbbell.inertia
    == space.Mat3 { x: vec3(8.0, -4.0, 0.0), y: vec3(-4.0, 2.0, 0.0), z: vec3(0.0, 0.0, 10.0) }
}
