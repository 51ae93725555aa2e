// These tests read the advice back out of the report's text, and try it by plain physics.
import random { Rng }
import vectors { vec3 }
import ./crafts { plain_turn }
import ./design { Engine, Part }
import ./flight { Thruster }
import ./mesh { Vec }
import ./plain { Weight }
import ./shapes { Face, ball, cube, moved, surface_of }

fn report_on(faces: [Face], take part: Part, take engines: List<Engine>) -> Text {
  surface = Frozen.of(surface_of(faces))
  parts = [Surveyed(part, surface)]
  write(Design { forward: [0.0, 0.0, 1.0], parts: [part], engines }, parts, []).text
}

fn hull() -> Part { Part { name: "hull", mesh: "hull.stl", density: 400.0 } }

// The numbers on the last line that has this text in it.
fn numbers_beside(text: Str, report: Str) -> List<F64> {
  line = report.lines().last_where(one => one.contains(text)) else panic("{text} is missing")
  line.words().filter_map(word => word.trim_chars(ascii_set("(),%")).to_float())
}

test "the advice works as it's printed" (seed: u32) {
  var rng = random.new(seed)
  faces = ball(5, 7, () => 1.8 + 0.4 * rng.float())
  engines = [("one", -1.0, -0.7), ("two", 1.0, -0.7), ("three", 0.0, 1.0)].map(((name, x, y)) => {
    Engine {
      name: "engine {name}",
      at: [x + 0.2, y, -2.0],
      thrust: 90_000.0 + 20_000.0 * rng.float(),
    }
  })

  report = report_on(faces, hull(), engines)
  thrusters =
    engines.map(one => Thruster { at: design.vector(one.at), force: vec3(0.0, 0.0, one.thrust) })
  weights = plain.weights_of(faces, 400.0)
  expect report.contains("SPINS") and plain_turn(plain.body_of(weights), thrusters, [1.0; 3]) > 1.0

  settings = engines.map(engine => numbers_beside(engine.name, report)[0] / 100.0)
  expect settings.all(setting => 0.0 <= setting <= 1.0) and settings.max() == 1.0
  expect plain_turn(plain.body_of(weights), thrusters, settings) <= 1.0

  [mass, x, y, z] = numbers_beside("Ballast", report) else panic("there's no ballast")
  loaded = plain.body_of(weights + [Weight { mass, at: vec3(x, y, z) }])
  expect plain_turn(loaded, thrusters, [1.0; 3]) <= 1.0
}

fn on_cube(take part: Part, at: [F64; 3], pushes: [F64; 3]) -> Text {
  report_on(cube(-1.0, 1.0), part, [Engine { name: "main", at, thrust: 1000.0, pushes }])
}

test "a balanced ship needs no advice" {
  report = on_cube(hull(), [0.0, 0.0, -1.0], [0.0, 0.0, 1.0])
  expect report.contains("\nWhole ship, with no tanks\n")
  expect report.ends_with("At full power   flies straight, with 0°/s² of spin\n")
}

test "a slide is reported, with or without a spin" {
  steady = on_cube(hull(), [-1.0, 0.0, -1.0], [1.0, 0.0, 1.0])
  expect steady.contains("holds steady, with 0°/s² of spin, but slides 45° off its nose, toward +x")
  expect steady.ends_with("Throttles       found no setting that helps\n")
  expect on_cube(hull(), [-0.9, 0.0, -1.0], [1.0, 0.0, 1.0]).contains("It also slides 45° off")
}

fn with_engine_at(x: F64) -> Text {
  engine = Engine { name: "main", at: [x, 0.0, -1.5], thrust: 300_000.0 }
  report_on(cube(-1.5, 1.5), hull(), [engine])
}

test "moving the engine by the opposite of the line of thrust stops the spin" {
  miss = numbers_beside("Line of thrust", with_engine_at(0.12344))[0]
  expect with_engine_at(0.12344 - miss).contains("flies straight")
}

fn jitter(edit rng: Rng) -> Vec { vec3(rng.float(), rng.float(), rng.float()) - 0.5 }

fn engines_like(thrusters: [Thruster]) -> List<Engine> {
  thrusters.map(one => {
    (at, pushes) = ([one.at.x, one.at.y, one.at.z], [one.force.x, one.force.y, one.force.z])
    Engine { name: "engine", at, thrust: one.force.length(), pushes }
  })
}

// Ships of 10 cm to 100 m, with engines of up to 10,000 g. Only canted engines can twist a ship.
test "moving the engines as it's printed stops the spin, or the report says why not" (seed: u32) {
  var rng = random.new(seed)
  size = (10.0).pow(3.0 * rng.float() - 1.0)
  faces = ball(4, 5, () => size * (0.4 + 0.2 * rng.float()))
  ship = plain.body_of(plain.weights_of(faces, 400.0))
  (thrust, cant) = (ship.mass * (10.0).pow(5.0 * rng.float()), [0.0, 1e-4, 0.3][rng.below(3)])
  thrusters = List.filled_by(3, _ => {
    aim = vec3(0.0, 0.0, 1.0) + jitter(edit rng) * cant
    Thruster { at: jitter(edit rng) * size, force: aim * thrust }
  })

  report = report_on(faces, hull(), engines_like(thrusters))
  if plain_turn(ship, thrusters, [1.0; 3]) <= 1.0 { return }
  [x, y, z] = numbers_beside("Line of thrust", report) else panic("it has three numbers")
  moved = thrusters.map(one => Thruster { ..one, at: one.at - vec3(x, y, z) })
  is_warned = report.contains("the engines twist")
  expect (plain_turn(ship, moved, [1.0; 3]) > 1.0) == is_warned
  expect cant > 0.0 or not is_warned
}

test "a ship that nothing helps is told so" {
  report = on_cube(hull(), [0.0, 2.0, -1.0], [0.0, 0.0, 1.0])
  expect report.contains("the nose swings toward -y\n")
  expect report.contains("passes (0, 2, 0) m from the balance point")
  expect report.contains("found no setting that helps") and report.contains("found no spot")
}

test "ballast is also tried with the tanks the other way" {
  (fuel_density, verdict) = each(
    (1e-6, "It works with the tanks empty too."),
    (800.0, "But the ship would spin with the tanks empty"),
  )

  expect on_cube(Part { ..hull(), fuel_density }, [0.1, 0.0, -1.0], [0.0, 0.0, 1.0])
    .contains(verdict)
}

// A report on a cube, with a smaller one as its tank.
fn with_tank(at: Vec, scale: F64, thrusters: [Thruster]) -> Text {
  tank = Part { ..hull(), name: "tank", density: 50.0, fuel_density: 800.0, scale }
  parts: List<Part> = [hull(), Part { ..tank, at: [at.x, at.y, at.z] }]
  surveyed = parts.map(part => Surveyed(part, Frozen.of(surface_of(cube(-1.0, 1.0)))))
  write(
    Design { forward: [0.0, 0.0, 1.0], parts, engines: engines_like(thrusters) },
    surveyed,
    [],
  ).text
}

test "fuel that's on the line of thrust isn't said to be off it" {
  engine = Thruster { at: vec3(0.0, 0.13, -4.0), force: vec3(0.0, 0.0, 300_000.0) }
  report = with_tank(vec3(0.0, 0.13, -2.5), 0.8, [engine])
  expect not report.contains("the fuel is off")
  expect report.contains("It works with the tanks empty too.")
}

// A twist that's near the limit can spoil ballast for just one state.
fn check_tank_on_the_line(seed: u32) {
  var rng = random.new(seed)
  force = (vec3(0.0, 0.0, 1.0) + jitter(edit rng) * 0.2) * (10.0).pow(4.0 + 4.0 * rng.float())
  engine = Thruster { at: vec3(0.15, 0.0, 0.0) + jitter(edit rng) * 0.1, force }
  (at, scale) = (engine.at - force * (2.0 * rng.float() / force.z), 0.3 + 0.5 * rng.float())
  if seed % 4 == 0 {
    twist = 0.35 + 0.2 * rng.float()
    pair = [1.0, -1.0].map(side => Thruster {
      at: engine.at + vec3(side, 0.0, 0.0),
      force: force + vec3(0.0, side * twist, 0.0),
    })

    expect not with_tank(at, scale, pair).contains("the fuel is off")
    return
  }

  report = with_tank(at, scale, [engine])
  expect report.count("It works with the tanks") == 2
  tank = moved(cube(-1.0, 1.0), point => point * scale + at)
  for line in report.lines().filter(one => one.contains("Ballast")) {
    [mass, x, y, z] = numbers_beside("Ballast", line) else panic("there's no ballast")
    rest = plain.weights_of(cube(-1.0, 1.0), 400.0) + [Weight { mass, at: vec3(x, y, z) }]
    for density in [50.0, 850.0] {
      loaded = plain.body_of(rest + plain.weights_of(tank, density))
      expect plain_turn(loaded, [engine], [1.0]) <= 1.0
    }
  }
}

test "with the tank on the line of thrust, ballast works full and empty" (seed: u32) {
  check_tank_on_the_line(seed)
}

test "the fuel isn't blamed when a twist is a hair under the limit, or over it" {
  check_tank_on_the_line(each(4294901768, 2126186232))
}

type Exponent = Int where -300 <= it <= 300

test "extreme numbers give a report or a refusal, and never NaN" (
  exponents: [Exponent; 5],
  is_mild: Bool,
) {
  sizes = exponents.map(exponent => (10.0).powi(if is_mild { exponent / 15 } else { exponent }))
  part = Part { ..hull(), density: sizes[0], scale: sizes[1] }
  engines = [(-sizes[2], sizes[3]), (sizes[1] / 4.0, sizes[4])].map(((x, thrust)) => {
    Engine { name: "engine", at: [x, 0.0, 0.0], thrust }
  })

  report = report_on(cube(-1.0, 1.0), part, engines) catch OutOfRange(_) { return }
  expect not report.lower_ascii().contains("nan") and not report.contains("inf")
}
