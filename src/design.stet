// A ship as its ship.json describes it, in meters, kilograms and newtons.
import json { Json }
import vectors { vec3 }
import ./mesh { Vec }

type Name = Text where not it.is_blank(), "can't be blank"
type Positive = F64 where 0.0 < it <= F64.max_value(), "must be more than 0"
type Drain = F64 where it >= 1.0 and it == it.floor(), "must be a whole number from 1 up"
type Place = [F64; 3] where it.all(number => number.is_finite())

type Direction = [F64; 3]
  where it.all(number => number.is_finite()) and it.any(number => number != 0.0),
    "can't be all zeros"

pub data Part is Json {
  name: Name,
  mesh: Text,                      // a file in the ship's folder
  object: Name? = none,            // one object or group of that file, in place of all of it
  density: Positive,               // with no fuel in it
  fuel_density: Positive? = none,  // what a full tank adds to `density`
  drain: Drain?? = none,           // a null is kept apart from a missing field, to be refused
  scale: Positive = 1.0,           // meters for each unit of the mesh
  at: Place = [0.0, 0.0, 0.0],     // where the mesh's origin goes
}

// Tanks with lower numbers run dry first.
pub fn Part.drain_order(self) -> F64 {
  if @drain is some(some(number)) { number } else { 1.0 }
}

pub data Engine is Json {
  name: Name,
  at: Place,
  thrust: Positive,
  pushes: Direction? = none,  // the way that it pushes the ship, if that isn't forward
}

pub data Design is Json { forward: Direction, parts: List<Part>, engines: List<Engine> }

// What's wrong with a ship.json.
pub data Mistake { message: Text }

pub fn vector(numbers: [F64; 3]) -> Vec { vec3(numbers[0], numbers[1], numbers[2]) }

fn unit_vector(direction: Direction) -> Vec {
  // The first division keeps the squares in a length from overflowing or underflowing.
  shrunk = vector(direction) / vector(direction).max_abs_component()
  shrunk / shrunk.length()
}

pub fn Design.nose(self) -> Vec { unit_vector(@forward) }

// The force of an engine at full power.
pub fn Design.force_of(self, engine: Engine) -> Vec {
  unit_vector(engine.pushes else @forward) * engine.thrust
}

// The sine of 0.1°, and a hair more, so that rounding can't tip an engine that's at just that.
const least_forward = (0.1).to_radians().sin() + 1e-12

// Main engines are aimed over 0.1° forward of sideways. The others are for steering or braking.
pub fn is_main_engine(force: Vec, nose: Vec) -> Bool {
  shrunk = force / force.max_abs_component()
  shrunk.dot(nose) > least_forward * shrunk.length()
}

fn check_names(kind: Str, names: [Text]) {
  var seen = Set<Text>()
  for name in names {
    if seen.has(name) { fail Mistake { message: "two {kind} are named \"{name}\"" } }
    seen.add(name)
  }
}

fn check_drain(position: Int, part: Part) {
  given = part.drain else return
  field = "\"parts[{position}].drain\""
  if given is none {
    fail Mistake { message: "{field}: must be a whole number from 1 up" }
  }

  if part.fuel_density is none {
    fail Mistake { message: "{field}: is only for a tank, which has a fuel_density" }
  }
}

pub fn parse(file: [u8]) -> Design {
  design = json.decode_strict<Design>(file, accepts_non_finite: false) catch e {
    fail Mistake { message: "{e}" }
  }

  if design.parts.is_empty() { fail Mistake { message: "the ship has no parts" } }
  for position, part in design.parts { check_drain(position, part) }
  check_names("parts", design.parts.map(part => part.name))
  check_names("engines", design.engines.map(engine => engine.name))
  if not design.engines.any(engine => is_main_engine(design.force_of(engine), design.nose())) {
    fail Mistake { message: "no engine pushes the ship forward" }
  }

  design
}
