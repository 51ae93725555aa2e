// These tests read the tables back out of the report's text, and fly them by plain physics.
import random
import vectors { vec3 }
import ./crafts { plain_turn }
import ./design { Design, Part }
import ./flight
import ./report
import ./survey { OutOfRange }
import ./tankers { any_tanker, hull_at, plain_ship, tank_at, tanker }

fn report_on(ship: Design) -> Text {
  report.write(ship, tankers.surveyed(ship), [], shows_burn: true).text
}

// A stretch as a game would read it. Each row has its level, and then its throttles from 0 to 1.
data Printed { start: Int, end: Int, rows: List<(Int, List<F64>)> }

fn level_in(word: Str) -> Int {
  (100.0 * (word.trim_suffix("%").to_float() else panic("it's a level"))).round().to_int()
    else panic("it's finite")
}

fn printed_stretches(text: Str) -> List<Printed> {
  section = text.cut_text("Whole burn\n").1 else panic("there's no burn")
  var stretches = List<Printed>()
  for line in section.lines() {
    words = line.words().list()
    if not words[0].ends_with("%") { continue }
    if words[1] == "to" {
      stretches.push(Printed { start: level_in(words[0]), end: level_in(words[2]), rows: [] })
      expect words[3] == "Fuel" or line.ends_with("found no setting that flies straight")
      continue
    }

    settings = words[1..words.size - 1].map(word => {
      (word.trim_suffix("%").to_float() else panic("it's a throttle")) / 100.0
    })

    stretches[stretches.size - 1].rows.push((level_in(words[0]), settings))
  }

  stretches
}

// Flies the ship at every level that has a table, by plain physics.
fn follow_tables(ship: Design) {
  thrusters = flight.thrusters_of(ship)
  full_thrust = thrusters.sum(one => one.force.z)
  var reached = 10_000
  for Printed { start, end, rows } in printed_stretches(report_on(ship)) {
    expect start == reached
    reached = end
    if rows.is_empty() { continue }
    expect rows[0].0 == start and rows[rows.size - 1].0 == end
    for at in 1..rows.size {
      ((upper, from), (lower, to)) = (rows[at - 1], rows[at])
      expect upper > lower
      for level in lower..=upper {
        share = F64(level - lower) / F64(upper - lower)
        blend = List.filled_by(from.size, index => to[index] + (from[index] - to[index]) * share)
        var pushed = vec3(0.0, 0.0, 0.0)
        for index, one in thrusters { pushed += one.force * blend[index] }
        expect blend.all(setting => 0.0 <= setting <= 1.0)
        expect plain_turn(plain_ship(ship, level), thrusters, blend) <= pushed.z / full_thrust
        expect pushed.xy().length() <= pushed.z * (1.0).to_radians().tan()
      }
    }
  }

  expect reached == 0
}

test "a game that follows the printed tables flies straight at every level" (seed: u32) {
  var rng = random.new(seed)
  follow_tables(any_tanker(edit rng))
}

type Exponent = Int where -300 <= it <= 300

test "extreme tanks give a burn or a refusal, and never NaN" (
  exponents: [Exponent; 4],
  is_mild: Bool,
) {
  sizes = exponents.map(exponent => (10.0).powi(if is_mild { exponent / 30 } else { exponent }))
  tanks = [tank_at(-0.5, sizes[0], 1), tank_at(sizes[1], sizes[2], 2)]
  text = report_on(tanker([hull_at(0.1)] + tanks, [-1.0, 1.0], sizes[3])) catch OutOfRange(_) {
    return
  }

  expect not text.lower_ascii().contains("nan") and not text.contains("inf")
}

test "a weight that works both full and empty can fail in between" {
  tanks = [tank_at(-1.5, 400.0, 1), tank_at(1.5, 400.0, 2)]
  text = report_on(tanker([hull_at(0.25)] + tanks, [0.0]))
  expect text.count("It works with the tanks") == 2
  expect text.ends_with("  Ballast         no suggested weight holds all the way\n")
}

// Fuel that's a hair off the line of thrust matters less while the tank is full, since the ship is
// then harder to turn.
test "the weight for empty tanks is named if only it holds" {
  tank = Part { ..tank_at(0.0, 800.0), at: [1.8e-4, 0.0, 1.5] }
  text = report_on(tanker([hull_at(0.25), tank], [0.0], 10_000.0))
  expect text.contains("But the ship would spin with the tanks empty")
  expect text.ends_with("  Ballast         the weight for tanks empty holds all the way\n")
}
