import random
import ./design { Design }
import ./tankers { any_tanker, burn_of, hull_at, tank_at, tanker }

// Each stretch's ends, and whether it has a table.
fn outline(ship: Design) -> List<(Int, Int, Bool)> {
  plan(burn_of(ship)).map(one => (Int(one.start), Int(one.end), one.rows is not none))
}

// With two tanks of one size, the balance point is farthest out at 50%. There it's at 0.4 m.
fn seesaw(reach: F64, first_fuel: F64 = 400.0) -> Design {
  tanks = [tank_at(-1.5, first_fuel, 1), tank_at(1.5, 400.0, 2)]
  tanker([hull_at(0.0)] + tanks, [-reach, reach], 50_000.0)
}

test "a whole percentage that has no throttles makes a gap on both sides" {
  expect outline(seesaw(0.39997)) == [(10_000, 5100, true), (5100, 4900, false), (4900, 0, true)]
  expect outline(seesaw(0.4001)) == [(10_000, 0, true)]
}

test "one level without throttles makes its 1% a gap" {
  // The first tank runs dry at 50.25%.
  expect outline(seesaw(0.39997, 400.0 * 4975.0 / 5025.0))
    == [(10_000, 5100, true), (5100, 5000, false), (5000, 0, true)]
}

test "a gap can come first, and throttles that slide don't count" {
  var ship = tanker([hull_at(0.0), tank_at(0.0, 500.0)], [0.0])
  ship.parts.push(design.Part { ..tank_at(1.0, 500.0), density: 1e-9 })
  ship.engines.push(design.Engine {
    name: "side",
    at: [0.0, 0.0, 2.0],
    thrust: 5000.0,
    pushes: [-1.0, 0.0, 0.0],
  })

  // The slide is 1° with 38 kg in the second tank, which is 7.9%.
  expect outline(ship) == [(10_000, 700, false), (700, 0, true)]
  expect throttles.suggest(burn_of(ship).craft_at(5000)) is not none
}

fn is_found(whole: Burn, level: Level) -> Bool {
  craft = whole.craft_at(level)
  throttles.suggest(craft) is some(settings) and craft.flies_straight(craft.motion(settings))
}

fn settings_at(whole: Burn, level: Level) -> List<Throttle> {
  craft = whole.craft_at(level)
  if not is_found(whole, level) { return craft.full_power() }
  throttles.suggest(craft) else panic("they were found")
}

// The levels of the rows from `upper` down to just above `lower`. A row goes halfway between any
// two whose blend doesn't fly straight.
fn plain_levels(whole: Burn, upper: Level, lower: Level) -> List<Level> {
  (from, to) = (settings_at(whole, upper), settings_at(whole, lower))
  for level in lower..=upper {
    blend = List.filled_by(from.size, index => {
      Throttle(to[index] + (from[index] - to[index]) * (level - lower) / (upper - lower))
    })

    craft = whole.craft_at(level)
    if craft.flies_straight(craft.motion(blend)) { continue }
    middle = (upper + lower) / 2
    return plain_levels(whole, upper, middle) + plain_levels(whole, middle, lower)
  }

  [upper]
}

test "the stretches and rows are just those that the rules call for" (seed: u32) {
  var rng = random.new(seed)
  whole = burn_of(any_tanker(edit rng))
  stretches = plan(whole)
  expect stretches[0].start == full_level and stretches.last()?.end == 0
  for index, stretch in stretches {
    Stretch { start, end, .. } = stretch
    expect start > end and end % 100 == 0
    if index > 0 {
      above = stretches[index - 1]
      expect above.end == start and (above.rows is none) != (stretch.rows is none)
    }

    rows = stretch.rows else {
      for low in end..start by 100 {
        expect List.filled_by(101, step => Level(low + step)).any(one => not is_found(whole, one))
      }

      continue
    }

    fixed = [start] + whole.dry_levels.reversed().filter(level => end < level < start) + [end]
    levels = List.filled_by(fixed.size - 1, at => plain_levels(whole, fixed[at], fixed[at + 1]))
    expect rows.map(row => row.level) == levels.flatten() + [end]
    expect rows.all(row => row.settings == settings_at(whole, row.level))
  }
}

// The search can miss settings that use the last 1% of a limit, even if those are full power.
fn check_edge_of_steady(seed: u32) {
  var rng = random.new(seed)
  var places = List.filled_by(1 + rng.below(4), _ => 2.0 * rng.float() - 1.0)
  places.push(-places.sum())
  var ship = tanker([hull_at(0.0), tank_at(0.0, 1e-6)], places)

  // The ship's inertia is 675 kg·m² about each axis.
  miss = (0.99 + 0.0099 * rng.float()) * flight.max_spin * 675.0 / (5000.0 * F64(places.size))
  for edit engine in ship.engines { engine.at = [engine.at[0], miss, -3.0] }
  expect burn_of(ship).worst_spin() is none
  expect outline(ship) == [(10_000, 0, true)]
}

test "a ship that flies straight at full power has no gap" (seed: u32) {
  check_edge_of_steady(seed)
}

test "full power is used where the search finds nothing" { check_edge_of_steady(4) }
