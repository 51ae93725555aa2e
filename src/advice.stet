// The report's section on the ship with its tanks full or empty: how it flies, and what would help.
import unicode
import ./ballast { Ballast }
import ./body { Body }
import ./design { Engine }
import ./entries { add_entry, degrees, percent, thrust_kept }
import ./figures { figure, rounded, triple, vector_figure }
import ./flight { Craft, Motion, Throttle }
import ./mesh { Vec }
import ./part_report { position_places, quoted }
import ./survey { Surveyed, Tanks }
import ./throttles

fn add_mass_figures(edit out: Text, ship: Body) {
  add_entry(edit out, "Mass", "{figure(ship.mass)} kg")
  add_entry(edit out, "Balance point", "{triple(ship.center, position_places(ship))} m")

  inertia = ship.inertia
  places = figures.places_for(max(inertia.x.x, max(inertia.y.y, inertia.z.z)), 6)
  var rows = [inertia.x, inertia.y, inertia.z].map(row => {
    [row.x, row.y, row.z].map(entry => rounded(entry, places))
  })

  rows[0].push("kg·m²")
  add_entry(edit out, "Inertia", unicode.format_table(rows, [:right, :right, :right]))
}

// Names the axes that a direction mostly follows, as in "+x and -y".
fn heading(direction: Vec) -> Text {
  var words = List<Text>()
  for axis, name in ["x", "y", "z"] {
    along = direction.component(axis)
    if along.abs() < direction.max_abs_component() / 3.0 { continue }
    words.push(if along > 0.0 { "+{name}" } else { "-{name}" })
  }

  words.join(" and ")
}

fn describe_slide(craft: Craft, motion: Motion) -> Text {
  sideways = motion.force - craft.nose * motion.force.dot(craft.nose)
  "slides {degrees(craft.slide(motion))} off its nose, toward {heading(sideways)}"
}

fn describe_spin(craft: Craft, spin: Vec) -> Text {
  swing = spin.cross(craft.nose)
  roll = spin.dot(craft.nose).abs()
  var effects = List<Text>()
  if swing.length() >= roll / 3.0 { effects.push("the nose swings toward {heading(swing)}") }
  if roll >= swing.length() / 3.0 { effects.push("the ship rolls") }
  "SPINS by {degrees(spin.length())}/s²: {effects.join(", and ")}\n"
    + "about x, y and z, that's {vector_figure(spin.map(F64.to_degrees), 3)}°/s²"
}

fn describe_flight(craft: Craft, motion: Motion) -> Text {
  if not craft.is_steady(motion) {
    slides = craft.slide(motion) > flight.max_slide
    slide = if slides { "\nIt also {describe_slide(craft, motion)}." } else { "" }
    return describe_spin(craft, motion.spin) + slide
  }

  spin = "{rounded(motion.spin.length().to_degrees(), 4)}°/s² of spin"
  if craft.flies_straight(motion) { return "flies straight, with {spin}" }
  "holds steady, with {spin}, but {describe_slide(craft, motion)}"
}

fn throttle_rows(engines: [Engine], settings: [Throttle]) -> List<List<Text>> {
  claim result.size == engines.size
  claim every index, row in result { row == [engines[index].name, percent(settings[index])] }

  List.filled_by(engines.size, index => {
    row: List<Text> = [engines[index].name, percent(settings[index])]
    row
  })
}

pub fn describe_settings(craft: Craft, engines: [Engine], settings: [Throttle]) -> Text {
  claim result.starts_with(unicode.format_table(throttle_rows(engines, settings), [:left, :right]))

  motion = craft.motion(settings)
  unicode.format_table(throttle_rows(engines, settings), [:left, :right])
    + "That keeps {thrust_kept(craft, motion)} of the thrust, and {describe_flight(craft, motion)}."
}

const no_settings = "found no setting that helps"

fn describe_throttles(craft: Craft, engines: [Engine]) -> Text {
  // Settings that were found are only held back if they'd change nothing that matters.
  claim if throttles.suggest(craft) is some(settings)
      and (craft.spins() or craft.flies_straight(craft.motion(settings))) {
    result == describe_settings(craft, engines, settings)
  } else {
    result == no_settings
  }

  settings = throttles.suggest(craft) else return no_settings
  if not craft.spins() and not craft.flies_straight(craft.motion(settings)) { return no_settings }
  describe_settings(craft, engines, settings)
}

// The numbers are printed in full, since they're the ones that were checked.
pub fn describe_ballast(weight: Ballast, parts: [Surveyed]) -> Text {
  at = [weight.at.x, weight.at.y, weight.at.z].map(number => number.without_exponent()).join(", ")
  part = quoted(parts[weight.part].part.name)
  "{weight.mass.without_exponent()} kg at ({at}) m, on {part}, stops the spin at full power."
}

pub data State { tanks: Tanks, craft: Craft }

// Says how a weight that was found for one state suits another.
fn describe_fit(weight: Ballast, other: State) -> Text {
  tanks = other.tanks.name
  if ballast.steadies(other.craft, weight) { return "It works with the tanks {tanks} too." }
  warning = "But the ship would spin with the tanks {tanks}"

  // A twist that uses up much of the allowed spin can cause this, wherever the fuel is.
  twist = ballast.load(other.craft, weight)?.twist()
  if twist is some(spin) and spin > flight.max_spin / 2.0 { return "{warning}." }
  "{warning}: the fuel is off the line of thrust."
}

// Ballast stays where it's bolted as the fuel burns, so this also says how it suits the other
// state. It returns any weight that the advice names.
fn advise_on_ballast(state: State, states: [State], parts: [Surveyed]) -> (Text, Ballast?) {
  others = states.filter(other => other.tanks != state.tanks)
  weight = ballast.suggest(state.craft, parts, others.map(other => other.craft))
    else return ("found no spot on the ship that helps. Move or aim the engines.", none)
  var advice = describe_ballast(weight, parts)
  for other in others { advice.add("\n{describe_fit(weight, other)}") }

  (advice, weight)
}

// Returns the fewest places of the line of thrust that are enough to move the engines by.
fn places_to_move_by(craft: Craft) -> Int? {
  fewest = position_places(craft.body)
  for places in fewest..fewest + 12 {
    shown = craft.thrust_line_offset().map(number => figures.shortened(number, places))
    if craft.with_engines_moved(-shown) is some(moved) and not moved.spins() { return places }
  }

  none
}

fn describe_line_of_thrust(craft: Craft) -> Text {
  places = places_to_move_by(craft)
  miss = triple(craft.thrust_line_offset(), places else position_places(craft.body))
  line = "passes {miss} m from the balance point"
  if places is not none { return line }
  "{line}\nMoving that line won't stop the spin: the engines twist the ship around it."
}

fn add_flight(edit out: Text, craft: Craft, engines: [Engine]) {
  motion = craft.motion(craft.full_power())
  forward = motion.force.dot(craft.nose)
  acceleration = figure(forward / craft.body.mass, 3)
  add_entry(edit out, "Thrust", "{figure(forward)} N, for {acceleration} m/s²")
  add_entry(edit out, "At full power", describe_flight(craft, motion))
  if craft.flies_straight(motion) { return }

  add_entry(edit out, "Line of thrust", describe_line_of_thrust(craft))
  add_entry(edit out, "Throttles", describe_throttles(craft, engines))
}

// Adds the entries for one of the states, and returns any weight that they suggest.
pub fn add_entries(
  edit out: Text,
  state: State,
  states: [State],
  parts: [Surveyed],
  engines: [Engine],
) -> Ballast? {
  add_mass_figures(edit out, state.craft.body)
  add_flight(edit out, state.craft, engines)
  if not state.craft.spins() { return none }
  (lines, weight) = advise_on_ballast(state, states, parts)
  add_entry(edit out, "Ballast", lines)
  weight
}
