// Writes the whole report.
import unicode
import ./ballast { Ballast }
import ./body { Body }
import ./burn { Burn, fuel_left }
import ./closure { is_closed }
import ./design { Design, Engine }
import ./figures { figure, is_short_for, rounded, trimmed, triple, vector_figure }
import ./flight { Craft, Motion, Throttle }
import ./mesh { Vec }
import ./omissions { Omission }
import ./part_report { position_places, quoted }
import ./schedule { Row }
import ./survey { OutOfRange, Surveyed, Tanks }
import ./throttles

// `is_complete` is false if a part couldn't be measured.
pub data Report { text: Text, is_complete: Bool }

// Adds some lines, with a label beside the first.
fn add_entry(edit out: Text, label: Str, lines: Str) {
  for index, line in lines.lines() {
    out.add("  {(if index == 0 { label } else { "" }).pad_end(16)}{line}\n")
  }
}

fn add_mass_figures(edit out: Text, ship: Body) {
  add_entry(edit out, "Mass", "{figure(ship.mass)} kg")
  add_entry(edit out, "Balance point", "{triple(ship.center, position_places(ship))} m")

  inertia = ship.inertia
  places = figures.places_for(max(inertia.x.x, max(inertia.y.y, inertia.z.z)), 6)
  var rows = [inertia.x, inertia.y, inertia.z].map(row => {
    [row.x, row.y, row.z].map(entry => rounded(entry, places))
  })

  rows[0].push("kg·m²")
  add_entry(edit out, "Inertia", unicode.format_table(rows, [:right, :right, :right]))
}

// Names the axes that a direction mostly follows, as in "+x and -y".
fn heading(direction: Vec) -> Text {
  var words = List<Text>()
  for axis, name in ["x", "y", "z"] {
    along = direction.component(axis)
    if along.abs() < direction.max_abs_component() / 3.0 { continue }
    words.push(if along > 0.0 { "+{name}" } else { "-{name}" })
  }

  words.join(" and ")
}

fn degrees(radians: F64) -> Text { "{figure(radians.to_degrees(), 3)}°" }

fn describe_slide(craft: Craft, motion: Motion) -> Text {
  sideways = motion.force - craft.nose * motion.force.dot(craft.nose)
  "slides {degrees(craft.slide(motion))} off its nose, toward {heading(sideways)}"
}

fn describe_spin(craft: Craft, spin: Vec) -> Text {
  swing = spin.cross(craft.nose)
  roll = spin.dot(craft.nose).abs()
  var effects = List<Text>()
  if swing.length() >= roll / 3.0 { effects.push("the nose swings toward {heading(swing)}") }
  if roll >= swing.length() / 3.0 { effects.push("the ship rolls") }
  "SPINS by {degrees(spin.length())}/s²: {effects.join(", and ")}\n"
    + "about x, y and z, that's {vector_figure(spin.map(F64.to_degrees), 3)}°/s²"
}

fn describe_flight(craft: Craft, motion: Motion) -> Text {
  if not craft.is_steady(motion) {
    slides = craft.slide(motion) > flight.max_slide
    slide = if slides { "\nIt also {describe_slide(craft, motion)}." } else { "" }
    return describe_spin(craft, motion.spin) + slide
  }

  spin = "{rounded(motion.spin.length().to_degrees(), 4)}°/s² of spin"
  if craft.flies_straight(motion) { return "flies straight, with {spin}" }
  "holds steady, with {spin}, but {describe_slide(craft, motion)}"
}

// Ten places of a percentage show a throttle exactly.
type Percentage = Decimal(10)

fn percent(throttle: Throttle) -> Text {
  claim result.ends_with("%")
  claim is_short_for(result.bytes[..result.size - 1], fixed_point_text(throttle, 10))

  "{trimmed(Percentage.units(throttle).text())}%"
}

fn throttle_rows(engines: [Engine], settings: [Throttle]) -> List<List<Text>> {
  claim result.size == engines.size
  claim every index, row in result { row == [engines[index].name, percent(settings[index])] }

  List.filled_by(engines.size, index => {
    row: List<Text> = [engines[index].name, percent(settings[index])]
    row
  })
}

fn thrust_kept(craft: Craft, motion: Motion) -> Text {
  "{rounded(100.0 * craft.thrust_share(motion), 1)}%"
}

fn describe_settings(craft: Craft, engines: [Engine], settings: [Throttle]) -> Text {
  claim result.starts_with(unicode.format_table(throttle_rows(engines, settings), [:left, :right]))

  motion = craft.motion(settings)
  unicode.format_table(throttle_rows(engines, settings), [:left, :right])
    + "That keeps {thrust_kept(craft, motion)} of the thrust, and {describe_flight(craft, motion)}."
}

const no_settings = "found no setting that helps"

fn describe_throttles(craft: Craft, engines: [Engine]) -> Text {
  // Settings that were found are only held back if they'd change nothing that matters.
  claim if throttles.suggest(craft) is some(settings)
      and (craft.spins() or craft.flies_straight(craft.motion(settings))) {
    result == describe_settings(craft, engines, settings)
  } else {
    result == no_settings
  }

  settings = throttles.suggest(craft) else return no_settings
  if not craft.spins() and not craft.flies_straight(craft.motion(settings)) { return no_settings }
  describe_settings(craft, engines, settings)
}

// The numbers are printed in full, since they're the ones that were checked.
fn describe_ballast(weight: Ballast, parts: [Surveyed]) -> Text {
  at = [weight.at.x, weight.at.y, weight.at.z].map(number => number.without_exponent()).join(", ")
  part = quoted(parts[weight.part].part.name)
  "{weight.mass.without_exponent()} kg at ({at}) m, on {part}, stops the spin at full power."
}

data State { tanks: Tanks, craft: Craft }

// Says how a weight that was found for one state suits another.
fn describe_fit(weight: Ballast, other: State) -> Text {
  tanks = other.tanks.name
  if ballast.steadies(other.craft, weight) { return "It works with the tanks {tanks} too." }
  warning = "But the ship would spin with the tanks {tanks}"

  // A twist that uses up much of the allowed spin can cause this, wherever the fuel is.
  twist = ballast.load(other.craft, weight)?.twist()
  if twist is some(spin) and spin > flight.max_spin / 2.0 { return "{warning}." }
  "{warning}: the fuel is off the line of thrust."
}

// Ballast stays where it's bolted as the fuel burns, so this also says how it suits the other
// state. It returns any weight that the advice names.
fn advise_on_ballast(state: State, states: [State], parts: [Surveyed]) -> (Text, Ballast?) {
  others = states.filter(other => other.tanks != state.tanks)
  weight = ballast.suggest(state.craft, parts, others.map(other => other.craft))
    else return ("found no spot on the ship that helps. Move or aim the engines.", none)
  var advice = describe_ballast(weight, parts)
  for other in others { advice.add("\n{describe_fit(weight, other)}") }

  (advice, weight)
}

// Returns the fewest places of the line of thrust that are enough to move the engines by.
fn places_to_move_by(craft: Craft) -> Int? {
  fewest = position_places(craft.body)
  for places in fewest..fewest + 12 {
    shown = craft.thrust_line_offset().map(number => figures.shortened(number, places))
    if craft.with_engines_moved(-shown) is some(moved) and not moved.spins() { return places }
  }

  none
}

fn describe_line_of_thrust(craft: Craft) -> Text {
  places = places_to_move_by(craft)
  miss = triple(craft.thrust_line_offset(), places else position_places(craft.body))
  line = "passes {miss} m from the balance point"
  if places is not none { return line }
  "{line}\nMoving that line won't stop the spin: the engines twist the ship around it."
}

fn add_flight(edit out: Text, craft: Craft, engines: [Engine]) {
  motion = craft.motion(craft.full_power())
  forward = motion.force.dot(craft.nose)
  acceleration = figure(forward / craft.body.mass, 3)
  add_entry(edit out, "Thrust", "{figure(forward)} N, for {acceleration} m/s²")
  add_entry(edit out, "At full power", describe_flight(craft, motion))
  if craft.flies_straight(motion) { return }

  add_entry(edit out, "Line of thrust", describe_line_of_thrust(craft))
  add_entry(edit out, "Throttles", describe_throttles(craft, engines))
}

fn describe_worst(worst: burn.Spin?) -> Text {
  found = worst else return "holds steady all the way"
  "SPINS by up to {degrees(found.rate)}/s², with {fuel_left(found.level)} of the fuel left"
}

fn describe_rows(whole: Burn, engines: [Engine], rows: [Row]) -> Text {
  var cells: List<List<Text>> = [["Fuel"] + engines.map(engine => engine.name) + ["Thrust"]]
  for row in rows {
    craft = whole.craft_at(row.level)
    kept = thrust_kept(craft, craft.motion(row.settings))
    cells.push([fuel_left(row.level)] + row.settings.map(percent) + [kept])
  }

  unicode.format_table(cells, List.filled(engines.size + 2, :right))
}

fn describe_lasting_weight(whole: Burn, weights: [(Tanks, Ballast)]) -> Text {
  (tanks, _) = weights.first_where(((_, weight)) => whole.is_steadied_by(weight))
    else return "no suggested weight holds all the way"
  "the weight for tanks {tanks.name} holds all the way"
}

// `weights` has those that the report suggested, with the one for full tanks first.
fn add_burn(edit out: Text, whole: Burn, engines: [Engine], weights: [(Tanks, Ballast)]) {
  worst = whole.worst_spin()
  out.add("\nWhole burn\n")
  add_entry(edit out, "At full power", describe_worst(worst))
  for stretch in schedule.plan(whole) {
    lines = stretch.rows.map(rows => describe_rows(whole, engines, rows))
      else "found no setting that flies straight"
    add_entry(edit out, stretch.span(), lines)
  }

  if worst is not none {
    add_entry(edit out, "Ballast", describe_lasting_weight(whole, weights))
  }
}

spec fn is_whole_ship(craft: Craft, ship_design: Design, parts: [Surveyed]) -> Bool {
  identical(craft.nose, ship_design.nose())
    and identical(craft.thrusters, flight.thrusters_of(ship_design))
    and any tanks: Tanks {
      survey.whole_ship(parts, tanks) is some(ship) and identical(craft.body, ship)
    }
}

const no_figures = "\nThe ship can't be balanced until every part has a volume.\n"

pub fn write(
  ship_design: Design,
  parts: [Surveyed],
  left_out: [Omission],
  shows_burn: Bool = false,
) -> Report {
  // No part of the ship is left out.
  require parts.map(one => one.part) == ship_design.parts

  claim if succeeds {
    result.is_complete == (not parts.is_empty() and parts.all(one => one.finding is :measured(_)))
  }

  // One open part is enough to leave the ship with no figures and no advice.
  claim if any one in parts { not is_closed(one.surface) } { succeeds and not result.is_complete }
  claim if succeeds and not result.is_complete {
    result.text == part_report.describe(parts, left_out) + no_figures
  }

  claim if succeeds {
    every one in parts { part_report.names_open_edges(result.text, one) }
  }

  // The only throttles that it prints outside a table are one for each engine, from off to full,
  // that stop the spin.
  claim never uses percent except [describe_settings, describe_rows]
  claim before describe_settings(craft, engines, settings) {
    is_whole_ship(craft, ship_design, parts)
      and identical(engines, ship_design.engines[..])
      and settings.size == engines.size
      and (every throttle in settings { 0 <= throttle <= flight.full_throttle })
      and craft.is_steady(craft.motion(settings))
  }

  // The only tables that it prints are for this ship's burn, and fly straight at every level.
  claim before describe_rows(whole, engines, rows) {
    last Burn.of(given, measured) returned some(found)
      and identical((given, measured, found), (ship_design, parts, whole))
      and identical(engines, ship_design.engines[..])
      and schedule.can_be_followed(whole, rows)
  }

  claim before describe_ballast(weight, _) {
    last ballast.suggest(craft, _, _) returned some(found)
      and identical(found, weight)
      and is_whole_ship(craft, ship_design, parts)
      and ballast.steadies(craft, weight)
  }

  var text = part_report.describe(parts, left_out), states = List<State>()
  has_tank = survey.has_tank(parts)
  thrusters = flight.thrusters_of(ship_design)
  for tanks in Tanks.all {
    if tanks is :full and not has_tank { continue }
    ship = survey.whole_ship(parts, tanks) else {
      text.add(no_figures)
      return Report { text, is_complete: false }
    }

    craft = Craft.of(ship, ship_design.nose(), thrusters) else fail OutOfRange {}
    states.push(State { tanks, craft })
  }

  var weights = List<(Tanks, Ballast)>()
  for state in states {
    text.add(
      if has_tank { "\nTanks {state.tanks.name}\n" } else { "\nWhole ship, with no tanks\n" }
    )
    add_mass_figures(edit text, state.craft.body)
    add_flight(edit text, state.craft, ship_design.engines)
    if state.craft.spins() {
      (advice, weight) = advise_on_ballast(state, states, parts)
      add_entry(edit text, "Ballast", advice)
      if weight is some(found) { weights.push((state.tanks, found)) }
    }
  }

  if shows_burn and has_tank {
    whole = Burn.of(ship_design, parts) else fail OutOfRange {}
    add_burn(edit text, whole, ship_design.engines, weights)
  }

  Report { text, is_complete: true }
}
