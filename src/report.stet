// Puts the report's sections together.
import ./advice { State, describe_ballast, describe_settings }
import ./ballast { Ballast }
import ./burn { Burn }
import ./burn_report { describe_rows }
import ./closure { is_closed }
import ./design { Design }
import ./entries { percent }
import ./flight { Craft }
import ./omissions { Omission }
import ./part_report
import ./schedule
import ./survey { OutOfRange, Surveyed, Tanks }

// `is_complete` is false if a part couldn't be measured.
pub data Report { text: Text, is_complete: Bool }

spec fn is_whole_ship(craft: Craft, ship_design: Design, parts: [Surveyed]) -> Bool {
  identical(craft.nose, ship_design.nose())
    and identical(craft.thrusters, flight.thrusters_of(ship_design))
    and any tanks: Tanks {
      survey.whole_ship(parts, tanks) is some(ship) and identical(craft.body, ship)
    }
}

const no_figures = "\nThe ship can't be balanced until every part has a volume.\n"

pub fn write(
  ship_design: Design,
  parts: [Surveyed],
  left_out: [Omission],
  shows_burn: Bool = false,
) -> Report {
  // No part of the ship is left out.
  require parts.map(one => one.part) == ship_design.parts

  claim if succeeds {
    result.is_complete == (not parts.is_empty() and parts.all(one => one.finding is :measured(_)))
  }

  // One open part is enough to leave the ship with no figures and no advice.
  claim if any one in parts { not is_closed(one.surface) } { succeeds and not result.is_complete }
  claim if succeeds and not result.is_complete {
    result.text == part_report.describe(parts, left_out) + no_figures
  }

  claim if succeeds {
    every one in parts { part_report.names_open_edges(result.text, one) }
  }

  // The only throttles that it prints outside a table are one for each engine, from off to full,
  // that stop the spin.
  claim never uses percent except [describe_settings, describe_rows]
  claim before describe_settings(craft, engines, settings) {
    is_whole_ship(craft, ship_design, parts)
      and identical(engines, ship_design.engines[..])
      and settings.size == engines.size
      and (every throttle in settings { 0 <= throttle <= flight.full_throttle })
      and craft.is_steady(craft.motion(settings))
  }

  // The only tables that it prints are for this ship's burn, and fly straight at every level.
  claim before describe_rows(whole, engines, rows) {
    last Burn.of(given, measured) returned some(found)
      and identical((given, measured, found), (ship_design, parts, whole))
      and identical(engines, ship_design.engines[..])
      and schedule.can_be_followed(whole, rows)
  }

  claim before describe_ballast(weight, _) {
    last ballast.suggest(craft, _, _) returned some(found)
      and identical(found, weight)
      and is_whole_ship(craft, ship_design, parts)
      and ballast.steadies(craft, weight)
  }

  var text = part_report.describe(parts, left_out), states = List<State>()
  has_tank = survey.has_tank(parts)
  thrusters = flight.thrusters_of(ship_design)
  for tanks in Tanks.all {
    if tanks is :full and not has_tank { continue }
    ship = survey.whole_ship(parts, tanks) else {
      text.add(no_figures)
      return Report { text, is_complete: false }
    }

    craft = Craft.of(ship, ship_design.nose(), thrusters) else fail OutOfRange {}
    states.push(State { tanks, craft })
  }

  var weights = List<(Tanks, Ballast)>()
  for state in states {
    text.add(
      if has_tank { "\nTanks {state.tanks.name}\n" } else { "\nWhole ship, with no tanks\n" }
    )
    weight = advice.add_entries(edit text, state, states, parts, ship_design.engines)
    if weight is some(found) { weights.push((state.tanks, found)) }
  }

  if shows_burn and has_tank {
    whole = Burn.of(ship_design, parts) else fail OutOfRange {}
    text.add("\nWhole burn\n")
    burn_report.add_entries(edit text, whole, ship_design.engines, weights)
  }

  Report { text, is_complete: true }
}
