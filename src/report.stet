// Writes the whole report.
import unicode
import ./body { Body }
import ./figures { figure, rounded, triple }
import ./part_report { position_places }
import ./survey { Surveyed, Tanks }

// The parts are in range one by one, but the ship's figures overflow or underflow.
pub data OutOfRange {}

// `is_complete` is false if a part couldn't be measured.
pub data Report { text: Text, is_complete: Bool }

// Adds some lines, with a label beside the first.
fn add_entry(edit out: Text, label: Str, lines: Str) {
  for index, line in lines.lines() {
    out.add("  {(if index == 0 { label } else { "" }).pad_end(15)}{line}\n")
  }
}

fn add_mass_figures(edit out: Text, ship: Body) {
  add_entry(edit out, "Mass", "{figure(ship.mass)} kg")
  add_entry(edit out, "Balance point", "{triple(ship.center, position_places(ship))} m")

  inertia = ship.inertia
  places = figures.places_for(max(inertia.x.x, max(inertia.y.y, inertia.z.z)), 6)
  var rows = [inertia.x, inertia.y, inertia.z].map(row => {
    [row.x, row.y, row.z].map(entry => rounded(entry, places))
  })

  rows[0].push("kg·m²")
  add_entry(edit out, "Inertia", unicode.format_table(rows, [:right, :right, :right]))
}

pub fn write(parts: [Surveyed]) -> Report {
  var text = part_report.describe(parts)
  has_tanks = parts.any(one => one.part.fuel_density is not none)
  states: List<Tanks> = if has_tanks { [:full, :empty] } else { [:empty] }
  for tanks in states {
    ship = survey.whole_ship(parts, tanks) else {
      text.add("\nThe ship can't be balanced until every part has a volume.\n")
      return Report { text, is_complete: false }
    }

    if not ship.is_in_range() { fail OutOfRange {} }
    text.add(if has_tanks { "\nTanks {tanks.name}\n" } else { "\nWhole ship, with no tanks\n" })
    add_mass_figures(edit text, ship)
  }

  Report { text, is_complete: true }
}
