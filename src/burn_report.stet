// The report's section on the whole burn.
import unicode
import ./ballast { Ballast }
import ./burn { Burn, fuel_left }
import ./design { Engine }
import ./entries { add_entry, degrees, percent, thrust_kept }
import ./schedule { Row }
import ./survey { Tanks }

fn describe_worst(worst: burn.Spin?) -> Text {
  found = worst else return "holds steady all the way"
  "SPINS by up to {degrees(found.rate)}/s², with {fuel_left(found.level)} of the fuel left"
}

pub fn describe_rows(whole: Burn, engines: [Engine], rows: [Row]) -> Text {
  var cells: List<List<Text>> = [["Fuel"] + engines.map(engine => engine.name) + ["Thrust"]]
  for row in rows {
    craft = whole.craft_at(row.level)
    kept = thrust_kept(craft, craft.motion(row.settings))
    cells.push([fuel_left(row.level)] + row.settings.map(percent) + [kept])
  }

  unicode.format_table(cells, List.filled(engines.size + 2, :right))
}

fn describe_lasting_weight(whole: Burn, weights: [(Tanks, Ballast)]) -> Text {
  (tanks, _) = weights.first_where(((_, weight)) => whole.is_steadied_by(weight))
    else return "no suggested weight holds all the way"
  "the weight for tanks {tanks.name} holds all the way"
}

// `weights` has those that the report suggested, with the one for full tanks first.
pub fn add_entries(edit out: Text, whole: Burn, engines: [Engine], weights: [(Tanks, Ballast)]) {
  worst = whole.worst_spin()
  add_entry(edit out, "At full power", describe_worst(worst))
  for stretch in schedule.plan(whole) {
    lines = stretch.rows.map(rows => describe_rows(whole, engines, rows))
      else "found no setting that flies straight"
    add_entry(edit out, stretch.span(), lines)
  }

  if worst is not none {
    add_entry(edit out, "Ballast", describe_lasting_weight(whole, weights))
  }
}
