// Writes a burn's throttles as CSV, for a game to load and blend from line to line.
import csv
import ./burn { Burn, Level, full_level }
import ./design { Design, Engine }
import ./figures { is_short_for, trimmed }
import ./flight { Throttle }
import ./schedule { Row, Stretch }
import ./survey { OutOfRange, Surveyed }

// Why a ship that has a full report has no file.
pub type NoFile = no_tank | gaps(List<Stretch>)

pub fn NoFile.message(self) -> Text {
  match self {
    :no_tank => "the ship has no tank, so there's no burn. Give a part a fuel_density"
    :gaps(gaps) => {
      "found no setting that flies straight with {gaps.map(Stretch.span).join(" or ")} of the fuel left"
    }
  }
}

// These have the places to show any level, and any throttle, exactly.
type LevelFraction = Decimal(4)
type ThrottleFraction = Decimal(12)

fn level_cell(level: Level) -> Text {
  claim is_short_for(result.bytes, fixed_point_text(level, 4))

  trimmed(LevelFraction.units(level).text())
}

fn throttle_cell(throttle: Throttle) -> Text {
  claim is_short_for(result.bytes, fixed_point_text(throttle, 12))

  trimmed(ThrottleFraction.units(throttle).text())
}

fn lines_of(engines: [Engine], rows: [Row]) -> Text {
  var out = csv.Writer.for_programs(',', line_ending: :lf)
  out.write_row(["fuel"] + engines.map(engine => engine.name))
  for row in rows {
    out.write_row([level_cell(row.level)] + row.settings.map(throttle_cell))
  }

  out.take_text()
}

// The file can't mark a gap, and a game would blend straight across one. So it takes one table that
// covers the whole burn.
pub fn write(ship: Design, parts: [Surveyed]) -> Text {
  require parts.all(one => one.finding is :measured(_))
  claim if succeeds { last lines_of returned lines and result == lines }

  // A game that follows the file has throttles from full to empty, and flies straight all the way.
  claim before lines_of(engines, rows) {
    last Burn.of(given, measured) returned some(whole)
      and identical((given, measured), (ship, parts))
      and identical(engines, ship.engines[..])
      and schedule.runs_down(rows, full_level, 0)
      and schedule.can_be_followed(whole, rows)
  }

  if not survey.has_tank(parts) { fail NoFile.no_tank }
  whole = Burn.of(ship, parts) else fail OutOfRange {}
  stretches = schedule.plan(whole)
  if stretches is [only] and only.rows is some(rows) { return lines_of(ship.engines, rows) }
  fail NoFile.gaps(stretches.filter(one => one.rows is none))
}
