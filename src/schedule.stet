// Splits a burn into tables of throttles that a game can follow, and gaps where none were found.
import parallel
import ./burn { Burn, Level, fuel_left, full_level }
import ./flight { Craft, Throttle }
import ./throttles

pub data Row { level: Level, settings: List<Throttle> }

// It runs down from `start` to `end`, with both included. A gap has no rows.
pub data Stretch { start: Level, end: Level, rows: List<Row>? }

pub fn Stretch.span(self) -> Text { "{fuel_left(@start)} to {fuel_left(@end)}" }

// No throttles that fly straight were found at this level.
data Stuck { level: Level }

// True if the row has a throttle for each engine, from off to full power, and they fly straight.
spec fn is_straight(whole: Burn, row: Row) -> Bool {
  opaque
  craft = whole.craft_at(row.level)
  row.settings.size == craft.thrusters.size
    and (every throttle in row.settings { 0 <= throttle <= flight.full_throttle })
    and craft.flies_straight(craft.motion(row.settings))
}

spec fn is_straight_between(whole: Burn, upper: Row, lower: Row) -> Bool {
  opaque
  every level in lower.level + 1..upper.level {
    blend_flies_straight(whole.craft_at(level), level, upper, lower)
  }
}

pub spec fn runs_down(rows: [Row], start: Level, end: Level) -> Bool {
  rows.size > 0
    and rows[0].level == start
    and rows[rows.size - 1].level == end
    and (every row in rows { end <= row.level <= start })
    and every at in 1..rows.size { rows[at - 1].level > rows[at].level }
}

// True if the ship flies straight at every row, and at every level between two neighbors.
pub spec fn can_be_followed(whole: Burn, rows: [Row]) -> Bool {
  (every row in rows { is_straight(whole, row) })
    and every at in 1..rows.size { is_straight_between(whole, rows[at - 1], rows[at]) }
}

spec fn is_sound(whole: Burn, stretch: Stretch) -> Bool {
  opaque
  rows = stretch.rows else return stretch.start > stretch.end
  stretch.start > stretch.end
    and runs_down(rows, stretch.start, stretch.end)
    and can_be_followed(whole, rows)
}

// True if they run from full down to `end`, and each starts where the one before it ends.
spec fn is_planned(whole: Burn, stretches: [Stretch], end: Level) -> Bool {
  last = stretches.last() else return end == full_level
  stretches[0].start == full_level
    and last.end == end
    and (every at in 1..stretches.size { stretches[at - 1].end == stretches[at].start })
    and every one in stretches { is_sound(whole, one) }
}

fn row_at(whole: Burn, level: Level) -> Row {
  claim if fails Stuck { level: stuck } { stuck == level }
  claim if succeeds { result.level == level and is_straight(whole, result) }

  craft = whole.craft_at(level)
  if throttles.suggest(craft) is some(settings) and craft.flies_straight(craft.motion(settings)) {
    return Row { level, settings }
  }

  // The search can miss settings that are at the very edge of a limit, even full power.
  if craft.flies_straight(craft.motion(craft.full_power())) {
    return Row { level, settings: craft.full_power() }
  }

  fail Stuck { level }
}

fn blend_flies_straight(craft: Craft, level: Level, upper: Row, lower: Row) -> Bool {
  share = F64(upper.level - level) / F64(upper.level - lower.level)
  craft.flies_straight(craft.blended_motion(upper.settings, lower.settings, share))
}

fn blends_well(whole: Burn, upper: Row, lower: Row) -> Bool {
  claim result == is_straight_between(whole, upper, lower)

  for level in lower.level + 1..upper.level {
    if not blend_flies_straight(whole.craft_at(level), level, upper, lower) { return false }
  }

  true
}

// What it takes to fly straight from one row to the next.
type Need = nothing_more | row(Row) | impossible(Stuck)

spec fn is_need_of(whole: Burn, need: Need, upper: Row, lower: Row) -> Bool {
  match need {
    :nothing_more => is_straight_between(whole, upper, lower)
    :row(row) => lower.level < row.level < upper.level and is_straight(whole, row)
    :impossible(stuck) => lower.level < stuck.level < upper.level
  }
}

fn need_between(whole: Burn, upper: Row, lower: Row) -> Need {
  claim is_need_of(whole, result, upper, lower)

  if blends_well(whole, upper, lower) { return :nothing_more }
  :row(row_at(whole, (upper.level + lower.level) / 2) catch stuck { return :impossible(stuck) })
}

// The rows at each end, and where tanks run dry.
fn first_rows(whole: Burn, start: Level, end: Level) -> List<Row> {
  require start > end
  claim if fails Stuck { level } { end <= level <= start }
  claim if succeeds { runs_down(result, start, end) }
  claim if succeeds {
    every row in result { is_straight(whole, row) }
  }

  // Both ends are tried first, since a stretch beside a gap most often fails there.
  var rows: List<Row> = [row_at(whole, start)]
  last = row_at(whole, end)
  for level in reverse whole.dry_levels {
    // The rows so far run down from the start, and stay above the end.
    invariant rows.size > 0 and end < rows[rows.size - 1].level <= start
    invariant runs_down(rows, start, rows[rows.size - 1].level)
    invariant every row in rows { is_straight(whole, row) }

    if end < level < rows[rows.size - 1].level { rows.push(row_at(whole, level)) }
  }

  rows + [last]
}

fn table_for(whole: Burn, start: Level, end: Level) -> List<Row> {
  require start > end
  claim if fails Stuck { level } { end <= level <= start }
  claim if succeeds {
    runs_down(result, start, end) and can_be_followed(whole, result)
  }

  var rows = first_rows(whole, start, end)
  loop {
    invariant runs_down(rows, start, end)
    invariant every row in rows { is_straight(whole, row) }

    // A strong ship can need thousands of rows, so each round's are found on all cores.
    needs = parallel.filled_by(rows.size - 1, at => need_between(whole, rows[at], rows[at + 1]))
    prove every at in 0..needs.size { is_need_of(whole, needs[at], rows[at], rows[at + 1]) }
    if needs.all(need => need is :nothing_more) { return rows }
    var merged: List<Row> = [rows[0]]
    for at, need in needs {
      invariant runs_down(merged, start, rows[at].level)
      invariant every row in merged { is_straight(whole, row) }

      prove is_need_of(whole, need, rows[at], rows[at + 1]) and is_straight(whole, rows[at + 1])
      if need is :impossible(stuck) { fail stuck }
      if need is :row(row) {
        prove is_straight(whole, row)
        merged.push(row)
      }

      prove every row in merged { is_straight(whole, row) }
      merged.push(rows[at + 1])
    }

    rows = merged
  }
}

// A gap joins the one above it.
fn add_stretch(whole: Burn, edit stretches: List<Stretch>, take next: Stretch) {
  proved require is_planned(whole, stretches, next.start) and is_sound(whole, next)
  claim is_planned(whole, stretches, next.end)

  if edit stretches.last() is some(above) and above.rows is none and next.rows is none {
    above.end = next.end
  } else {
    stretches.push(next)
  }
}

const one_percent = 100

// A table shows that each of its levels has throttles, so only its rows need a search. If one of
// those fails, the 1% around it is a gap, and what's left on each side is tried afresh.
fn plan_between(whole: Burn, edit stretches: List<Stretch>, start: Level, end: Level) {
  require start >= end
  proved require is_planned(whole, stretches, start)
  claim is_planned(whole, stretches, end)

  if start == end { return }
  rows = table_for(whole, start, end) catch stuck {
    // A whole percentage is in the 1% above it and in the 1% below.
    above = min((stuck.level + 1).round_up(one_percent), start)
    below = max(stuck.level.round_up(one_percent) - one_percent, end)
    plan_between(whole, edit stretches, start, above)
    add_stretch(whole, edit stretches, Stretch { start: above, end: below, rows: none })
    return plan_between(whole, edit stretches, below, end)
  }

  add_stretch(whole, edit stretches, Stretch { start, end, rows })
}

// Returns the stretches from full to empty.
pub fn plan(whole: Burn) -> List<Stretch> {
  // Every level is in a table or a gap, and every table flies straight.
  claim is_planned(whole, result, 0)
  claim if result is [only] and only.rows is some(rows) {
    runs_down(rows, full_level, 0) and can_be_followed(whole, rows)
  }

  var stretches = List<Stretch>()
  plan_between(whole, edit stretches, full_level, 0)
  stretches
}
