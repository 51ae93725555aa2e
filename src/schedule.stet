// Splits a burn into tables of throttles that a game can follow, and gaps where none were found.
import parallel
import ./burn { Burn, Level, full_level }
import ./flight { Craft, Throttle }
import ./throttles

pub data Row { level: Level, settings: List<Throttle> }

// It runs down from `start` to `end`, with both included. A gap has no rows.
pub data Stretch { start: Level, end: Level, rows: List<Row>? }

// No throttles that fly straight were found at this level.
data Stuck { level: Level }

fn row_at(whole: Burn, level: Level) -> Row {
  craft = whole.craft_at(level)
  if throttles.suggest(craft) is some(settings) and craft.flies_straight(craft.motion(settings)) {
    return Row { level, settings }
  }

  // The search can miss settings that are at the very edge of a limit, even full power.
  if craft.flies_straight(craft.motion(craft.full_power())) {
    return Row { level, settings: craft.full_power() }
  }

  fail Stuck { level }
}

fn blend_flies_straight(craft: Craft, level: Level, upper: Row, lower: Row) -> Bool {
  share = F64(upper.level - level) / F64(upper.level - lower.level)
  craft.flies_straight(craft.blended_motion(upper.settings, lower.settings, share))
}

fn blends_well(whole: Burn, upper: Row, lower: Row) -> Bool {
  for level in lower.level + 1..upper.level {
    if not blend_flies_straight(whole.craft_at(level), level, upper, lower) { return false }
  }

  true
}

// Returns the row that's needed between these two, if any is.
fn row_between(whole: Burn, upper: Row, lower: Row) -> Row? {
  if blends_well(whole, upper, lower) { return none }
  row_at(whole, (upper.level + lower.level) / 2)
}

fn table_for(whole: Burn, start: Level, end: Level) -> List<Row> {
  // Both ends are tried first, since a stretch beside a gap most often fails there.
  (first, last) = (row_at(whole, start), row_at(whole, end))
  dry_levels = whole.dry_levels.reversed().filter(level => end < level < start)
  var rows = [first] + dry_levels.map(level => row_at(whole, level)) + [last]

  // A strong ship can need thousands of rows, so each round's are found on all cores.
  loop {
    added = parallel.filled_by(rows.size - 1, at => row_between(whole, rows[at], rows[at + 1]))
    if added.all(row => row is none) { return rows }
    rows = (rows + added.filter_map(row => row)).sorted_by(row => -row.level)
  }
}

fn add_gap(edit stretches: List<Stretch>, start: Level, end: Level) {
  if edit stretches.last() is some(above) and above.rows is none {
    above.end = end
  } else {
    stretches.push(Stretch { start, end, rows: none })
  }
}

const one_percent = 100

// A table shows that each of its levels has throttles, so only its rows need a search. If one of
// those fails, the 1% around it is a gap, and what's left on each side is tried afresh.
fn add_stretches(whole: Burn, edit stretches: List<Stretch>, start: Level, end: Level) {
  if start == end { return }
  rows = table_for(whole, start, end) catch stuck {
    // A whole percentage is in the 1% above it and in the 1% below.
    above = min((stuck.level + 1).round_up(one_percent), start)
    below = max(stuck.level.round_up(one_percent) - one_percent, end)
    add_stretches(whole, edit stretches, start, above)
    add_gap(edit stretches, above, below)
    return add_stretches(whole, edit stretches, below, end)
  }

  stretches.push(Stretch { start, end, rows })
}

// Returns the stretches from full to empty.
pub fn plan(whole: Burn) -> List<Stretch> {
  var stretches = List<Stretch>()
  add_stretches(whole, edit stretches, full_level, 0)
  stretches
}
