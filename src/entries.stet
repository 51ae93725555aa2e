// What the report's sections share: the layout of an entry, and the way that its numbers look.
import ./figures { figure, is_short_for, rounded, trimmed }
import ./flight { Craft, Motion, Throttle }

// Adds some lines, with a label beside the first.
pub fn add_entry(edit out: Text, label: Str, lines: Str) {
  for index, line in lines.lines() {
    out.add("  {(if index == 0 { label } else { "" }).pad_end(16)}{line}\n")
  }
}

pub fn degrees(radians: F64) -> Text { "{figure(radians.to_degrees(), 3)}°" }

// Ten places of a percentage show a throttle exactly.
type Percentage = Decimal(10)

pub fn percent(throttle: Throttle) -> Text {
  claim result.ends_with("%")
  claim is_short_for(result.bytes[..result.size - 1], fixed_point_text(throttle, 10))

  "{trimmed(Percentage.units(throttle).text())}%"
}

pub fn thrust_kept(craft: Craft, motion: Motion) -> Text {
  "{rounded(100.0 * craft.thrust_share(motion), 1)}%"
}
