import random
import ./report
import ./tankers { any_tanker, hull_at, surveyed, tank_at, tanker }

fn file_for(ship: Design) -> Text { write(ship, surveyed(ship)) }

test level_cell {
  0      => "0"
  1      => "0.0001"
  5000   => "0.5"
  6667   => "0.6667"
  10_000 => "1"
}

test throttle_cell {
  0                 => "0"
  1                 => "0.000000000001"
  100_000_000_000   => "0.1"
  869_600_000_000   => "0.8696"
  999_999_999_999   => "0.999999999999"
  1_000_000_000_000 => "1"
}

fn heading_for(name: Str) -> Text {
  lines_of([Engine { name, at: [0.0, 0.0, 0.0], thrust: 1.0 }], [])
}

test heading_for {
  "nose brake"    => "fuel,nose brake\n"
  " left "        => "fuel, left \n"
  "fuel"          => "fuel,fuel\n"
  "=1;2\t'é"      => "fuel,=1;2\t'é\n"
  "left, outer"   => "fuel,\"left, outer\"\n"
  `the "big" one` => "fuel,\"the \"\"big\"\" one\"\n"
  "two\nlines"    => "fuel,\"two\nlines\"\n"
  "two\rlines"    => "fuel,\"two\rlines\"\n"
  "ends\r\n"      => "fuel,\"ends\r\n\"\n"
}

test "any name reads back" (name: Text) {
  if name.is_blank() { return }
  expect csv.rows(heading_for(name), ',') == [["fuel", name]]
}

// Turns a percentage into a fraction by moving its point, so that nothing can be rounded.
fn as_fraction(percentage: Str) -> Text {
  (whole, places) = percentage.trim_suffix("%").cut('.')
  digits = whole.pad_start(3, '0')
  "{digits[..1]}.{digits[1..]}{places else ""}".trim_end_chars("0").trim_suffix(".")
}

test "every level has the value that the report prints" {
  for level in 0..=full_level {
    printed = Stretch { start: level, end: 0, rows: none }.span().trim_suffix(" to 0%")
    expect level_cell(level) == as_fraction(printed)
  }
}

// What you'd get by cutting the table out of a report by hand.
fn cut_from(text: Str) -> Text {
  (_, some(rest)) = text.cut_text("100% to 0%") else panic("there's no such stretch")
  var file = ""
  for line in rest.lines() {
    words = line.words().list()
    cells = words[..words.size - 1]
    if words[0] == "Fuel" { file.add("fuel,{cells[1..].join(",")}\n") }
    if words[0].ends_with("%") { file.add("{cells.map(as_fraction).join(",")}\n") }
  }

  file
}

test "the file has just the report's table, unless the report has a gap" (seed: u32) {
  var rng = random.new(seed)
  ship = any_tanker(edit rng)
  text = report.write(ship, surveyed(ship), [], shows_burn: true).text
  if text.contains("found no setting that flies straight") {
    expect file_for(ship) fails NoFile.gaps(_)
  } else {
    expect file_for(ship) == cut_from(text)
  }
}

fn reason_for(ship: Design) -> Text {
  _ = file_for(ship) catch NoFile(reason) { return reason.message() }
  panic("it has a file")
}

test "a gap between two tables isn't blended across" {
  tanks = [tank_at(-1.5, 400.0, 1), tank_at(1.5, 400.0, 2)]
  expect reason_for(tanker([hull_at(0.0)] + tanks, [-0.39997, 0.39997], 50_000.0))
    == "found no setting that flies straight with 51% to 49% of the fuel left"
}

test "every gap is named" {
  // The balance point is between the engines with 69 to 187 kg of fuel, or 13.8% to 37.4%.
  ship = tanker([hull_at(-0.35), tank_at(2.0, 500.0)], [-0.1, 0.1])
  expect reason_for(ship)
    == "found no setting that flies straight with 100% to 37% or 14% to 0% of the fuel left"
}
