// The report's table of parts, and what's wrong with any of them, and what they leave out.
import printf
import unicode
import vectors { vec3 }
import ./body { Body }
import ./edges { FaultyEdges }
import ./figures { figure, triple, vector_figure }
import ./mesh { Vec }
import ./omissions { Omission }
import ./solid { Flaw, Solid }
import ./survey { Surveyed }

// Names come from a file that may be someone else's, so they mustn't control the terminal.
pub fn quoted(name: Str) -> Text { "\"{printf.replace_control_chars(name)}\"" }

// Enough places to show a position to five digits of the body's size.
pub fn position_places(of: Body) -> Int { figures.places_for(of.radius(), 5) }

fn describe_edges(found: FaultyEdges) -> Text {
  claim if found.fault is :open { result.starts_with("has {found.count} open edge") }

  (from, to) = found.example
  example = "One runs from {vector_figure(from)} to {vector_figure(to)}."
  match found.fault {
    :open => "has {found.count} open {edge_or_edges(found.count)}. {example} Fill the holes."
    :branched => {
      "has {found.count} {edge_or_edges(found.count)} where an odd number of faces meet. {example} Remove doubled faces and inner walls."
    }
    :flipped => {
      "has {found.count} {edge_or_edges(found.count)} between faces that point opposite ways. {example} Recalculate its normals."
    }
  }
}

fn edge_or_edges(count: Int) -> Str {
  if count == 1 { "edge" } else { "edges" }
}

fn describe_sheet(sheet: Vec?) -> List<Text> {
  at = vector_figure(sheet else return [])
  ["has a two-sided piece that's left out, at {at}. If it's a solid, export it with one side."]
}

fn describe_flaw(flaw: Flaw) -> List<Text> {
  match flaw {
    :unclosed(faults) => faults.map(describe_edges)
    :empty => ["has no triangles."]
    :doubled_piece(at) => {
      ["has a piece that's there twice, at {vector_figure(at)}. Remove the copy."]
    }
    :inside_out_piece(near) => {
      ["has a piece that's inside out, at {vector_figure(near)}. Recalculate its normals."]
    }
    :flat(sheet) =>
      ["is flat, and encloses nothing. Give it some thickness."] + describe_sheet(sheet)
    :tangled => ["passes through itself, so that some of it is inside out."]
    :out_of_range => ["is too large or too small to measure. Check its scale and density."]
  }
}

fn remarks(surveyed: Surveyed) -> List<Text> {
  claim if surveyed.finding is :flawed(:unclosed(faults)) {
    result.size == faults.size and every index, found in faults {
      if found.fault is :open { result[index].starts_with("has {found.count} open edge") }
    }
  }

  match surveyed.finding {
    :flawed(flaw) => describe_flaw(flaw)
    :measured(solid) if solid.was_inside_out => {
      ["is inside out. It was measured as if it weren't."] + describe_sheet(solid.sheet)
    }
    :measured(solid) => describe_sheet(solid.sheet)
  }
}

fn row(surveyed: Surveyed) -> List<Text> {
  // A part that wasn't measured has no figures beside its name.
  claim if surveyed.finding is :flawed(_) {
    result == [surveyed.part.name, "{surveyed.surface.triangle_count}", "unknown"]
  }

  Surveyed { part, surface, finding } = surveyed
  start: List<Text> = [part.name, "{surface.triangle_count}"]
  :measured(Solid { shape, .. }) = finding else return start + ["unknown"]
  inertia = shape.inertia * part.density
  start + [
    figure(shape.mass),
    figure(shape.mass * part.density),
    part.fuel_density.map(density => figure(shape.mass * density)) else "-",
    triple(shape.center, position_places(shape)),
    vector_figure(vec3(inertia.x.x, inertia.y.y, inertia.z.z)),
  ]
}

// True if the text has the part's name and its count of open edges, if it has any.
pub spec fn names_open_edges(text: [u8], one: Surveyed) -> Bool {
  :flawed(:unclosed(faults)) = one.finding else return true
  every found in faults {
    found.fault is not :open or text.contains(open_edges_line(one, found))
  }
}

spec fn open_edges_line(one: Surveyed, found: FaultyEdges) -> [u8] {
  "\"".bytes + safe_name(one) + "\" has ".bytes + signed_decimal(found.count) + " open edge".bytes
}

spec fn safe_name(one: Surveyed) -> [u8] { printf.replace_control_chars(one.part.name).bytes }

fn table_of(parts: [Surveyed]) -> Text {
  heading: List<Text> = [
    "Part", "Triangles", "Volume m³", "Dry kg", "Fuel kg", "Center m", "Dry inertia kg·m²",
  ]
  unicode.format_table([heading] + parts.map(row), [:left, :right, :right, :right, :right])
}

fn add_remarks(edit out: Text, one: Surveyed) {
  claim (old out).bytes.is_prefix_of(out.bytes) and names_open_edges(out, one)

  name = quoted(one.part.name)
  lines = remarks(one)
  for done, remark in lines {
    invariant if one.finding is :flawed(:unclosed(faults)) {
      every found in faults[..done] {
        found.fault is not :open or out.bytes.contains(open_edges_line(one, found))
      }
    }

    spec before = out.bytes
    out.add("{name} {remark}\n")
    prove if one.finding is :flawed(:unclosed(faults)) and faults[done].fault is :open {
      appears_at(out.bytes, open_edges_line(one, faults[done]), before.size)
    }
  }
}

fn describe_omission(omission: Omission) -> Text {
  file = printf.replace_control_chars(omission.file)
  var lines = ""
  if not omission.unused.is_empty() {
    names = printf.replace_control_chars(omission.unused.join(", "))
    lines.add("{file} has faces that no part uses, in: {names}\n")
  }

  if omission.has_curves {
    lines.add(
      "{file} has curved surfaces, which aren't in the figures. Export them as triangles.\n"
    )
  }

  lines
}

// The lines that go under the table, if there are any.
pub fn all_remarks(parts: [Surveyed], left_out: [Omission]) -> Text {
  claim every one in parts { names_open_edges(result, one) }

  var lines = ""
  for done, one in parts {
    invariant every earlier in parts[..done] { names_open_edges(lines, earlier) }

    add_remarks(edit lines, one)
  }

  lines + left_out.map(describe_omission).join("")
}

pub fn describe(parts: [Surveyed], left_out: [Omission]) -> Text {
  claim result.starts_with(table_of(parts))
  claim every one in parts { names_open_edges(result, one) }

  lines = all_remarks(parts, left_out)
  if lines.is_empty() { table_of(parts) } else { "{table_of(parts)}\n{lines}" }
}
