// The report's table of parts, and what's wrong with any of them.
import printf
import unicode
import vectors { vec3 }
import ./body { Body }
import ./edges { FaultyEdges }
import ./figures { figure, triple, vector_figure }
import ./solid { Flaw }
import ./survey { Surveyed }

// Names come from a file that may be someone else's, so they mustn't control the terminal.
pub fn quoted(name: Str) -> Text { "\"{printf.replace_control_chars(name)}\"" }

// Enough places to show a position to five digits of the body's size.
pub fn position_places(of: Body) -> Int { figures.places_for(of.radius(), 5) }

fn describe_edges(found: FaultyEdges) -> Text {
  (from, to) = found.example
  example = "One runs from {vector_figure(from)} to {vector_figure(to)}."
  match found.fault {
    :open => "has {found.count} open {edge_or_edges(found.count)}. {example} Fill the holes."
    :branched => {
      "has {found.count} {edge_or_edges(found.count)} where an odd number of faces meet. {example} Remove doubled faces and inner walls."
    }
    :flipped => {
      "has {found.count} {edge_or_edges(found.count)} between faces that point opposite ways. {example} Recalculate its normals."
    }
  }
}

fn edge_or_edges(count: Int) -> Str {
  if count == 1 { "edge" } else { "edges" }
}

fn describe_flaw(flaw: Flaw) -> List<Text> {
  match flaw {
    :unclosed(faults) => faults.map(describe_edges)
    :empty => ["has no triangles."]
    :inside_out_piece(near) => {
      ["has a piece that's inside out, at {vector_figure(near)}. Recalculate its normals."]
    }
    :flat => ["is flat, and encloses nothing. Give it some thickness."]
    :tangled => ["passes through itself, so that some of it is inside out."]
    :out_of_range => ["is too large or too small to measure. Check its scale and density."]
  }
}

fn remarks(surveyed: Surveyed) -> List<Text> {
  match surveyed.finding {
    :flawed(flaw) => describe_flaw(flaw)
    :measured(_, true) => ["is inside out. It was measured as if it weren't."]
    :measured(_, false) => []
  }
}

fn row(surveyed: Surveyed) -> List<Text> {
  Surveyed { part, surface, finding } = surveyed
  start: List<Text> = [part.name, "{surface.triangle_count}"]
  :measured(shape, _) = finding else return start + ["unknown"]
  inertia = shape.inertia * part.density
  start + [
    figure(shape.mass),
    figure(shape.mass * part.density),
    part.fuel_density.map(density => figure(shape.mass * density)) else "-",
    triple(shape.center, position_places(shape)),
    vector_figure(vec3(inertia.x.x, inertia.y.y, inertia.z.z)),
  ]
}

pub fn describe(parts: [Surveyed]) -> Text {
  heading: List<Text> = [
    "Part", "Triangles", "Volume m³", "Dry kg", "Fuel kg", "Center m", "Dry inertia kg·m²",
  ]
  rows = [heading] + parts.map(row)
  table = unicode.format_table(rows, [:left, :right, :right, :right, :right])
  lines = parts.flat_map(one => remarks(one).map(remark => "{quoted(one.part.name)} {remark}\n"))
  if lines.is_empty() { table } else { "{table}\n{lines.join("")}" }
}
