// Measures each part where it sits in the ship, and adds the parts up.
import ./body { Body }
import ./closure { are_counts_for, is_closed }
import ./design { Part }
import ./edges
import ./mesh { Vec }
import ./solid { Finding }
import ./surfaces { Surface }

// The parts are in range one by one, but the ship's figures overflow or underflow.
pub data OutOfRange {}

pub type Tanks = full | empty

// A part that was measured is as it's placed in the ship.
pub type Surveyed {
  pub readonly part: Part,
  pub readonly surface: Frozen<Surface>,
  pub readonly finding: Finding,
}
  claim is_true_of(@finding, @surface)

pub fn Surveyed.new(take part: Part, take surface: Frozen<Surface>) -> Surveyed {
  finding = examine(part, surface)
  Surveyed { part, surface, finding }
}

pub fn has_tank(parts: [Surveyed]) -> Bool { parts.any(one => one.part.fuel_density is not none) }

pub fn density_of(part: Part, tanks: Tanks) -> F64 {
  match tanks {
    :full => part.density + (part.fuel_density else 0.0)
    :empty => part.density
  }
}

// Where a point of the part's mesh is in the ship.
pub inline fn place_of(part: Part, point: Vec) -> Vec {
  point * part.scale + design.vector(part.at)
}

// True if it says that the surface isn't closed just when it isn't, and has the exact counts.
pub spec fn is_true_of(finding: Finding, surface: Surface) -> Bool {
  :flawed(:unclosed(faults)) = finding else return is_closed(surface)
  not is_closed(surface) and not faults.is_empty() and are_counts_for(surface, faults)
}

pub fn examine(part: Part, surface: Surface) -> Finding {
  // A part with faulty edges gets no figures, and they're given as the reason.
  claim is_true_of(result, surface)
  claim if surface.welded() returns joined {
    if edges.find_faults(joined) returns faults {
      faults.is_empty() or (result is :flawed(:unclosed(given)) and identical(given, faults))
    }
  }

  finding = solid.measure(surface)
  :measured(modeled) = finding else return finding
  placed = modeled.placed(part.scale, design.vector(part.at))
  is_in_range = placed.shape.is_in_range()
    and Tanks.all.all(tanks => placed.shape.denser(density_of(part, tanks)).is_in_range())
  if is_in_range { :measured(placed) } else { :flawed(:out_of_range) }
}

// Returns none unless every part was measured.
pub fn whole_ship(parts: [Surveyed], tanks: Tanks) -> Body? {
  claim (result is none) == (parts.is_empty() or parts.any(one => one.finding is :flawed(_)))

  ship_with_densities(parts, parts.map(one => density_of(one.part, tanks)))
}

// The same, with a density for each part.
pub fn ship_with_densities(parts: [Surveyed], densities: [F64]) -> Body? {
  require densities.size == parts.size
  claim (result is none) == (parts.is_empty() or parts.any(one => one.finding is :flawed(_)))

  var ship: Body? = none
  for index, surveyed in parts {
    :measured(found) = surveyed.finding else return none
    added = found.shape.denser(densities[index])
    ship = if ship is some(so_far) { so_far.joined(added) } else { added }
  }

  ship
}
