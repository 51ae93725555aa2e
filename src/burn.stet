// The ship at every level of fuel, as its tanks drain.
import ./ballast { Ballast }
import ./body { Body }
import ./design { Design }
import ./figures { rounded }
import ./flight { Craft, Thruster }
import ./mesh { Vec }
import ./survey { Surveyed }

// A level is how much of the ship's whole fuel mass is left, in hundredths of a percent.
pub const full_level = 10_000
pub type Level = Int where 0 <= it <= full_level

pub fn fuel_left(level: Level) -> Text { "{rounded(F64(level) / 100.0, 2)}%" }

// A tank is full down to `start`, and runs dry at `end`. These are levels, but needn't be whole.
data Turn { start: F64, end: F64 }

fn Turn.fill_at(self, level: Level) -> F64 {
  if F64(level) >= @start { return 1.0 }
  if F64(level) <= @end { return 0.0 }
  (F64(level) - @end) / (@start - @end)
}

// The nearest level, and the fuller on a tie, even if rounding has left that a hair too low.
fn Turn.dry_level(self) -> Level {
  (@end + 0.5 + 1e-6).floor().to_int(0, full_level) else panic("a turn is within the burn")
}

// Returns each part's turn, or none unless there's a tank and every part was measured.
fn turns_of(parts: [Surveyed]) -> List<Turn>? {
  // Fuel is weighed against the densest, so that the total can't overflow or underflow.
  densest = try parts.filter_map(one => one.part.fuel_density).max()
  var loads = List<(F64, F64)>()
  for one in parts {
    :measured(solid) = one.finding else return none
    fuel = solid.shape.mass * ((one.part.fuel_density else 0.0) / densest)
    loads.push((one.part.drain_order(), fuel))
  }

  total = loads.sum(((_, fuel)) => fuel)
  loads.map(((own, _)) => {
    before = loads.sum(((order, fuel)) => if order >= own { fuel } else { 0.0 })
    after = loads.sum(((order, fuel)) => if order > own { fuel } else { 0.0 })
    Turn { start: before / total * F64(full_level), end: after / total * F64(full_level) }
  })
}

pub type Burn {
  bodies: List<Body>,  // one for each level
  nose: Vec,
  pub readonly thrusters: List<Thruster>,
  pub readonly dry_levels: List<Level>,  // where tanks run dry, from empty to full
}

// Returns none if the ship has no tank, a part has no volume, or a figure is out of range at some
// level.
pub fn Burn.of(ship: Design, parts: [Surveyed]) -> Burn? {
  turns = try turns_of(parts)
  (nose, thrusters) = (ship.nose(), flight.thrusters_of(ship))
  var bodies = List<Body>(), dry_levels = List<Level>()
  for level in 0..=full_level {
    densities = List.filled_by(parts.size, index => {
      part = parts[index].part
      part.density + (part.fuel_density else 0.0) * turns[index].fill_at(level)
    })

    loaded = try survey.ship_with_densities(parts, densities)
    _ = try Craft.of(loaded, nose, thrusters)
    bodies.push(loaded)
  }

  for index, one in parts {
    if one.part.fuel_density is not none { dry_levels.push_unique(turns[index].dry_level()) }
  }

  Burn { bodies, nose, thrusters, dry_levels: dry_levels.sorted() }
}

// These aren't kept, since each one has a list of all the engines.
pub fn Burn.craft_at(self, level: Level) -> Craft {
  Craft.of(@bodies[level], @nose, @thrusters) else panic("every level was found to be in range")
}

// `rate` is in radians per second squared.
pub data Spin { level: Level, rate: F64 }

// Returns the worst spin at full power, at the fullest level that has it, or none if the ship spins
// at no level.
pub fn Burn.worst_spin(self) -> Spin? {
  var spins = List<Spin>()
  for level in 0..=full_level {
    craft = @craft_at(level)
    motion = craft.motion(craft.full_power())
    if not craft.is_steady(motion) { spins.push(Spin { level, rate: motion.spin.length() }) }
  }

  // Rates that differ only by rounding are a tie.
  worst = try spins.max_by(spin => spin.rate)
  spins.last_where(spin => spin.rate >= worst.rate * (1.0 - 1e-13))
}

// True if the ship holds steady at full power, at every level, with this weight on it.
pub fn Burn.is_steadied_by(self, weight: Ballast) -> Bool {
  claim result == every level in 0..=full_level { ballast.steadies(@craft_at(level), weight) }

  for level in 0..=full_level {
    if not ballast.steadies(@craft_at(level), weight) { return false }
  }

  true
}
