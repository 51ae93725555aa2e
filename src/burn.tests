import random
import ./crafts
import ./design { Part }
import ./plain
import ./tankers { any_tanker, burn_of, hull_at, plain_ship, surveyed, tank_at, tanker }

test "lower numbers run dry first, and tanks with one number stay equally full" {
  tanks = [tank_at(1.0, 100.0, 7), tank_at(-2.0, 400.0, 3), tank_at(4.0, 300.0, 7)]
  burn = burn_of(tanker([hull_at(0.0)] + tanks, [0.0]))
  (level, fuel, moment) = each(
    (10_000, 800.0, 500.0),
    (7500, 600.0, 900.0),
    (5000, 400.0, 1300.0),
    (2500, 200.0, 650.0),
    (0, 0.0, 0.0),
  )

  ship = burn.craft_at(level).body
  expect ship.mass.is_near(1150.0 + fuel, 1e-9)
  expect (ship.center.x * ship.mass).is_near(150.0 + moment, 1e-9)
  expect burn.dry_levels == [0, 5000]
}

test "a burn agrees with the plain version, and ends with the report's ships" (seed: u32) {
  var rng = random.new(seed)
  ship = any_tanker(edit rng)
  burn = burn_of(ship)
  for level in burn.dry_levels + List.filled_by(50, _ => Level(rng.below(full_level + 1))) {
    expect plain.agree(burn.craft_at(level).body, plain_ship(ship, level), 2.0)
  }

  expect burn.craft_at(full_level).body == survey.whole_ship(surveyed(ship), :full)
  expect burn.craft_at(0).body == survey.whole_ship(surveyed(ship), :empty)
}

test "a tank runs dry at the nearest level, and the fuller on a tie" {
  (first, second, level) = each(
    (1.0, 2.0, 6667),
    (2.0, 1.0, 3333),
    (31.0, 1.0, 313),
    (19_999.0, 1.0, 1),
    (1e-9, 1.0, 10_000),
  )

  scale = each(1.0, 0.7)
  tanks = [tank_at(0.0, first * 0.3), tank_at(0.0, second * 0.3, 2)]
  expect burn_of(tanker(tanks.map(tank => Part { ..tank, scale }), [0.0])).dry_levels == [0, level]
}

test "a part that isn't a tank never runs dry" {
  expect burn_of(tanker([hull_at(0.0), tank_at(0.0, 100.0, 2)], [0.0])).dry_levels == [0]
}

test "fuel that weighs too little to add up still has levels" {
  tanks = [1, 2].map(drain => Part { ..tank_at(1.0, 5e-324, drain), scale: 0.1 })
  expect burn_of(tanker([hull_at(0.0)] + tanks, [0.0])).dry_levels == [0, 5000]
}

test "the worst spin is the plain version's" (seed: u32) {
  var rng = random.new(seed)
  ship = any_tanker(edit rng)
  burn = burn_of(ship)
  rates = List.filled_by(full_level + 1, level => {
    crafts.plain_turn(plain_ship(ship, level), burn.thrusters, ship.engines.map(_ => 1.0)) / 50.0
  })

  worst = burn.worst_spin() else panic("a random ship spins")
  expect worst.rate.to_degrees().is_near(rates[worst.level], 1e-9 * rates[worst.level])
  expect rates.all(rate => rate <= rates[worst.level] * (1.0 + 1e-9))
}

test "of levels that spin alike, the fullest is given" {
  burn = burn_of(tanker([hull_at(0.3), tank_at(-1.0, each(1e-30, 1e-12))], [0.0]))
  expect burn.worst_spin()?.level == full_level
}

test "a spin at a single level is found" {
  // The ship is balanced when it's full and when it's empty, and is farthest off in between.
  tanks = [tank_at(-1.5, 400.0, 1), tank_at(1.5, 400.0, 2)]
  (thrust, level) = each((1.4269, some(5000)), (1.4267, none))
  expect burn_of(tanker([hull_at(0.0)] + tanks, [0.0], thrust)).worst_spin()?.level == level
}
