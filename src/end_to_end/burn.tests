// The section that --burn adds to the report.
import server/scenarios { CommandResult }
import ../exports { as_obj }
import ../main { engine, engine_pair, hull_part, long_hull, object, tank_part, tanker }

// Checks that the option only adds a section to the report, and returns that without its indent.
fn burn_section(parts: [Text], engines: [Text]) -> Text {
  ship = tanker(parts, engines)
  ran = ship.run(each("ship --burn", "--burn ship"))
  expect ran.exit_code == 0 and ran.stderr == ""
  rest = ran.stdout.strip_prefix("{ship.run().stdout}\nWhole burn\n")
    else panic("the report has changed")
  rest.lines().map(line => line.strip_prefix("  ") else panic("no indent")).join("\n")
}

fn lone_engine() -> List<Text> { [engine("main", "0, 0, 3", 5000)] }

test "a ship that's balanced when full and when empty can spin in between" with scenarios {
  port = tank_part("port", 50, 400, "-1.5, 0, 0", `, "drain": 1`)
  starboard = tank_part("starboard", 50, 400, "1.5, 0, 0", `, "drain": 2`)
  expect burn_section([hull_part(0.0), port, starboard], lone_engine()) == `
    At full power   SPINS by up to 70.1°/s², with 50% of the fuel left
    100% to 0%      found no setting that flies straight
    Ballast         no suggested weight holds all the way
    `
}

test "tanks that drain together keep a ship steady" with scenarios {
  port = tank_part("port", 50, 400, "-1.5, 0, 0")
  starboard = tank_part("starboard", 50, 400, "1.5, 0, 0", `, "drain": 1`)
  expect burn_section([hull_part(0.0), port, starboard], engine_pair()) == `
    At full power   holds steady all the way
    100% to 0%      Fuel  left  right  Thrust
                    100%  100%   100%    100%
                      0%  100%   100%    100%
    `
}

test "two rows are enough if their blend flies straight" with scenarios {
  tank = tank_part("tank", 200, 280, "-1, 0, 1.5")
  expect burn_section([hull_part(0.6), tank], engine_pair()) == `
    At full power   SPINS by up to 127°/s², with 0% of the fuel left
    100% to 0%      Fuel  left  right  Thrust
                    100%   85%   100%   92.5%
                      0%   50%   100%     75%
    Ballast         no suggested weight holds all the way
    `
}

test "a row is added halfway if the blend would spin" with scenarios {
  tank = tank_part("tank", 25, 100, "1, 0, 1.5")
  expect burn_section([hull_part(0.0), tank], engine_pair(100)) == `
    At full power   SPINS by up to 1.21°/s², with 100% of the fuel left
    100% to 0%      Fuel    left  right  Thrust
                    100%     80%   100%     90%
                     50%  86.96%   100%   93.5%
                      0%  95.24%   100%   97.6%
    Ballast         no suggested weight holds all the way
    `
}

test "there's a row where a tank runs dry" with scenarios {
  tanks = [("fore", -1.5, 7), ("mid", 0.0, 3), ("aft", 1.5, 7)].map(((name, z, drain)) => {
    tank_part(name, 50, 100, "-1, 0, {z}", ", \"drain\": {drain}")
  })

  expect burn_section([hull_part(0.6)] + tanks, engine_pair()) == `
    At full power   SPINS by up to 179°/s², with 0% of the fuel left
    100% to 0%        Fuel    left  right  Thrust
                      100%  81.25%   100%   90.6%
                    66.67%  68.75%   100%   84.4%
                        0%  43.75%   100%   71.9%
    Ballast         no suggested weight holds all the way
    `
}

test "a table ends where the throttles run out" with scenarios {
  tank = tank_part("tank", 100, 400, "-1, 0, 0")
  expect burn_section([hull_part(1.5), tank], engine_pair()) == `
    At full power   SPINS by up to 583°/s², with 0% of the fuel left
    100% to 38%     Fuel   left  right  Thrust
                    100%    20%   100%     60%
                     38%  0.16%   100%   50.1%
    38% to 0%       found no setting that flies straight
    Ballast         no suggested weight holds all the way
    `
}

test "a weight holds all the way if the fuel is on the line of thrust" with scenarios {
  tank = tank_part("tank", 100, 800, "0, 0, 1.5")
  expect burn_section([hull_part(0.25), tank], lone_engine()) == `
    At full power   SPINS by up to 72.9°/s², with 0% of the fuel left
    100% to 0%      found no setting that flies straight
    Ballast         the weight for tanks full holds all the way
    `
}

test "there's no burn without a tank, or if a part has no volume" with scenarios {
  dry = tanker([hull_part(0.3)], engine_pair())
  expect dry.run("ship --burn") == CommandResult { stdout: dry.run().stdout }

  holed = tanker([hull_part(0.3), tank_part("tank", 50, 400, "0, 0, 0")], engine_pair())
    .with_mesh("ship.obj", "o hull\n{as_obj(long_hull()[1..])}o tank\n{as_obj(long_hull())}")
  expect holed.run("ship --burn") == CommandResult { exit_code: 1, stdout: holed.run().stdout }
}

test "a drain on a part that isn't a tank is refused" with scenarios {
  parts = [object("hull", 125, `, "drain": 2`), tank_part("tank", 100, 800, "0, 0, 1.5")]
  stderr = "balance: ship.json: \"parts[0].drain\": is only for a tank, which has a fuel_density\n"
  expect tanker(parts, lone_engine()).run(each("ship --burn", "ship"))
    == CommandResult { exit_code: 2, stderr }
}
