// The file that --csv prints in place of the report.
import server/scenarios { CommandResult }
import ../exports { as_obj }
import ../main { Ship, engine, engine_pair, hull_part, long_hull, part, tank_part, tanker }
import ../shapes { cube, inside_out }

fn run_csv(parts: [Text], engines: [Text]) -> CommandResult {
  tanker(parts, engines).run(each("ship --csv", "--csv ship", "ship --burn --csv"))
}

test "the CSV has a line for each row of the table" with scenarios {
  expect run_csv([hull_part(0.0), tank_part("tank", 25, 100, "1, 0, 1.5")], engine_pair(100))
    == CommandResult { stdout: "fuel,left,right\n1,0.8,1\n0.5,0.8696,1\n0,0.9524,1\n" }
  expect run_csv([hull_part(0.6), tank_part("tank", 200, 280, "-1, 0, 1.5")], engine_pair())
    == CommandResult { stdout: "fuel,left,right\n1,0.85,1\n0,0.5,1\n" }
}

test "the CSV keeps every place of a level" with scenarios {
  tanks = [("fore", -1.5, 7), ("mid", 0.0, 3), ("aft", 1.5, 7)].map(((name, z, drain)) => {
    tank_part(name, 50, 100, "-1, 0, {z}", ", \"drain\": {drain}")
  })

  expect run_csv([hull_part(0.6)] + tanks, engine_pair())
    == CommandResult { stdout: "fuel,left,right\n1,0.8125,1\n0.6667,0.6875,1\n0,0.4375,1\n" }
}

test "the CSV keeps every place of a throttle" with scenarios {
  tank = tank_part("tank", 200, 280, "-1, 0, 1.5")
  expect run_csv([hull_part(1.19995), tank], engine_pair(500_000))
    == CommandResult { stdout: "fuel,left,right\n1,0.345485,1\n0,0.090934,1\n" }
}

test "the CSV quotes names, and has a column for an engine that's off" with scenarios {
  port = tank_part("port", 50, 400, "-1.5, 0, 0")
  starboard = tank_part("starboard", 50, 400, "1.5, 0, 0", `, "drain": 1`)
  named =
    engine_pair().map(one => one.replace("left", "left, outer").replace("right", `the \"big\" one`))
  brake = engine("nose brake", "0, 0, -1", 500, `, "pushes": [0, 0, 1]`)
  heading = `fuel,"left, outer","the ""big"" one",nose brake`
  expect run_csv([hull_part(0.0), port, starboard], named + [brake])
    == CommandResult { stdout: "{heading}\n1,1,1,0\n0,1,1,0\n" }
}

test "a ship with no tank gets no CSV, and exit code 3" with scenarios {
  pod = part("pod", "ship.obj", 200, `, "object": "tank", "at": [-1, 0, 1.5]`)
  stderr = "balance: the ship has no tank, so there's no burn. Give a part a fuel_density\n"
  expect run_csv([hull_part(0.6), pod], engine_pair()) == CommandResult { exit_code: 3, stderr }
}

test "so does a ship whose table ends before its fuel does" with scenarios {
  stderr = "balance: found no setting that flies straight with 38% to 0% of the fuel left\n"
  expect run_csv([hull_part(1.5), tank_part("tank", 100, 400, "-1, 0, 0")], engine_pair())
    == CommandResult { exit_code: 3, stderr }
}

test "a bad drain gets exit code 2 with --csv too" with scenarios {
  tank = tank_part("tank", 200, 280, "-1, 0, 1.5", `, "drain": 0`)
  stderr = "balance: ship.json: \"parts[1].drain\": must be a whole number from 1 up\n"
  expect run_csv([hull_part(0.6), tank], engine_pair()) == CommandResult { exit_code: 2, stderr }
}

test "exit codes 1 and 2 come before the lack of a tank" with scenarios {
  expect run_csv([hull_part(1e200)], engine_pair()).exit_code == 2
  holed = tanker([hull_part(0.0)], engine_pair())
    .with_mesh("ship.obj", "o hull\n{as_obj(long_hull()[1..])}")
  expect holed.run("ship --csv") == CommandResult { exit_code: 1, stderr: holed.run().stdout }
}

fn with_two_rows() -> Ship {
  tanker([hull_part(0.6), tank_part("tank", 200, 280, "-1, 0, 1.5")], engine_pair())
}

test "remarks about parts and files go to standard error, beside the CSV" with scenarios {
  turned = as_obj(inside_out(cube(-1.0, 1.0)))
  model = "o hull\n{turned}o tank\n{as_obj(cube(-0.5, 0.5))}o fin\n{turned}"
  stderr = `
    "hull" is inside out. It was measured as if it weren't.
    ship.obj has faces that no part uses, in: fin

    `
  expect with_two_rows().with_mesh("ship.obj", model).run("ship --csv")
    == CommandResult { stdout: "fuel,left,right\n1,0.85,1\n0,0.5,1\n", stderr }
}

test "a name is exact in a file, but can't control a terminal" with scenarios {
  (ship, rows) = (with_two_rows().replacing("left", `\u001b[2J`), "1,0.85,1\n0,0.5,1\n")
  expect ship.run("ship --csv") == CommandResult { stdout: "fuel,\u{1b}[2J,right\n{rows}" }
  expect ship.run("ship --csv", has_terminal: true)
    == CommandResult { stdout: "fuel,\u{fffd}[2J,right\n{rows}" }
}
