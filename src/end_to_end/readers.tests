// Mesh files in every form, and what's said of those that can't be read.
import server/scenarios { CommandResult }
import ../exports { as_obj }
import ../main { Ship, part }
import ../shapes { cube }

test "an object's name has to match in case too" with scenarios {
  model = "o hull\n{as_obj(cube(-1.0, 1.0))}o tank\n{as_obj(cube(-0.5, 0.5))}"
  ship = Ship { parts: [part("hull", "ship.obj", 100, `, "object": "Hull"`)] }
  stderr = "balance: ship.obj: nothing is named \"Hull\". It has: hull, tank\n"
  expect ship.with_mesh("ship.obj", model).run() == CommandResult { exit_code: 2, stderr }
}
