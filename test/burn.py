#!/usr/bin/env python3
"""Times --burn in the built program, with 20 engines and 10 tanks, and runs a far larger ship.

Each one's CSV is compared with its table."""
import json
import math
import os
import subprocess
import time
from decimal import Decimal

CORNERS = [[0.5 if corner >> axis & 1 else -0.5 for axis in range(3)] for corner in range(8)]
QUADS = [(1, 3, 4, 2), (5, 6, 8, 7), (1, 2, 6, 5), (3, 7, 8, 4), (1, 5, 7, 3), (2, 4, 8, 6)]
CUBE = "".join("v %s %s %s\n" % tuple(corner) for corner in CORNERS)
CUBE += "".join("f %d %d %d %d\n" % quad for quad in QUADS)


def ring(count, radius, z):
    angles = [math.tau * index / count for index in range(count)]
    return [[radius * math.cos(angle), radius * math.sin(angle), z] for angle in angles]


def run_csv(name, stdout=subprocess.PIPE):
    command = [os.environ["PROGRAM"], name, "--csv"]
    return subprocess.run(command, stdout=stdout, stderr=subprocess.PIPE, text=True, timeout=60)


def check_csv(name, section):
    ran = run_csv(name)
    if "found no setting" in section:
        assert (ran.returncode, ran.stdout) == (3, "") and "found no setting" in ran.stderr, ran
        return

    heading, *rows = [line.split()[:-1] for line in section.split("100% to 0%")[1].splitlines()[:-1]]
    lines = [["fuel"] + heading[1:]]
    lines += [[f"{(Decimal(cell[:-1]) / 100).normalize():f}" for cell in row] for row in rows]
    assert (ran.returncode, ran.stderr) == (0, ""), ran
    assert ran.stdout == "".join(",".join(line) + "\n" for line in lines), ran


def burn(name, tank_count, engine_count, reach, cant=0):
    """Returns the section and the seconds taken. A ring of tanks drains one by one."""
    parts = [{"name": "hull", "mesh": "cube.obj", "density": 125, "scale": 2}]
    for index, at in enumerate(ring(tank_count, 3, 0)):
        tank = {"density": 500 / tank_count, "fuel_density": 5000 / tank_count, "drain": index + 1}
        parts.append({"name": f"tank {index}", "mesh": "cube.obj", "at": at, **tank})

    thrust = 200_000 / engine_count
    engines = [
        {"name": f"e{index}", "at": [x, y, z], "thrust": thrust, "pushes": [-cant * x, -cant * y, 1]}
        for index, (x, y, z) in enumerate(ring(engine_count, reach, -3))
    ]
    os.makedirs(name)
    with open(f"{name}/cube.obj", "w") as file:
        file.write(CUBE)
    with open(f"{name}/ship.json", "w") as file:
        json.dump({"forward": [0, 0, 1], "parts": parts, "engines": engines}, file)

    start = time.monotonic()
    ran = subprocess.run([os.environ["PROGRAM"], name, "--burn"], capture_output=True, text=True, timeout=60)
    seconds = time.monotonic() - start
    assert ran.returncode == 0, ran
    section = ran.stdout.split("\nWhole burn\n")[1]
    print(f"{name}: {len(section.splitlines())} lines in {seconds:.3f} s")
    check_csv(name, section)
    return section, seconds


# The balance point swings about 1.3 m out, and back. The canted engines all aim at one spot, 17 m
# ahead, so they slide by over 1° once it's 0.3 m out.
for name, reach, cant, tables, gaps in [("wide", 3, 0, 1, 0), ("narrow", 1, 0, 2, 1), ("canted", 3, 0.05, 2, 1)]:
    section, seconds = burn(name, 10, 20, reach, cant)
    assert (section.count("Fuel"), section.count("found no setting")) == (tables, gaps), section
    assert seconds <= 1, f"{name} took {seconds} s"

section, _ = burn("large", 200, 200, 3)
assert "100% to 0%" in section and "found no setting" not in section, section

# A CSV that can't be written gets exit code 3, on a full disk or in a pipe that nobody reads.
reader, writer = os.pipe()
os.close(reader)
for output in [os.open("/dev/full", os.O_WRONLY), writer]:
    ran = run_csv("wide", output)
    assert ran.returncode == 3 and "couldn't be written" in ran.stderr, ran
