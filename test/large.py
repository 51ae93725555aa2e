#!/usr/bin/env python3
"""Runs the built program on a million triangles in each format, and on awkward large meshes."""
import json
import math
import os
import struct
import subprocess
import time

RINGS, SEGMENTS = 1000, 500
MAJOR, MINOR = 4.0, 1.0


def torus():
    points = []
    for ring in range(RINGS):
        around = math.tau * ring / RINGS
        for segment in range(SEGMENTS):
            tube = math.tau * segment / SEGMENTS
            radius = MAJOR + MINOR * math.cos(tube)
            points.append((radius * math.cos(around), radius * math.sin(around), MINOR * math.sin(tube)))

    triangles = []
    for ring in range(RINGS):
        here, ahead = ring * SEGMENTS, (ring + 1) % RINGS * SEGMENTS
        for low in range(SEGMENTS):
            high = (low + 1) % SEGMENTS
            triangles += [(here + low, ahead + low, ahead + high), (here + low, ahead + high, here + high)]
    return points, triangles


def hollow_cubes(side):
    """Cubes that are 1 wide, each with a cavity that's 0.5 wide."""
    quads = [(0, 2, 3, 1), (4, 5, 7, 6), (0, 1, 5, 4), (2, 6, 7, 3), (0, 4, 6, 2), (1, 3, 7, 5)]
    points, faces = [], []
    for cell in range(side**3):
        center = (cell % side * 2, cell // side % side * 2, cell // side**2 * 2)
        for half in (0.5, -0.25):  # A negative size turns a cube inside out.
            faces += [[len(points) + corner for corner in quad] for quad in quads]
            for corner in range(8):
                points.append([center[axis] + (half if corner >> axis & 1 else -half) for axis in range(3)])
    return points, faces


def gear(corners):
    """A prism that's 2 long, whose ends are each one concave face."""
    outline = []
    for corner in range(corners):
        angle = math.tau * corner / corners
        radius = 3 + math.cos(7 * angle + math.pi)
        outline.append((radius * math.cos(angle), radius * math.sin(angle)))

    points = [(x, y, z) for z in (-1, 1) for x, y in outline]
    order = [(corner + corners // 14) % corners for corner in range(corners)]  # from a tooth's tip
    walls = [(a, b, b + corners, a + corners) for a, b in zip(order, order[1:] + order[:1])]
    return points, [order[::-1], [corner + corners for corner in order]] + walls


def obj(points, faces):
    lines = ["v %.9f %.9f %.9f\n" % tuple(point) for point in points]
    lines += ["f %s\n" % " ".join(str(corner + 1) for corner in face) for face in faces]
    return "".join(lines).encode()


def modeled_obj(points, triangles):
    """Each two triangles as a quad, with six decimal places, normals and texture coordinates."""
    lines = ["o hull\n"] + ["v %.6f %.6f %.6f\n" % point for point in points]
    lines += ["vn 0.0000 0.0000 1.0000\nvt 0.500000 0.500000\n"] * len(points)
    for one, other in zip(triangles[::2], triangles[1::2]):
        lines.append("f %s\n" % " ".join("{0}/{0}/{0}".format(corner + 1) for corner in (*one, other[2])))
    return "".join(lines).encode()


def binary_stl(points, triangles):
    packed = [struct.pack("<3f", *point) for point in points]
    records = [bytes(12) + packed[a] + packed[b] + packed[c] + bytes(2) for a, b, c in triangles]
    return bytes(80) + struct.pack("<I", len(triangles)) + b"".join(records)


def text_stl(points, triangles):
    lines = ["vertex %e %e %e\n" % point for point in points]
    facet = "facet normal 0 0 0\nouter loop\n%s%s%sendloop\nendfacet\n"
    facets = [facet % (lines[a], lines[b], lines[c]) for a, b, c in triangles]
    return ("solid\n%sendsolid\n" % "".join(facets)).encode()


def run(name, contents, exit_code=0, engine_count=3):
    """Returns the report on a ship of one mesh, with a ring of engines that's off center."""
    folder = name.replace(".", "-")
    os.makedirs(folder, exist_ok=True)
    angles = [math.tau * index / engine_count for index in range(engine_count)]
    engines = [
        {"name": f"engine {angle}", "at": [0.3 + 4 * math.cos(angle), 4 * math.sin(angle), -1], "thrust": 1000}
        for angle in angles
    ]
    parts = [{"name": "hull", "mesh": name, "density": 100}]
    with open(f"{folder}/ship.json", "w") as file:
        json.dump({"forward": [0, 0, 1], "parts": parts, "engines": engines}, file)
    with open(f"{folder}/{name}", "wb") as file:
        file.write(contents)

    start = time.monotonic()
    ran = subprocess.run([os.environ["PROGRAM"], folder], capture_output=True, text=True, timeout=60)
    print(f"{name}: {time.monotonic() - start:.3f} s")
    assert ran.returncode == exit_code, ran
    return ran.stdout


def volume_in(report):
    return float(report.splitlines()[1].split()[2])


points, triangles = torus()

# By Pappus's theorem, for a polygon that's swept around a polygon.
section = SEGMENTS / 2 * math.sin(math.tau / SEGMENTS) * MINOR**2
volume = section * RINGS * math.sin(math.tau / RINGS) * MAJOR
formats = [("binary.stl", binary_stl), ("text.stl", text_stl), ("torus.obj", obj), ("quads.obj", modeled_obj)]
for name, write in formats:
    report = run(name, write(points, triangles))
    assert abs(volume_in(report) - volume) <= 1e-4, report
    assert "flies straight" in report and "stops the spin" in report, report

# Each of these is one long line to a reader that only looks for line feeds.
for name, write, ending in [("line.stl", text_stl, b" "), ("returns.obj", modeled_obj, b"\r")]:
    report = run(name, write(points, triangles).replace(b"\n", ending))
    assert abs(volume_in(report) - volume) <= 1e-4, report

# No two of the missing triangles share an edge.
holed = [triangle for index, triangle in enumerate(triangles) if index % 10 != 0]
report = run("holed.stl", binary_stl(points, holed), exit_code=1)
assert '"hull" has 300000 open edges' in report and "Mass" not in report, report

report = run("cavities.obj", obj(*hollow_cubes(32)))
assert volume_in(report) == 32**3 * 0.875, report

# The thrust is toward a gap between two teeth.
report = run("gear.obj", obj(*gear(250_005)))
assert abs(volume_in(report) - 19 * math.pi) <= 1e-4 and " kg at (2, 0, " in report, report

# Both ends are bent alike, by under 1% of the width, so they need tiles that match.
corners, faces = gear(50_001)
report = run("bent.obj", obj([(x, y, z / 100 + 0.02 * math.sin(x + y)) for x, y, z in corners], faces))
assert abs(volume_in(report) - 0.19 * math.pi) <= 1e-4, report

report = run("engines.stl", binary_stl(points, triangles), engine_count=2000)
assert "flies straight" in report, report

report = run("twice.stl", binary_stl(points, triangles + triangles), exit_code=1)
assert '"hull" has a piece that\'s there twice, at (-5, 0, 0).' in report, report

# A speck on one corner of the torus, which is in the middle of a row.
tip, first = SEGMENTS // 4, len(points)
x, y, z = points[tip]
speck = [(tip, first + 1, first), (tip, first + 2, first + 1), (tip, first, first + 2), (first, first + 1, first + 2)]
for name, rise, is_flipped in [("speck", 0.01, False), ("pit", -0.01, False), ("stray", 0.01, True)]:
    corners = [(x + 0.001, y, z + rise), (x - 0.001, y + 0.001, z + rise), (x - 0.001, y - 0.001, z + rise)]
    faces = triangles + [face[::-1] if is_flipped else face for face in speck]
    report = run(f"{name}.obj", obj(points + corners, faces), exit_code=int(is_flipped))
    if is_flipped:
        assert "inside out, at (3.999, -0.001, 1.01)." in report, report
    else:
        assert abs(volume_in(report) - volume) <= 1e-4, report
