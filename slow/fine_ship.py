#!/usr/bin/env python3
"""Times builds of the program on a finely modeled ship, and checks that their reports agree.

usage: fine_ship.py FOLDER ORDER PROGRAM...

The ship has 40 parts and 6.3 million triangles. It's written below FOLDER if it isn't there yet, as
one OBJ file and as a binary STL file for each part, which take 850 MB. ORDER is how the faces are
listed: in "rows", in "tiles" of 4 by 4 as subdivision leaves them, or "shuffled".
"""
import json
import math
import multiprocessing
import os
import random
import statistics
import struct
import subprocess
import sys
import time


def ring(along, around):
    """A point of a torus, and its normal. Both arguments run from 0 to 1."""
    u, v = math.tau * along, math.tau * around
    normal = (math.cos(v) * math.cos(u), math.cos(v) * math.sin(u), math.sin(v))
    return (math.cos(u) + 0.3 * normal[0], math.sin(u) + 0.3 * normal[1], 0.3 * normal[2]), normal


def pod(along, around):
    """The same for a ball, which has a whole row of vertices at each pole."""
    u, v = math.pi * along, math.tau * around
    width = math.sin(u) if 0 < along < 1 else 0
    normal = (width * math.cos(v), width * math.sin(v), math.cos(u))
    return normal, normal


def parts():
    yield "hull", pod, 800, 1000, (4, 3, 20), (0, 0, 0)
    for index in range(39):
        rows, columns, size = (400, 500, 1.8) if index < 5 else (200, 200, 0.7)
        name = f"tank{index}" if index < 2 else f"part{index}"
        center = (6 * math.cos(2.4 * index), 5 * math.sin(2.4 * index), index * 7 % 30 - 15)
        yield name, ring if index % 3 == 2 else pod, rows, columns, (size, size, 2 * size), center


def grid(shape, rows, columns, radii, center, order):
    point_rows = rows if shape is ring else rows + 1
    uvs = [(row / rows, column / columns) for row in range(point_rows) for column in range(columns)]
    units, normals = zip(*(shape(*uv) for uv in uvs))
    points = [tuple(c + r * p for c, r, p in zip(center, radii, unit)) for unit in units]
    cells = [(row, column) for row in range(rows) for column in range(columns)]
    if order == "tiles":
        cells.sort(key=lambda cell: (cell[0] // 4, cell[1] // 4))
    elif order == "shuffled":
        random.Random(1).shuffle(cells)

    quads = []
    for row, left in cells:
        here, ahead, right = row * columns, (row + 1) % point_rows * columns, (left + 1) % columns
        quads.append((here + left, ahead + left, ahead + right, here + right))
    return points, normals, uvs, quads


def write_design(folder, mesh_of):
    listed = [{"name": name, "density": 150 if name == "hull" else 400, **mesh_of(name)} for name, *_ in parts()]
    for tank in listed[1:3]:
        tank["fuel_density"] = 800
    engines = [
        {"name": f"engine {index}", "at": [0.5 + 3 * math.cos(index), 0.3 + 3 * math.sin(index), -20], "thrust": 4e5}
        for index in range(6)
    ]
    with open(f"{folder}/ship.json", "w") as file:
        json.dump({"forward": [0, 0, 1], "parts": listed, "engines": engines}, file)


def write_ship(folder, order):
    os.makedirs(f"{folder}/obj")
    os.makedirs(f"{folder}/stl")
    with open(f"{folder}/obj/ship.obj", "w") as obj:
        obj.write("# A finely modeled ship\nmtllib ship.mtl\n")
        first = 1
        for name, *form in parts():
            points, normals, uvs, quads = grid(*form, order)
            obj.write(f"o {name}\n")
            obj.writelines("v %.6f %.6f %.6f\n" % point for point in points)
            obj.writelines("vn %.4f %.4f %.4f\n" % normal for normal in normals)
            obj.writelines("vt %.6f %.6f\n" % uv for uv in uvs)
            obj.write("s 1\nusemtl metal\n")
            corners = [f"{number}/{number}/{number}" for number in range(first, first + len(points))]
            obj.writelines(f"f {corners[a]} {corners[b]} {corners[c]} {corners[d]}\n" for a, b, c, d in quads)
            first += len(points)

            packed = [struct.pack("<3f", *point) for point in points]
            with open(f"{folder}/stl/{name}.stl", "wb") as stl:
                stl.write(bytes(80) + struct.pack("<I", 2 * len(quads)))
                for a, b, c, d in quads:
                    stl.write(bytes(12) + packed[a] + packed[b] + packed[c] + bytes(2))
                    stl.write(bytes(12) + packed[a] + packed[c] + packed[d] + bytes(2))

    write_design(f"{folder}/obj", lambda name: {"mesh": "ship.obj", "object": name})
    write_design(f"{folder}/stl", lambda name: {"mesh": f"{name}.stl"})


def run(program, ship):
    """Returns the report, the seconds that it took, and the peak memory in MB."""
    start = time.monotonic()
    child = subprocess.Popen([program, ship], stdout=subprocess.PIPE, text=True)
    report = child.stdout.read()
    _, status, usage = os.wait4(child.pid, 0)
    assert status == 0 and "That keeps" in report and "stops the spin" in report, report
    return report, time.monotonic() - start, usage.ru_maxrss / 1024


def main(top, order, *programs):
    folder = f"{top}/{order}"
    if not os.path.exists(folder):
        # A child's peak memory starts at its parent's, so this process has to stay small.
        writer = multiprocessing.Process(target=write_ship, args=(folder, order))
        writer.start()
        writer.join()

    for form in ("obj", "stl"):
        all_reports = set()
        for program in programs:
            reports, seconds, peaks = zip(*(run(program, f"{folder}/{form}") for _ in range(10)))
            all_reports.update(reports)
            median, best = 1000 * statistics.median(seconds), 1000 * min(seconds)
            print(f"{form} {program}: median {median:.1f} ms, best {best:.1f} ms, {max(peaks):.0f} MB")
        assert len(all_reports) == 1, "the reports differ"


if __name__ == "__main__":
    main(*sys.argv[1:])
