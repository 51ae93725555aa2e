# Spaceship Balance Check

Your spaceship looks wonderful, but it spins as soon as its engines fire. `balance` reads its meshes,
densities and engines, and finds its mass, balance point and inertia (its resistance to turning). It
reports the spin with the tanks full and empty, and suggests throttles or ballast that stop it.

## Checking a ship
A ship is a folder that holds its meshes, in OBJ or STL, and a file named `ship.json`. Units are meters,
kilograms and newtons. This is the whole `ship.json` of [the example](examples/first-light):

    {
      "forward": [0, 0, -1],
      "parts": [
        {"name": "hull", "mesh": "ship.obj", "object": "Hull", "density": 150},
        {"name": "left wing", "mesh": "ship.obj", "object": "LeftWing", "density": 250},
        {"name": "right wing", "mesh": "ship.obj", "object": "RightWing", "density": 250},
        {"name": "cannon", "mesh": "ship.obj", "object": "Cannon", "density": 2700, "at": [3, 0, 1.2]},
        {"name": "tank", "mesh": "ship.obj", "object": "Tank", "density": 80, "fuel_density": 800,
         "at": [0, 1.5, 1.5]}
      ],
      "engines": [
        {"name": "left", "at": [-1.5, -0.3, 4], "thrust": 30000},
        {"name": "right", "at": [1.5, -0.3, 4], "thrust": 30000},
        {"name": "top", "at": [0, 1.2, 4], "thrust": 20000}
      ]
    }

Build the program with `stet release -o out/balance`, which takes a few minutes, and give it the folder:

    $ out/balance examples/first-light | head -n 23
    Part        Triangles  Volume m³   Dry kg  Fuel kg  Center m              Dry inertia kg·m²
    hull               44    23.1117  3466.75        -  (0, 0, -0.1276)       (21239.7, 21239.7, 1474.6)
    left wing          12     1.9075  476.875        -  (-2.2523, 0, 1.9656)  (620.75, 1012.96, 395.18)
    right wing         12     1.9075  476.875        -  (2.2523, 0, 1.9656)   (620.75, 1012.96, 395.18)
    cannon             20   0.211688  571.556        -  (3, 0, 0.28621)       (251.534, 251.51, 9.467)
    tank               28      2.124   169.92   1699.2  (0, 1.5, 1.5)         (137.035, 137.035, 19.191)

    Tanks full
      Mass            6861.18 kg
      Balance point   (0.2499, 0.4086, 0.6412) m
      Inertia         32472.6    700.7    608.7  kg·m²
                        700.7  39750.8  -2407.7
                        608.7  -2407.7  15099.1
      Thrust          80000 N, for 11.7 m/s²
      At full power   SPINS by 56.9°/s²: the nose swings toward +x and +y
                      about x, y and z, that's (47.9, -30.1, -6.7)°/s²
      Line of thrust  passes (-0.2499, -0.3336, 0) m from the balance point
      Throttles       left   25.47%
                      right  48.98%
                      top      100%
                      That keeps 52.9% of the thrust, and flies straight, with 0.0006°/s² of spin.
      Ballast         2792 kg at (-0.614, -0.745, -2.084) m, on "hull", stops the spin at full power.
                      But the ship would spin with the tanks empty: the fuel is off the line of thrust.

The rest of the report gives the same for empty tanks. The inertia is the tensor about the balance point,
and the spin is how fast turning builds up from rest. A ship flies straight if ten seconds from rest turn
it by at most 1°, and its push is within 1° of its nose.

To stop the spin, use the throttles or the ballast, but not both. You can also move every engine by the
opposite of "Line of thrust". That's enough unless the report says that the engines twist the ship.

Each part has to be a closed solid. If one isn't, the report says what to mend, and gives no totals:

    "hull" has 4 open edges. One runs from (-1, -1, -3) to (-1, 1, -3). Fill the holes.

A part can have several pieces, and where they overlap, both count. A piece that faces inward inside the
rest is a cavity. Any other piece that's inside out, or that's there twice, costs the part its volume.
The figures leave out pieces with faces on both sides, faces that no part uses, and an OBJ file's curved
(`surf`) surfaces. The report names all of those under the table of parts.

The exit code is 0 after a full report, 1 if a part has no volume, and 2 if the ship can't be read.

### The fields of ship.json
| Field | Meaning |
|-|-|
| `forward` | This is the way that the nose points. |
| `parts`: `name`, `mesh` | Each part has its own name, and a file inside the ship's folder. |
| `density` | This is in kg/m³, over the part's whole volume. A hull that's mostly air might be 150, and solid aluminum is 2700. |
| `object` (optional) | The part is just this object or group of an OBJ file. The whole of an `o` or `g` line is one name, so `g hull fin` isn't "hull". |
| `fuel_density` (optional) | It makes the part a tank, and is added to `density` while that's full. |
| `drain` (optional) | Tanks with lower numbers run dry first, and those with the same number stay equally full. It's a whole number from 1 up, and 1 if left out. |
| `scale`, `at` (optional) | These give the meters for each unit of the mesh, and where its origin goes. |
| `engines`: `name`, `at`, `thrust` | Each engine has its own name, a position, and a force at full power. It has no mass unless you also make it a part. |
| `pushes` (optional) | The engine pushes the ship this way, opposite to its flame, and not `forward`. It fires at full power only if that's over 0.1° forward of sideways. |

### Following the whole burn
Throttles for full tanks stop working as the fuel burns. If the ship has a tank and every part has a volume,
`--burn` adds a section that covers every level of fuel, in steps of 0.01% of its whole mass:

    $ out/balance --burn examples/first-light | grep -A 5 'Whole burn'
    Whole burn
      At full power   SPINS by up to 56.9°/s², with 100% of the fuel left
      100% to 0%        Fuel    left   right     top  Thrust
                        100%  25.47%  48.98%    100%   52.9%
                      96.87%  26.09%  50.08%    100%   53.6%
                      93.75%  26.74%  51.21%    100%   54.2%

Have your game blend each throttle in a straight line, by level, between the two rows around it. Where
no throttles were found, the section shows a gap in place of a table. Tables assume no ballast. If the
ship ever spins, a last line says whether a weight from the report holds it steady all the way.

`--csv` prints that table in place of the report, from full to empty, with its exact numbers as fractions:

    $ out/balance --csv examples/first-light | head -n 4
    fuel,left,right,top
    1,0.2547,0.4898,1
    0.9687,0.2609,0.5008,1
    0.9375,0.2674,0.5121,1

The exit code is then 3 if the ship has no tank, if the burn has a gap, or if the file can't be written.
Standard error says why.

## What is proved, and what is only tested
### Proved
The proofs start from the triangles that were read from a file, and cover the runs that end without a crash.
- A part is refused for its edges if, and only if, it isn't [closed](src/closure.stet). Closed means that
  along every edge, as many faces run one way as the other.
- The counts of open and otherwise faulty edges are [exact](src/edges.stet). Corners are joined if, and
  only if, they're in the same place. The edges of a face with no repeated corner are the sides that were
  drawn.
- A part that isn't closed gets no figures, and the report has its name and its count of any open edges.
  Its ship gets no totals and no advice, and the command exits with 1.
- Without `--csv`, a report's exit code is 0 if every part was measured, and otherwise 1.
- The SIMD sums are, to the last bit, those of [adding a triangle at a time](src/plain_sums.stet) in a
  fixed order. Packing triangles for them leaves out those with two corners in one place, and no others.
- The throttles for full or empty tanks are one for each engine, from off to full power, and each is
  written with its exact value.
- Every level of a burn is in a table or a gap. A table's rows run from one end to the other, and every
  throttle in them is from off to full power.
- A CSV is written from one such table, which runs from full to empty. Turning a level or a throttle into
  its text rounds nothing.
- With `--csv` and exit code 0, standard output has just the file, with its control characters replaced
  on a terminal. With any other code it's empty, unless the write failed.
- Faces that no part asks for are listed as unused, and no others are.
- Two steps of the fast readers are proved as well. One tests and converts the digits of an OBJ line, and the
  other checks that an STL point which is shared has the numbers in the file.

### Checked on every run
- Throttles and ballast are tried on the whole ship, and dropped unless they leave at most 0.02°/s² of spin.
- A burn's table is tried at each row and at every level between two rows, and is only printed if the ship
  flies straight at all of them.
- It's proved that neither the report nor the CSV can skip those two checks. The report also checks that
  it's on just the parts that ship.json lists.

### Only tested
- **The mass figures** are tested against [a plain version](src/plain.tests), on shapes of many sizes and
  slants. Volume and mass agree to within 1e-9 of themselves, the center to within 1e-9 × L, and inertia to
  within 1e-9 × mass × L², where L is the longest side of the box around the part or ship.
- **Reading files** is tested by comparing the fast readers with plain ones. The tests cover which part a
  face goes to, the names in a file, two spellings of one file, and refusing damage without a crash.
- **Judging a closed part** is only tested. That's measuring every sound one, telling a cavity from an
  inside-out piece and foil from a two-sided sheet, and finding copies, in any order of faces.
- **The physics** is only tested, as are which engines fire, how tanks drain, how throttles are blended,
  and that a burn is worked out for your ship and its engines. The tests read the advice and the tables
  as they're printed, and fly the ship by plain physics.
- **The searches** are tested to find throttles for ships of 100 g to 10,000 tonnes, with engines of up to
  10,000 times their weight, and to put ballast on the named part where it has the most leverage. Where a
  burn's rows and gaps go, its worst spin and its line on ballast are only tested too.
- **The layout** of the report and the CSV is only tested. That's putting each number in its right place and
  under the right heading, quoting names, and what goes to standard error. It's also only tested that every
  ship with a tank and no gap gets a CSV.

## Limits
- The tolerance is for parts that fill at least a ten-thousandth of L³, and thinner ones lose digits. The
  report rounds to about six digits.
- A mesh can have 2^29 triangles, and a size from 1e-50 to 1e50. Figures that overflow are refused, and
  with `--burn` or `--csv` that goes for every level of fuel. A text mesh can't be in UTF-16.
- An inside-out piece with under 1% of the part's area can be missed, and is then subtracted. So a thin
  inside-out strut can pass as a cavity if its ends are inside the rest, or pass if it shares an edge.
- Two-sided faces that share an edge with a solid add nothing, and get no remark. If they're twisted, they
  count as any warped faces do.
- A face can have any number of corners, and can be concave. But one that's warped, or whose outline
  crosses itself, is taken to be the fan of triangles around its first corner. Your game may split it
  another way. The mass figures can then differ, and ballast can be off the game's surface by as much as
  the face is warped, and may not have the most leverage.
- A concave face that's warped by over 1% of the part's longest side, or a convex one that's warped by more
  than its wall is thick, can get the part refused as inside out. Export such faces as triangles.
- A cavity that reaches the wall and shares no corner with it can be refused. So can pieces that between
  them repeat every face of a closed shape, as three crossing bars of unit squares do.
- The search for throttles can fall up to a tenth short of the most thrust, and can miss settings that only
  work within the last 1% of the limit on spin or slide.
- A burn with any gap gets no CSV, even for the stretch that has throttles. A write that fails can leave
  part of the file, so go by the exit code.

### Time and memory
[slow/fine_ship.py](slow/fine_ship.py) times a ship of 40 parts and 6.3 million triangles. These are its
times on a 4-core EPYC, with the files in the system's cache:

| Its faces are listed | As one OBJ file of 540 MB | As 40 binary STL files |
|-|-|-|
| in rows of 16 quads or more, split or not | 43 ms, 68 MB | 34 ms, 61 MB |
| in tiles of 4 by 4 | 160 ms, 300 MB | 210 ms, 270 MB |
| shuffled | 450 ms, 370 MB | 430 ms, 280 MB |

- Each part is summed on one core, and an OBJ file with wrapped lines or only carriage returns is read on one.
- For each million triangles, text STL takes about 0.8 s, and a part with mostly repeated faces 0.6 s. Faulty
  edges, a cavity or a sheet, even on a corner, add about 0.1 s, or over 0.5 s if the faces are shuffled.
- Concave faces add about 5 ms for each million triangles, and 1 to 3 µs for each of their corners. That
  can be 20 µs if they're warped and have tens of thousands of corners.
- For 20 engines and 10 tanks, `--burn` and `--csv` typically take 0.07 s, and under a second at up to 100 g
  of acceleration. Stronger ships can need thousands of rows, and took up to 1.7 s.
- Thousands of copies of a piece in one place are slow, and can run out of memory. 1,000 open domes
  (480,000 triangles) took 56 s and 5.8 GB, 30,000 closed cubes 18 s, and 30,000 open ones over 24 GB.
- Thousands of long cavities are slow. 3,600 tubes took 16 s, and 10,000 (640,000 triangles) 90 s or more.

[NOTES.md](NOTES.md) has the finer rules.
