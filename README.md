# Spaceship Balance Check

Your spaceship looks wonderful, but it spins as soon as its engines fire. `balance` reads its meshes,
densities and engines, and finds its mass, balance point and inertia (its resistance to turning). It
reports the spin with the tanks full and empty, and suggests throttles or ballast that stop it.

    stet release -o out/balance
    out/balance examples/first-light

After a table of the parts, that prints this, and then the same with the tanks empty:

    Tanks full
      Mass            6861.18 kg
      Balance point   (0.2499, 0.4086, 0.6412) m
      Inertia         32472.6    700.7    608.7  kg·m²
                        700.7  39750.8  -2407.7
                        608.7  -2407.7  15099.1
      Thrust          80000 N, for 11.7 m/s²
      At full power   SPINS by 56.9°/s²: the nose swings toward +x and +y
                      about x, y and z, that's (47.9, -30.1, -6.7)°/s²
      Line of thrust  passes (-0.2499, -0.3336, 0) m from the balance point
      Throttles       left   25.47%
                      right  48.98%
                      top      100%
                      That keeps 52.9% of the thrust, and flies straight, with 0.0006°/s² of spin.
      Ballast         2792 kg at (-0.614, -0.745, -2.084) m, on "hull", stops the spin at full power.
                      But the ship would spin with the tanks empty: the fuel is off the line of thrust.

Use the throttles or the ballast, not both. Or move every engine by the opposite of "Line of thrust".
That's enough unless the engines are aimed so that they twist the ship, and the report says if they are.
The inertia is the tensor about the balance point, and the spin is how fast turning builds up from rest.

The exit code is 0 after a full report, 1 if a part has no volume, and 2 if the ship can't be read.

## The whole burn
Throttles for full tanks stop working as the fuel burns. `balance --burn FOLDER` adds a section that
covers every level of fuel, in steps of 0.01% of its whole mass, if the ship has a tank and every part
has a volume:

    Whole burn
      At full power   SPINS by up to 583°/s², with 0% of the fuel left
      100% to 38%     Fuel   left  right  Thrust
                      100%    20%   100%     60%
                       38%  0.16%   100%   50.1%
      38% to 0%       found no setting that flies straight
      Ballast         no suggested weight holds all the way

Have your game blend each throttle in a straight line, by level, between the two rows around it. A table
has a row at each end, where a tank runs dry, and halfway between any two rows whose blend wouldn't fly
straight. Each 1% of the burn is a gap, with no table, if no throttles were found at some level in it.
Tables assume no ballast. The last line says whether a weight from the report holds the ship steady at
full power all the way, and is left out if the ship never spins.

### As a file for your game
`balance --csv FOLDER > throttles.csv` gives that table in place of the report, with or without `--burn`:

    fuel,left,right
    1,0.8,1
    0.5,0.8696,1
    0,0.9524,1

Each line has a level of fuel and each engine's throttle, from full to empty. They're the table's exact
numbers as fractions, so 86.96% is `0.8696`. A name with a comma, a double quote or a line break goes
in double quotes, with its own doubled. Lines end with a line feed.

The exit code is 0 with a file, and 1 and 2 mean what they do for a report. It's 3 if the ship has no
tank, if the burn has a gap, which your game couldn't blend across, or if the file can't be written.
Standard error says why, and also gets any remarks about parts and unused faces. Unless the code is 0,
standard output is empty, though a write that fails partway can leave part of the file.

## Describing a ship
A ship is a folder with meshes, in OBJ or STL (binary or text), and a `ship.json` like
[the example's](examples/first-light/ship.json). Units are meters, kilograms and newtons. A text mesh can
have any line endings, but can't be in UTF-16.

| Field | Meaning |
|-|-|
| `forward` | The way that the nose points, such as `[0, 0, -1]` |
| `parts`: `name`, `mesh` | A name, and a file in the folder |
| `density` | kg/m³ over the part's whole volume. A hull that's mostly air might be 150, and solid aluminum is 2700 |
| `object` (optional) | One object or group of an OBJ file, in place of all of it |
| `fuel_density` (optional) | Makes the part a tank. This is added to `density` while it's full |
| `drain` (optional) | For a tank, a whole number from 1 up, and 1 if left out. Lower numbers run dry first, and tanks with the same number stay equally full |
| `scale`, `at` (optional) | Meters for each unit of the mesh, and where its origin goes |
| `engines`: `name`, `at`, `thrust` | A name, a position, and the force at full power. An engine has no mass unless you also make it a part |
| `pushes` (optional) | The way that the engine pushes the ship, opposite to its flame, if that isn't `forward`. It fires at full power only if that's over 0.1° forward of sideways |

Each part has to be closed. One that isn't gets no volume, and a line such as:

    "hull" has 4 open edges. One runs from (-1, -1, -3) to (-1, 1, -3). Fill the holes.

**Pieces.** A part can have several pieces, and where they overlap, both count. A piece that faces inward
inside the rest is a cavity, and one that's only a sheet is left out. Any other that's inside out, or
one that was duplicated in place, costs the part its volume. That goes for a piece on a corner too.

    "hull" has a piece that's there twice, at (-1, -1, -1). Remove the copy.

An inside-out piece with under 1% of the part's area can be missed, and is then subtracted. So a thin
inside-out strut can pass as a cavity if its ends are inside the rest, or pass if it shares an edge.

**What's left out.** A piece with faces on both sides isn't in the figures. Nor are the faces of an OBJ
file that no part uses, or its curved (`surf`) surfaces. The report says so under the table of parts:

    "hull" has a two-sided piece that's left out, at (3, 0, 0). If it's a solid, export it with one side.
    ship.obj has faces that no part uses, in: fin, mast

The whole of an `o` or `g` line is one name. So `g hull fin` is the group "hull fin", which
`"object": "hull"` doesn't ask for. If it's left out, that line shows it.

**Faces.** An OBJ face can have any number of corners, and can be concave. Ballast goes on a face as it
was modeled, at a spot with the most leverage. That includes a face that's flat apart from rounding.

A face that's warped, or whose outline crosses itself, has no single surface. It's taken to be the fan
of triangles around its first corner. Ballast goes only on its outline, or where the fan is inside the
outline an odd number of times, as seen facing the largest triangle. The limit is that your game may
split that face another way. The spot can then be off the game's surface by as much as the face is
warped, and may not have the most leverage, and the mass figures can differ too.

The fan of a concave face can fold over. If the face is flat to within 1% of the part's size, the part
is judged by triangles that stay inside that face, and gets their figures if the fans don't pass. A face
that's warped by more, or a convex one that's warped by more than its wall is thick, can get the part
refused as inside out. To be sure, export such faces as triangles.

## How sure the answers are
**Tolerance.** The SIMD sums agree with a plain version to one part in a billion: volume and mass
within 1e-9 of themselves, the center within 1e-9 × L, and inertia within 1e-9 × mass × L², where L is
the longest side of the box around the part or ship. That's for parts that fill at least a
ten-thousandth of L³. Thinner ones lose digits. The report rounds to about six digits.

**Proved,** starting from the triangles that were read from a file. A proof covers the runs that end
without a crash. Laying out the report and the CSV, with each number in its right place, is only tested.
- A part is refused for its edges if, and only if, it isn't [closed](src/closure.stet). Closed means that
  along every edge, as many faces run one way as the other.
- The counts of open and otherwise faulty edges are exact, as [a look at every pair of
  points](src/edges.stet) gives them. Corners are joined if, and only if, they're in the same place. The
  edges of a face with no repeated corner are the sides that were drawn.
- A part that isn't closed gets no figures, and the report has its name and its count of any open edges.
  Its ship gets no totals and no advice, and the command exits with 1.
- Without `--csv`, a report's exit code is 0 if every part was measured, and otherwise 1.
- Packing triangles for the sums leaves out those with two corners in one place, and no others.
- The SIMD sums are, to the last bit, those of [adding a triangle at a time](src/plain_sums.stet) in
  a fixed order. That the mass figures are right is only tested: the formulas, their rounding, and
  scaling, placing and adding up the parts.
- The throttles for full or empty tanks are one for each engine, from off to full power, and each is
  written with its exact value.
- Every level of a burn is in a table or a gap. A table's rows run from one end to the other, and every
  throttle in them is from off to full power.
- A CSV is written from one such table, which runs from full to empty. Turning a level or a throttle into
  text rounds nothing. That the lines hold the table's own numbers, and that names are quoted, is only
  tested.
- With `--csv` and exit code 0, standard output has just the file, with its control characters replaced
  on a terminal. With any other code it's empty, unless the write failed. What goes to standard error is
  only tested.
- Faces that no part asks for are listed as unused, by their group or else their object, and no others
  are. Finding the names in a file, and matching two spellings of a file, are only tested.
- Some steps of the fast readers: testing and converting the digits of an OBJ line, and checking that
  an STL point which is shared has the numbers in the file. Reading as a whole is only tested.

**Checked on every run**
- Throttles and ballast are tried on the whole ship before they're suggested, and dropped unless they
  leave at most 0.02°/s² of spin, which is 1° in the first ten seconds. That the report can't skip this
  check is proved. The physics that it uses is only tested, and so is putting advice for full tanks and
  for empty ones under the right heading.
- A burn table is tried at each row, and blended at every level between two rows, and is only printed
  if the ship flies straight at all of them. That neither the report nor the CSV can skip this check is
  proved. That the ship it tries is yours, with all its engines in order and the right fuel in each tank,
  is only tested, and so is the blend's formula.
- The report is on just the parts that ship.json lists.

**Only tested**
- That a file's faces are read as they're written, with any line endings or layout, and go to the right
  part. The fast readers are compared with plain ones, and the printed count of open edges with one made
  from the file's faces.
- That a sound ship is measured, and not refused for some other reason, such as rounding. That's tried
  from any first corners on thin, bent plates, and on cavities that line up with a face or a seam.
  [NOTES.md](NOTES.md) has some that are refused.
- The tolerance, against [the plain version](src/plain.tests), on shapes of many sizes and slants, and
  with concave faces from any first corner.
- That throttles are found when they exist, for ships of 100 g to 10,000 tonnes, with engines of up to
  10,000 times their weight. [NOTES.md](NOTES.md) says what the search can miss.
- That advice works with its numbers as they're printed, including the line of thrust, and that ballast
  works both full and empty if the fuel is on that line.
- That a game which reads the printed tables flies straight at every level, by plain physics and a
  [plain version](src/tankers.tests) of draining. That gaps and rows are just where the rules put them,
  and what the section says of the worst spin and of ballast.
- That a ship with a tank and no gap gets a CSV, whose rows and numbers are those that `--burn` prints.
- That ballast is on the part that it names and has the most leverage, on prisms with concave ends.
- That the fast searches for folds and ballast give exactly the answers of plain versions, and that a
  second piece is never overlooked.
- That a part which is closed, but is no solid, gets no volume. That's telling a sheet with two sides
  from foil, and an inside-out piece from a cavity. Sheets are left out of the sums, with a remark, and
  nothing else is. An inside-out piece on an edge is refused from 1% of the area up.
- That just the engines that are over 0.1° forward of sideways fire at full power.
- That a copy is found, and a piece on a corner is judged as a separate one is, in any order of faces.
  The pieces are compared with those of a plain search along every edge.
- That damaged files are refused without a crash.

## Speed
[slow/fine_ship.py](slow/fine_ship.py) times a ship of 40 parts and 6.3 million triangles. On a 4-core
EPYC, with the files in the system's cache:

| Its faces are listed | As one OBJ file of 540 MB | As 40 binary STL files |
|-|-|-|
| in rows | 43 ms, 68 MB | 34 ms, 61 MB |
| in tiles of 4 by 4 | 160 ms, 300 MB | 210 ms, 270 MB |
| shuffled | 450 ms, 370 MB | 430 ms, 280 MB |

Rows of 16 quads or more, as a lathe, a loft or a grid makes, are fastest, because each is kept and
checked as one [strip](src/strip_list.stet). That holds if they're split into triangles too. Each part
is summed on one core. A part with faulty edges, a cavity or a sheet takes about 0.1 s more for each
million triangles, since all its corners then have to be joined, and over 0.5 s more if they're
shuffled. One in which most faces are repeated takes about 0.6 s a million, and text STL about 0.8 s.
An OBJ file with wrapped lines is read by the plain reader, on one core, and one with only carriage
returns takes one core too.

A part with concave faces is checked a second time, which takes about 5 ms more
for each million triangles, and 1 to 3 µs for each corner of those faces. If they're warped and have tens
of thousands of corners, that can be 20 µs.

For 20 engines and 10 tanks, `--burn` typically takes 0.07 s on four cores. The time grows with the
rows, which strong engines need more of. Of 600 random ships, those of up to 100 g of acceleration took
at most 0.8 s, and a few stronger ones, with thousands of rows, took up to 1.7 s. `--csv` takes as long.

## Limits
- Two-sided faces that share an edge with a solid are part of its piece. They add nothing and get no
  remark, so a two-sided cube on an edge of the hull weighs nothing.
- A burn with any gap gets no CSV, even for the stretch that has throttles. A write that fails can leave
  part of the file, so go by the exit code.
- Thousands of copies of a piece in one place are slow, and can run out of memory. 1,000 open domes
  (480,000 triangles) took 56 s and 5.8 GB, 30,000 closed cubes 18 s, and 30,000 open ones over 24 GB.
- Thousands of long cavities are slow. 3,600 tubes took 16 s, and 10,000 (640,000 triangles) 90 s or more.
- [NOTES.md](NOTES.md) has the rest.
