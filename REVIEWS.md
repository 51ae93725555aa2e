# Reviews
Each review is of the commit that it names. The bugs in the two below have since been fixed, apart from
the time and memory for many copies or long cavities, which README.md gives as limits. The owner asked for
a remark about sheets, and settled their other questions as built.

## 2027-01-07, of c6ea098
Two bugs. Neither gives wrong figures: one refuses a sound part, and one exhausts time and memory.

### Bugs
Both use this ship.json:

    {"forward": [0, 0, -1], "parts": [{"name": "hull", "mesh": "m.obj", "density": 100}],
     "engines": [{"name": "e", "at": [0, 0, 3], "thrust": 1000}]}

**1. A thin concave wing with a slight bend is refused as inside out.** This m.obj is a dart 10 m wide
and 0.1 m thick, with its notch raised by 0.05 m, which is 0.5% of its longest side:

    v 0 0 0.05
    v 5 -4 0
    v 0 4 0
    v -5 -4 0
    v 0 0 0.15
    v 5 -4 0.1
    v 0 4 0.1
    v -5 -4 0.1
    f 2 1 4 3
    f 6 7 8 5
    f 1 2 6 5
    f 2 3 7 6
    f 3 4 8 7
    f 4 1 5 8

- Right answer: 2 m³ and a full report. The top is the bottom moved up by 0.1 m, over 20 m², so they never
  cross. NOTES.md says that a concave face isn't taken for a fold if it's flat to within 1% of the part's
  longest side, and README.md gives the same limit.
- It printed `"hull" passes through itself, so that some of it is inside out.`, and exited with 1.
- With the same first two faces listed as `f 1 4 3 2` and `f 5 6 7 8`, it gets 2 m³.
- Plates shaped like a V, an L or a U are refused too, from some first corners. A V that's 10 m wide and
  0.02 m thick is refused with a bend of 0.1%. Some random plates got the other message, `has a piece
  that's inside out, at …. Recalculate its normals.`

**2. Many copies of an open piece in one place take a minute and gigabytes, or get the program killed.**
An array with no offset, or an export that loses its instances' positions, makes such a file. Here m.obj
is one piece written out N times, with the same coordinates:

| Piece | N | Triangles | What it did |
|-|-|-|-|
| The top half of a sphere, 8 rings of 32 faces | 500 | 240,000 | 8 s, 1.5 GB |
| The same | 1,000 | 480,000 | 56 s, 5.8 GB |
| A unit cube without its bottom | 10,000 | 100,000 | 11 s, 7.6 GB |
| The same | 30,000 | 300,000 | Killed after 31 s, with 24 GB of memory, and printed nothing |

- Right answer: the part is named for its faulty edges, with exit code 1, in about a second. README.md gives
  0.6 s a million triangles for a part in which most faces are repeated. The same 1,000 domes take 0.07 s
  when they're spread out.
- Closed copies are slow too: 11 s for 1,000 whole spheres, and 18 s for 30,000 whole cubes.

### For the owner to decide
These follow NOTES.md, but could hurt a user. I saw each one. The first five give exit code 0, and no remark.

1. **Should a sheet that's left out get a remark?** A part with a 2 m cube, and a 3 m cube whose faces are
   each there both ways, as in a two-sided export, gets 8 m³. The larger cube is dropped. By itself, a
   two-sided cube is told that it "is flat", and to "give it some thickness".
2. **Should a thin inside-out strut pass as a cavity?** Take boxes from (-5, -5, -10) to (5, 5, 10) and from
   (8, -2, -4) to (12, 2, 4), and an inside-out one from (4.5, -0.1, -0.1) to (8.5, 0.1, 0.1). The strut is
   subtracted, for 2127.84 m³, though three quarters of it is in the open. README.md's "Pieces" says that
   such a piece costs the part its volume. A thin one that shares an edge with the rest is subtracted too.
3. **Should a warped face get a remark?** NOTES.md's bent wing gets 0.53, 0.8 or 1.07 m³, by which corners
   are listed first. Its twisted sheet adds 0.2 m³ to a solid.
4. **Should a copy that's split differently be noticed?** A cube of quads, with the same cube in triangles
   on top of it, gets twice the volume.
5. **Are steps of 0.01% fine enough for a game that blends smoothly?** Between two steps, 5 of 937 random
   ships with a CSV spun by over twice the limit, and the worst by 20 times. That lasts under one step.
6. **Should a sound solid ever be refused?** Three crossing bars of unit squares are called a copy. A gear
   with 50,000 needle-sharp teeth, 70 m thick, is called flat.

### What I tried, and found right
- 2,000 random ships, against separate physics and a separate solver: mass, throttles, ballast and the line of
  thrust as printed, missed settings, gaps, blends at sampled levels, and the CSV against `--burn`.
- 3,000 ships with numbers from 1e-300 to 1e300, for crashes, and for the exit codes of `--csv`.
- 4,000 meshes with dropped, flipped or doubled faces, in OBJ of mixed styles and both kinds of STL, against
  a separate count of open edges. Then nearly all of them again, cut short or with bytes changed.
- 14,000 sound parts: flat concave plates, hollow shells, voxels and overlapping pieces, turned and rounded.
- Odd engine names, byte-order marks, other encodings and line endings, links, a pipe for a mesh, a file
  rewritten while it's read, and output that's full or closed.
- 20,000 parts (5 s with `--burn`), and 64,000 cavities (2 s). Faces of 100,000 corners can be slow: two
  such discs with 8,000 cavities between them took 20 s, and the gear above, there twice, 47 s.

## 2027-01-07, of b65a69e
A second look at the same code, where the first didn't go. Four more bugs, of which the first two give wrong
figures with exit code 0 and no remark. The two above are still open.

### Bugs
They use the ship.json above. In a mesh here, `;` stands for a line break.

**1. An inside-out piece with 9% of the area is subtracted, if the part has a concave face.** This is an
L-shaped frame of 0.1 m bars, 10 m each way. A 2 m bar on the end of one arm is inside out:

    v 10 0 0; v 0 0 0; v 0 10 0; v 0.1 10 0; v 0.1 0.1 0; v 10 0.1 0
    v 10 0 0.1; v 10 0.1 0.1; v 0.1 0.1 0.1; v 0.1 10 0.1; v 0 10 0.1; v 0 0 0.1
    v 12 0 0; v 12 0.1 0; v 12 0.1 0.1; v 12 0 0.1
    f 1 2 3 4 5 6; f 7 8 9 10 11 12; f 1 6 8 7; f 6 5 9 8; f 5 4 10 9; f 4 3 11 10; f 3 2 12 11; f 2 1 7 12
    f 1 13 14 6; f 7 8 15 16; f 1 7 16 13; f 14 15 8 6; f 13 16 15 14; f 1 6 8 7

- Right answer: `has a piece that's inside out`, and exit code 1. NOTES.md lets a piece that shares an edge
  pass only with under 1% of the area, or a few percent if its faces are scattered. This has 9.3%, and its
  faces are together. Rule 1 also says that a flat face's first corner doesn't matter.
- It gave a full report, with 0.179 m³ and a balance point of (1.5919, 2.8154, 0.05). With the bar the right
  way out, those are 0.219 m³ and (3.3103, 2.3103, 0.05).
- With the first two faces listed as `f 2 3 4 5 6 1` and `f 12 7 8 9 10 11`, it's rightly refused.
- A comb with 100 teeth, and an inside-out plate with 9.5% of the area, got 1.699 m³ from each of ten first
  corners. With the plate the right way out, it has 2.499 m³.

**2. In a text STL, a facet that's all on one line is dropped without a word.** Here the mesh is m.stl, with
two solids, as when two exports are joined. The first is a cube from (-1, -1, -1) to (1, 1, 1), with seven lines
for each facet. The second is a box from (2, -1, -1) to (5, 1, 1), with each of its facets like this:

    facet normal 0 0 0 outer loop vertex 2 -1 -1 vertex 2 1 -1 vertex 5 1 -1 endloop endfacet

- Right answer: 20 m³, or a message about that line. Rule 7 says that every face is in a part, or the report
  says where it was left out.
- It gave a full report, with 12 triangles and 8 m³. A file with only such lines is told that it `has no
  triangles`.

**3. A cavity that's well inside a part is refused, if it lines up with a face.** This is a slab with a tower
on one corner, and a 2 × 2 × 1 m cavity under the tower. The cavity is at least 1 m from every face, and its
top is level with the slab's:

    v 4 -4 0; v 4 0 0; v 0 0 0; v 0 4 0; v -4 4 0; v -4 -4 0; v -4 -4 -2; v -4 4 -2; v 4 4 -2; v 4 -4 -2
    v 0 0 2; v 4 0 2; v 4 4 2; v 0 4 2
    v 1 1 -1; v 3 1 -1; v 3 3 -1; v 1 3 -1; v 1 1 0; v 3 1 0; v 3 3 0; v 1 3 0
    f 1 2 3 4 5 6; f 7 8 9 10; f 11 12 13 14; f 7 10 1 6; f 8 7 6 5; f 2 1 10 9 13 12; f 4 14 13 9 8 5
    f 3 2 12 11; f 4 3 11 14
    f 15 16 17 18; f 19 22 21 20; f 15 19 20 16; f 17 21 22 18; f 16 20 21 17; f 15 18 22 19

- Right answer: 156 m³ and a full report. README.md says that a piece which faces inward inside the rest is a
  cavity, and this one doesn't reach the wall.
- It printed `"hull" has a piece that's inside out, at (1, 1, -1). Recalculate its normals.`, and exited with 1.
- That happens from four of the first face's six corners. As `f 6 1 2 3 4 5`, it gets 156 m³. It's also
  measured if the cavity's top is 1 mm higher.
- A hull of two closed halves, from (-2, -2, -4) to (0, 2, 4) and from (0, -2, -4) to (2, 2, 4), is refused in
  the same way with a round cavity of radius 1 at its center. Moved 1 mm along x, it gets 123.878 m³.

**4. Many long cavities take minutes.** The part is a block of 1 × 1 × 3 m, like a heat exchanger, with a grid
of N × N sealed tubes along z. Each is 2.8 m long, with 16 sides and a radius of 0.3 / N m:

| N | Triangles | Time, in a release build |
|-|-|-|
| 30 | 57,612 | 1.2 s |
| 60 | 230,412 | 16 s |
| 100 | 640,012 | 89 s |

- Right answer: the same figures, in about a second. README.md gives a part with a cavity 0.1 s more for each
  million triangles. The last one takes 0.4 s if its tubes are 0.01 m long.

### For the owner to decide
1. **Should a thin hollow hull with warped faces get a remark?** This is question 3 above, but it takes far less
   warp. A 16-sided tube of quads, 4 m wide and 10 m long, is twisted by 15° and has a 1 cm wall. It gets
   1.46 m³ if the inner faces start at the same corners as the outer, and 0.94 m³ if they're listed backward.
   With a 2 mm wall, a twist of 5° gets it refused as inside out.
2. **Should a cavity be allowed to be larger than each piece around it?** Boxes from (-2, -2, -4) to (2, 2, 0.1)
   and from (-2, -2, 0) to (2, 2, 4), hollowed to a 0.2 m wall by one cavity, are told to recalculate their
   normals, which are right.
3. **Is memory a concern when many objects are misnamed?** If an export renames all of 10,000 objects, each
   of which is a part, the right message takes 7 s and 4.9 GB.

### What I tried, and found right
- 11,000 ships built around a known straight setting, with many ties: rings of engines, engines in one place, and
  32 steering engines. Each flew straight or got throttles that do, with at least 85% of the known thrust.
- 8,900 ships of scaled and placed boxes, many with faces in one plane. Ballast was on the part that it named,
  had the most leverage, and was found whenever a spot clearly existed.
- 400 OBJ files of up to 160,000 quads, with mixed number formats, negative indexes, holes and 5 MB lines. The
  fast reader agreed with the plain one, and with separate volumes and counts of open edges. Each file's first
  object was tried as a binary STL too.
- `--burn` with 10 tanks: at most 0.5 s for 200 ships of 20 engines, and 3.6 s for 40 ships of 100. One ship
  of 500 engines took 70 s, for nearly 5,000 rows.
- ship.json with repeated, misspelled or mistyped fields, deep nesting and paths that leave the folder. Also
  joined STL files, cones of 200,000 sides, 64,000 voxels, and long rods. One of 20 km by 1 cm is called flat.
