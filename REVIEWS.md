# Reviews

## 2027-01-07, of c6ea098
Two bugs. Neither gives wrong figures: one refuses a sound part, and one exhausts time and memory.

### Bugs
Both use this ship.json:

    {"forward": [0, 0, -1], "parts": [{"name": "hull", "mesh": "m.obj", "density": 100}],
     "engines": [{"name": "e", "at": [0, 0, 3], "thrust": 1000}]}

**1. A thin concave wing with a slight bend is refused as inside out.** This m.obj is a dart 10 m wide
and 0.1 m thick, with its notch raised by 0.05 m, which is 0.5% of its longest side:

    v 0 0 0.05
    v 5 -4 0
    v 0 4 0
    v -5 -4 0
    v 0 0 0.15
    v 5 -4 0.1
    v 0 4 0.1
    v -5 -4 0.1
    f 2 1 4 3
    f 6 7 8 5
    f 1 2 6 5
    f 2 3 7 6
    f 3 4 8 7
    f 4 1 5 8

- Right answer: 2 m³ and a full report. The top is the bottom moved up by 0.1 m, over 20 m², so they never
  cross. NOTES.md says that a concave face isn't taken for a fold if it's flat to within 1% of the part's
  longest side, and README.md gives the same limit.
- It printed `"hull" passes through itself, so that some of it is inside out.`, and exited with 1.
- With the same first two faces listed as `f 1 4 3 2` and `f 5 6 7 8`, it gets 2 m³.
- Plates shaped like a V, an L or a U are refused too, from some first corners. A V that's 10 m wide and
  0.02 m thick is refused with a bend of 0.1%. Some random plates got the other message, `has a piece
  that's inside out, at …. Recalculate its normals.`

**2. Many copies of an open piece in one place take a minute and gigabytes, or get the program killed.**
An array with no offset, or an export that loses its instances' positions, makes such a file. Here m.obj
is one piece written out N times, with the same coordinates:

| Piece | N | Triangles | What it did |
|-|-|-|-|
| The top half of a sphere, 8 rings of 32 faces | 500 | 240,000 | 8 s, 1.5 GB |
| The same | 1,000 | 480,000 | 56 s, 5.8 GB |
| A unit cube without its bottom | 10,000 | 100,000 | 11 s, 7.6 GB |
| The same | 30,000 | 300,000 | Killed after 31 s, with 24 GB of memory, and printed nothing |

- Right answer: the part is named for its faulty edges, with exit code 1, in about a second. README.md gives
  0.6 s a million triangles for a part in which most faces are repeated. The same 1,000 domes take 0.07 s
  when they're spread out.
- Closed copies are slow too: 11 s for 1,000 whole spheres, and 18 s for 30,000 whole cubes.

### For the owner to decide
These follow NOTES.md, but could hurt a user. I saw each one. The first five give exit code 0, and no remark.

1. **Should a sheet that's left out get a remark?** A part with a 2 m cube, and a 3 m cube whose faces are
   each there both ways, as in a two-sided export, gets 8 m³. The larger cube is dropped. By itself, a
   two-sided cube is told that it "is flat", and to "give it some thickness".
2. **Should a thin inside-out strut pass as a cavity?** Take boxes from (-5, -5, -10) to (5, 5, 10) and from
   (8, -2, -4) to (12, 2, 4), and an inside-out one from (4.5, -0.1, -0.1) to (8.5, 0.1, 0.1). The strut is
   subtracted, for 2127.84 m³, though three quarters of it is in the open. README.md's "Pieces" says that
   such a piece costs the part its volume. A thin one that shares an edge with the rest is subtracted too.
3. **Should a warped face get a remark?** NOTES.md's bent wing gets 0.53, 0.8 or 1.07 m³, by which corners
   are listed first. Its twisted sheet adds 0.2 m³ to a solid.
4. **Should a copy that's split differently be noticed?** A cube of quads, with the same cube in triangles
   on top of it, gets twice the volume.
5. **Are steps of 0.01% fine enough for a game that blends smoothly?** Between two steps, 5 of 937 random
   ships with a CSV spun by over twice the limit, and the worst by 20 times. That lasts under one step.
6. **Should a sound solid ever be refused?** Three crossing bars of unit squares are called a copy. A gear
   with 50,000 needle-sharp teeth, 70 m thick, is called flat.

### What I tried, and found right
- 2,000 random ships, against separate physics and a separate solver: mass, throttles, ballast and the line of
  thrust as printed, missed settings, gaps, blends at sampled levels, and the CSV against `--burn`.
- 3,000 ships with numbers from 1e-300 to 1e300, for crashes, and for the exit codes of `--csv`.
- 4,000 meshes with dropped, flipped or doubled faces, in OBJ of mixed styles and both kinds of STL, against
  a separate count of open edges. Then nearly all of them again, cut short or with bytes changed.
- 14,000 sound parts: flat concave plates, hollow shells, voxels and overlapping pieces, turned and rounded.
- Odd engine names, byte-order marks, other encodings and line endings, links, a pipe for a mesh, a file
  rewritten while it's read, and output that's full or closed.
- 20,000 parts (5 s with `--burn`), and 64,000 cavities (2 s). Faces of 100,000 corners can be slow: two
  such discs with 8,000 cavities between them took 20 s, and the gear above, there twice, 47 s.
