# Notes

## What must always hold
1. A part with open edges is named, with the exact number of them. That and the mass figures hold for
   a flat face of any shape, whichever corner is listed first.
2. No volume is made up: a part that doesn't enclose a solid gets none, and its ship gets no figures.
3. Mass, balance point and inertia agree with a plain version, within the tolerance in README.md.
4. A suggested throttle is never below off or above full power.
5. Advice works: with the throttles or the ballast exactly as printed, the ship stops spinning. So it
   does if the engines are moved by the opposite of the line of thrust, unless the report says it won't.
   Ballast is on a face of the part that it names, as that was modeled, to within the printed digits.
6. A damaged file gets a message that says what's wrong, and never a crash.
7. Every face with any area in a ship's mesh files is in the figures, or the report says where it was
   left out.
8. The order of a file's faces never decides whether a copy, or a piece on a corner, is noticed.
9. At every level that a burn table covers, its throttles, blended exactly as printed, fly straight, and
   lie between off and full power.
10. Every level of fuel is in a table or a gap.
11. Each number in the CSV has exactly the value that `--burn` prints for it, with nothing rounded.
12. A CSV is one table from full to empty, so rule 9 holds between any two of its lines.
13. Within the limits that are recorded here and in README.md, a sound part is measured and an inside-out
    piece is refused, whichever corners the faces start at.

## Other rules that a user would notice
- A ship is a folder with a ship.json, and meshes in STL or OBJ.
- In a text mesh, a line ends in a line feed, a carriage return, or the two together.
- A text mesh that starts with UTF-16's byte-order mark is refused, and so is an OBJ file with a line that
  does, as when exports are joined. UTF-8's mark is skipped in the same places.
- In a text STL file, a facet's words may be spread over lines in any way. A solid's name, or any other
  text after a keyword and its numbers, runs to the end of its line, or to a facet that starts there.
- In an OBJ file, a backslash at the end of a vertex's or a face's line continues it. Elsewhere it's text.
- A ship flies straight if ten seconds at full power, from rest, turn it by at most 1°, and its push is
  within 1° of its nose.
- A ship with an open part gets no totals and no advice. Its closed parts are still listed.
- Corners are joined only if they're at exactly the same place. A gap of any width is a hole.
- An edge is a side of a face as it was modeled, and is open if it has one face. Edges with three, five
  or more, and edges whose faces point opposite ways, are counted apart, and also cost the part its volume.
- A spike of no width in a face's outline has no edges. Neither it nor a line across a gap between two
  islands of a face takes ballast.
- A triangle with two corners in one place is left out, and isn't counted.
- A piece is faces that are joined by their edges. One that only shares corners with the rest is judged
  as a separate one is, however small it is. A spike that lies along an edge joins pieces too.
- A piece that's only a sheet with two sides is left out of its part's figures, however it's
  bent, and a part that has nothing else is refused as flat. A piece is a sheet if its faces are back to
  back at every corner, to about half a degree.
- A part that's measured, or refused as flat, gets a last remark if any sheet is left out. The place is
  the least corner of any sheet, in the mesh's own units. A face that's all spikes has no corner to name.
- A part that's wholly inside out is measured as if it weren't, with a remark.
- A piece that faces the other way from the largest is a cavity if its outermost points are inside the
  rest of the part, and no fold is found. Otherwise the part is refused, at the least corner of any such
  piece, by x, then y, then z. If the largest two are the same size, the inside-out one is blamed.
- A cavity may reach or cross the seam between two closed pieces, if that's under about 1e-5 of the part's
  longest side wide, or its faces have the same corners.
- A cavity may share corners with the wall, and may then lie along it too. One that reaches the wall
  and shares no corner with it can be refused.
- Folds, and inside-out pieces that share an edge with the rest, are looked for at about 256 points of
  the surface. One with under 1% of the area can pass, or with a few percent if its faces are scattered
  through the file or a cavity shares a corner, unless no real solid could have the figures. A concave
  face counts for its own area, unless it's warped by over 1% of the part's longest side or crosses itself.
- A twisted sheet that shares an edge with a solid is measured as part of it, like any warped face. One
  of 2 × 2 m, bent by 0.3 m, adds 0.2 m³ or gets the part refused as inside out.
- A warped face is split from its first corner, with no remark. A 4 × 2 × 0.1 m wing with one corner bent
  by 0.2 m gets 0.53, 0.8 or 1.07 m³, by which corners are listed first.
- A concave face isn't taken for a fold if it's flat to within 1% of the part's longest side. One
  that's warped by more can be, and the part is then refused as inside out.
- If such faces, split from their first corners, would fold or make no solid, the part's figures come from
  triangles that stay inside them. Otherwise the first corners decide, as for any warped face: a dart of
  2 m³ that's bent by 0.5% gets 2 or 2.67 m³.
- A part gets no volume if it has a closed set of faces that are each there twice or more, with the same
  corners and facing the same way. Only faulty edges come before that as the reason. The place is the
  least corner of any such set, in the mesh's own units.
- A copy that's split into faces differently, or moved by any amount, only overlaps.
- A wall where two pieces end and two others start isn't a copy, though a fin that's there twice is.
- Where parts or pieces otherwise overlap or touch, both count. So do two parts that use one mesh.
- A part's `object` takes every object and every group that has that name. `g hull fin` is one name.
- Each OBJ file gets a line that names its unused faces: by their group, else their object, else as
  `(no name)`, each name once, in the order of its first unused face. Any `f` line is a face here, even
  one with no area. A file with any `surf` line then gets a line for that, whatever object it's in.
- Those lines follow the remarks about parts, even if a part has no volume, and change nothing else.
  Files come in the order that ship.json first names them. Two spellings of one file, or two links to
  it, are one file, and go by the first.
- Fuel is spread evenly through its tank, however little is left. Without `--burn`, only full and empty
  are worked out. A ship with no tank has one set of figures.
- Tanks run dry in the order of their `drain`, and those with the same number stay equally full.
  `drain` is read as the file's other numbers are, so 2.0 is 2, and only about 16 digits count. A null is
  refused.
- `--burn` adds a section on every level of fuel, in steps of 0.01%: the worst spin, a table of throttles
  or a gap for each stretch, and whether a suggested weight holds all the way.
- Each 1% of the burn is a gap if no throttles that fly straight are found at one of its levels. A table
  has a row at each end, where a tank runs dry, and halfway between two rows whose blend fails.
- A row has the throttles that the report would suggest for that much fuel, with no more places, even if
  full power would do. If the search finds none, but full power flies straight, it has full power.
- Spins within one part in 10^13 are a tie for the worst. A ship that only slides holds steady.
- With `--burn` or `--csv`, a ship whose figures overflow at any level is refused.
- `--csv` prints the burn's table in place of the report, and nothing else goes to standard output.
  A ship with no tank, or with any gap, gets exit code 3, unless its report would get 1 or 2.
- With `--csv`, rules 1 and 7 are kept on standard error. It gets the report if a part has no volume,
  and otherwise the remarks about parts and files, even with exit code 0.
- A CSV that can't be written, as to a full disk or a closed pipe, gets exit code 3. Part of it may be out.
- The CSV has engines' names exactly, even `fuel`. A carriage return counts as a line break, and a name
  that starts with a byte-order mark is quoted too. Only on a terminal are control characters, other
  than line feeds, replaced as in the report.
- An engine pushes forward if it's aimed more than 0.1° forward of sideways. "Full power" fires just those,
  and a ship with none is refused. The others only fire in suggested throttles and a burn's rows. What
  they add to the push counts there, so those can keep over 100% of the thrust, but get no more spin for it.
- The allowed spin shrinks with the thrust, so turning all the engines down is never offered as a cure.
- Throttles keep as much thrust as they can, and at least 1%, but give up to 5% of that to leave almost
  no spin. If none fly straight, ones that stop the spin and slide at most 45° are offered, and say so.
- The strongest suggested throttle is full power. The search can fall up to a tenth short of the most
  thrust, and can miss settings that only work within the last 1% of the limit on spin or slide.
- A throttle is printed with as few places as will work, from two to ten of a percentage.
- Ballast is one point mass on the ship's surface, no heavier than the ship, and is for full power. It
  goes where it has the most leverage. It's printed with as few digits as will work, and with more if
  that makes it work with the tanks both full and empty. If it can't, the fuel is given as the cause,
  unless the engines' twist uses over half of the allowed spin.
- Ballast aims for no spin at all, and doesn't use the allowed spin as throttles do. So a ship that
  barely spins can be told that no spot helps.
- Meshes have to be inside the ship's folder, and names of parts, and of engines, have to differ.

## Limits
- A mesh can have 2^29 triangles, and a size from 1e-50 to 1e50. Figures that overflow are refused.
- A large part with a cavity or a sheet on a corner takes as long as if that piece were separate: 140 ms
  in place of 20 for two million triangles in rows, and two to four times as long in other orders.
- Pieces that between them repeat every face of a closed shape are refused as having a copy. Three
  crossing bars of unit squares do, since each has four faces of the cube in the middle.
- The second that `--burn` may take, for 20 engines and 10 tanks, doesn't cover ships that accelerate at
  over 100 g. Those can need 3,000 to 7,000 rows, and take up to 1.7 s on four cores.
