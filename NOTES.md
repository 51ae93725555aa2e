# Notes

## What must always hold
1. A part with open edges is named, with the exact number of them. That and the mass figures hold for
   a flat face of any shape, whichever corner is listed first.
2. No volume is made up: a part that doesn't enclose a solid gets none, and its ship gets no figures.
3. Mass, balance point and inertia agree with a plain version, within the tolerance in README.md.
4. A suggested throttle is never below off or above full power.
5. Advice works: with the throttles or the ballast exactly as printed, the ship stops spinning. So it
   does if the engines are moved by the opposite of the line of thrust, unless the report says it won't.
   Ballast is on a face of the part that it names, as that was modeled, to within the printed digits.
6. A damaged file gets a message that says what's wrong, and never a crash.
7. Every face with any area in a ship's mesh files is in the figures, or the report says where it was
   left out.
8. The order of a file's faces never decides whether a copy, or a piece on a corner, is noticed.
9. Every level of fuel is in a table or a gap. At every level that a table covers, its throttles, blended
   exactly as printed, fly straight, and lie between off and full power.
10. A CSV is one such table from full to empty, and has exactly the values that `--burn` prints.
11. Within the limits that are recorded here and in README.md, a sound part is measured and an inside-out
    piece is refused, whichever corners the faces start at.

## Other rules that a user would notice
### Files
- A line of a text mesh ends in a line feed, a carriage return or both. In an OBJ file, a backslash at the
  end of a vertex's or a face's line continues it. Elsewhere it's text.
- UTF-16's byte-order mark is refused, and UTF-8's is skipped, at the start of a text mesh or of any line
  of an OBJ file, as when exports are joined.
- STL can be binary or text. In text, a facet's words may be spread over lines in any way. A solid's name,
  or any other text after a keyword and its numbers, runs to the end of its line, or to a facet that starts there.
- A part's `object` takes every object and every group that has that name. Two parts can use one mesh, and
  both count, as parts that overlap do.
- Each OBJ file gets a line that names its unused faces, even those with no area: by their group, else their
  object, else as `(no name)`, each name once, in the order of its first unused face. A file with any `surf`
  line then gets a line for that. These follow the remarks about parts, even if a part has no volume. Files
  come in the order that ship.json first names them, and two spellings or links of one file go by the first.

### Edges and faces
- An edge is open if it has one face, so a gap of any width is a hole. Edges with three, five or more, and
  edges whose faces point opposite ways, are counted apart. A ship's closed parts are still listed.
- A triangle with two corners in one place isn't counted, and a spike of no width in a face's outline has
  no edges.
- A warped face gets no remark. A 4 × 2 × 0.1 m wing with one corner bent by 0.2 m gets 0.53, 0.8 or 1.07 m³,
  by which corners are listed first. If the fans of concave faces that are flat to within 1% of the part's
  longest side would fold or make no solid, the figures come from triangles that stay inside those faces.
  So a dart of 2 m³ that's bent by 0.5% gets 2 or 2.67 m³.

### Pieces
- A piece is faces that are joined by their edges, or by a spike that lies along an edge. One that only
  shares corners with the rest is judged as a separate one is, however small it is.
- A remark about pieces gives the least corner of any that it's about, by x, then y, then z, in the mesh's
  own units. For a fold, it gives a point of the fold.
- A sheet is a piece whose faces are back to back at every corner, to about half a degree, however it's
  bent. A part that has only sheets is refused as flat. A part that's measured or flat gets the remark about
  its sheets last, unless they're all spikes, which have no corner to name.
- A part that's wholly inside out is measured as if it weren't, with a remark.
- A piece that faces the other way from the largest is a cavity if its outermost points are inside the
  rest of the part, and no fold is found. If the largest two are the same size, the inside-out one is blamed.
  A cavity may share corners with the wall, and then lie along it. It may reach or cross the seam between two
  closed pieces, if that's under about 1e-5 of the part's longest side wide, or its faces have the same corners.
- Folds, and inside-out pieces that share an edge with the rest, are looked for at about 256 points of the
  surface. One with a few percent of the area can pass if its faces are scattered through the file or a
  cavity shares a corner, but none passes if no real solid could have the figures. A concave face counts for
  its own area, unless it's warped by over 1% of the part's longest side or crosses itself.
- A copy is a closed set of faces that are each there twice or more, with the same corners and facing the
  same way. Only faulty edges come before it as the reason. A fin that's there twice is a copy. A wall where
  two pieces end and two others start isn't, and nor is a piece that's split differently or moved at all.

### Throttles and ballast
- A ship with no tank has one set of figures, and one with no engine that fires at full power is refused.
- The other engines only fire in suggested throttles and a burn's rows. What they add to the push counts
  there, so those can keep over 100% of the thrust, but get no more spin for it.
- The allowed spin shrinks with the thrust, so turning all the engines down is never offered as a cure.
- Throttles keep as much thrust as they can, and at least 1%, but give up to 5% of that to leave almost
  no spin. The strongest is full power, and each is printed with as few places as will work, from two to ten
  of a percentage. If none fly straight, ones that stop the spin and slide at most 45° are offered, and say so.
- Ballast is one point mass, no heavier than the ship, and is for full power. It goes on the surface, where
  it has the most leverage. It aims for no spin at all, so a ship that barely spins can be told that no spot helps.
- Ballast never goes on a spike, or on a line across a gap between two islands of a face. On a warped or
  crossed face, it goes on the outline, or where the fan is inside the outline an odd number of times, as seen
  facing the largest triangle.
- Ballast is printed with as few digits as will work, and with more if that makes it work with the tanks
  both full and empty. If it can't, the fuel is given as the cause, unless the engines' twist uses over half
  of the allowed spin.

### The burn and the CSV
- Fuel is spread evenly through its tank, however little is left.
- `drain` is read as the file's other numbers are, so 2.0 is 2, and only about 16 digits count. A null is
  refused.
- Each 1% of the burn is a gap if no throttles that fly straight are found at one of its levels. A table
  has a row at each end, where a tank runs dry, and halfway between two rows whose blend fails.
- A row has the throttles that the report would suggest for that much fuel, with no more places, even if
  full power would do. If the search finds none, but full power flies straight, it has full power.
- Spins within one part in 10^13 are a tie for the worst. A ship that only slides holds steady.
- `--csv` works with or without `--burn`, and exit codes 1 and 2 come before 3. Standard error gets the
  report if a part has no volume, and otherwise the remarks about parts and files, even with exit code 0.
- The CSV's lines end with a line feed, and it has engines' names exactly, even `fuel`. A name with a comma, a
  double quote, a line feed or a carriage return, or that starts with a byte-order mark, goes in double
  quotes, with its own doubled. On a terminal, line feeds are the only control characters that are kept.
