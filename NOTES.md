# Notes

## Open questions
- SPEC.md names no file formats. A ship is a folder with a ship.json, and meshes in STL or OBJ.
- It doesn't say how straight is straight. Here, a ship flies straight if ten seconds at full power,
  from rest, turn it by at most 1°, and its push is within 1° of its nose.
- It doesn't say what becomes of a ship that has an open part. The closed parts are still listed, but
  the ship gets no figures and no advice, since they'd be wrong without that part.

## What must always hold
1. A part with open edges is named, with the exact number of them.
2. No volume is made up: a part that doesn't enclose a solid gets none, and its ship gets no figures.
3. Mass, balance point and inertia agree with a plain version, within the tolerance in README.md.
4. A suggested throttle is never below off or above full power.
5. Advice works: with the throttles or the ballast exactly as printed, the ship stops spinning.
6. A damaged file gets a message that says what's wrong, and never a crash.
