import random
import ./prisms { plate }
import ./shapes { starting_at, triangles_of }

fn area_of(outline: [Vec], tiles: [Tile]) -> F64 {
  tiles.sum(([a, b, c]) => doubled_area([outline[a], outline[b], outline[c]]).length() / 2.0)
}

fn area_covered(outline: [Vec]) -> F64? { area_of(outline, try tiles_of(outline)) }

// Tiles that have the face's outline between them cover all of it, so any more area would be extra.
test "the tiles of a face have its outline, and just its area" (seed: u32) {
  var rng = random.new(seed)
  upright = plate(1.0, edit rng)
  area = triangles_of(upright.skin).sum(tile => max(doubled_area(tile).z / 2.0, 0.0))
  outline = upright.slanted(edit rng).rounded(5 + rng.below(12)).outlines[each(0, 1)]
  tiles = tiles_of(outline, is_flat: each(true, false)) else panic("it doesn't cross itself")
  expect area_of(outline, tiles).is_near(area, 1e-3)

  sides = Set.of(tiles.flat_map(([a, b, c]) => [(a, b), (b, c), (c, a)]))
  expect sides.size == 3 * tiles.size
  expect sides.keys().filter(((from, to)) => not sides.has((to, from))).sorted()
    == List.filled_by(outline.size, at => (at, (at + 1) % outline.size))
}

// The volume under the tiles if their corners were on a wavy roof, which tells tilings apart.
fn volume_under(upright: [Vec], turned: [Vec]) -> F64 {
  tiles = tiles_of(turned) else panic("it doesn't cross itself")
  tiles.sum(([a, b, c]) => {
    corners = [upright[a], upright[b], upright[c]]
    doubled_area(corners).z.abs() * corners.sum(corner => (corner.x * corner.y).sin()) / 6.0
  })
}

test "the top and the bottom of a plate get the same tiles, from any corners" (seed: u32) {
  var rng = random.new(seed)
  upright = plate(0.1, edit rng)
  turned = upright.slanted(edit rng).rounded(7)
  bottom = volume_under(upright.outlines[0], turned.outlines[0])
  expect volume_under(upright.outlines[1], turned.outlines[1]).is_near(bottom, 1e-9)
}

fn flat(corners: [(Int, Int)]) -> List<Vec> { corners.map(((x, y)) => vec3(F64(x), F64(y), 0.0)) }

test "a face may have an island, a spike or a slit, and start anywhere" {
  island = flat([(0, 0), (2, 0), (2, 2), (4, 3), (6, 3), (6, 5), (4, 5), (4, 3), (2, 2), (0, 2)])
  spike = flat([(0, 0), (2, 0), (2, 2), (5, 3), (7, 7), (5, 3), (2, 2), (0, 2)])
  slit = flat([(0, 0), (4, 0), (4, 2), (2, 2), (1, 1), (2, 2), (2, 4), (0, 4)])
  (outline, area) = each((island, 8.0), (spike, 4.0), (slit, 12.0))
  for first in 0..outline.size {
    expect area_covered(starting_at(outline, first)) == area
    expect area_covered(starting_at(outline, first).reversed()) == area
  }
}

test "an outline that crosses itself, or is a line, has no tiles" {
  (bow, line) = (flat([(0, 0), (3, 2), (3, 0), (0, 1)]), flat([(0, 0), (3, 0), (1, 0), (2, 0)]))
  expect tiles_of(starting_at(each(bow, line), each(0..4))) is none
}
