import random { Rng }
import vectors { vec3 }
import ./exports { as_obj, from_any_corners, in_any_order, read_plainly, through_obj, through_stl }
import ./grids { any_grid }
import ./plain
import ./prisms { Drawing, drawn_box, plate, prism }
import ./shapes {
  Face, Faces, ball, box, cube, inside_out, least_corner, moved, quad_cube, rounded_to_f32,
  starting_at, surface_of, tetrahedron, triangulated, two_sided, without_collapsed,
}

// Fails with the flaw of a surface that has no volume.
pub fn solid_of(surface: Surface) -> Solid {
  match measure(surface) {
    :measured(solid) => solid
    :flawed(flaw) => fail flaw
  }
}

test "a closed mesh is measured, whichever way it faces" {
  right_way = solid_of(surface_of(cube(1.0, 3.0)))
  expect right_way.shape.mass == 8.0 and not right_way.was_inside_out
  expect solid_of(surface_of(inside_out(cube(1.0, 3.0))))
    == Solid { ..right_way, was_inside_out: true }
}

test "the tiles decide, unless the fans make the same kind of solid or show a real fold" {
  surface = surface_of(cube(0.0, 1.0))
  split = Split(surface.welded(), [])
  (alike, mixed) = (Pieces.alike([]), Pieces.of(split))
  (sound, turned) = (measure(surface), measure(surface_of(inside_out(cube(0.0, 1.0)))))
  folded = Finding.flawed(:inside_out_piece(vec3(0.0, 0.0, 0.0)))
  (either, are_flat) = (each(alike, mixed), each(true, false))
  expect deciding(either, are_flat, sound, sound) == :fans
  expect deciding(either, are_flat, turned, sound) == :tiles
  expect deciding(either, are_flat, :flawed(:tangled), sound) == :tiles
  expect deciding(alike, true, folded, sound) == :fans
  expect deciding(alike, false, folded, sound) == :tiles
  expect deciding(mixed, are_flat, folded, sound) == :tiles
  expect deciding(alike, are_flat, sound, folded) == :tiles
  expect deciding(mixed, are_flat, each(sound, folded), folded) == :seam_tiles
}

test "a mesh that has lost any one triangle gets no volume" {
  var faces = cube(0.0, 1.0)
  _ = faces.remove(each(0..12))
  expect solid_of(surface_of(faces)) fails :unclosed([FaultyEdges { fault: :open, count: 3, .. }])
}

test "nothing, and a sheet with two sides, get no volume" {
  expect solid_of(surface_of([])) fails :empty
  sheet: Faces = [[vec3(0.1, 0.2, 0.3), vec3(1.7, 0.1, 0.9), vec3(0.3, 2.1, 0.7)]]
  expect flaw_of(surface_of(two_sided(sheet))) == :flat(sheet[0][0])
}

// A flat fin with a face on each side, at a slant, and rounded to six places.
const fin = """
  v 1.529684 1.576146 -0.419321
  v 3.824211 2.966819 1.254351
  v 3.824211 2.577401 2.175412
  v 1.529684 0.797309 1.422801
  f 1 2 3 4
  f 4 3 2 1

  """

fn solid_in_obj(file: Str) -> Solid { solid_of(read_plainly(file)) }

test "a slanted or a twisted fin with two sides gets no volume" {
  expect solid_in_obj(each(fin, fin.replace("2.577401", "3.1"))) fails :flat(some(_))
}

test "a fin with two sides doesn't cost a hull its volume" {
  expect solid_in_obj(fin + as_obj(cube(-1.0, 1.0))).shape.mass == 8.0
}

fn any_turn(edit rng: Rng) -> space.Quat<F64> {
  space.Quat.from_rotation_vector(vec3(rng.float(), rng.float(), rng.float()) * 3.0)
}

// Some faces of a prism, or rows of quads, bent by any amount. Each has a back from any corner.
fn bent_sheet(edit rng: Rng) -> Faces {
  faces = if rng.below(4) == 0 {
    any_grid(edit rng).outlines()
  } else {
    prism(edit rng).rounded(2 + rng.below(5)).outlines
  }

  bend = [0.0, 0.001, 0.3][rng.below(3)]
  fronts = faces.last_items(1 + rng.below(faces.size)).map(face => {
    face.map(p => p + vec3(p.y * p.z, p.z * p.x, p.x * p.y).map(n => n.sin()) * bend)
  })

  fronts + fronts.map(face => starting_at(face.reversed(), rng.below(face.size)))
}

// Flat panels in a zigzag, as an STL file has them. The two sides of each are split differently.
fn split_sheet(edit rng: Rng) -> Faces {
  (turn, places) = (any_turn(edit rng), 4 + rng.below(5))
  var sheet = Drawing { outlines: [], skin: [] }, a = vec3(0.0, 0.0, 0.0)
  for _ in 0..1 + rng.below(5) {
    b = a + vec3(0.2 + rng.float(), rng.float() - 0.5, 0.0)
    (c, d) = (b + vec3(0.0, 0.0, 2.0), a + vec3(0.0, 0.0, 2.0))
    sheet.outlines.append([[a, b, c], [a, c, d], [d, c, b], [d, b, a]])
    a = b
  }

  sheet.moved(point => turn.rotate(point)).rounded(places).outlines
}

fn has_repeats(faces: Faces) -> Bool {
  outlines = faces.map(face => {
    bits = face.map(corner => [corner.x.bits(), corner.y.bits(), corner.z.bits()])
    List.filled_by(face.size, index => (bits[index], bits[(index + 1) % face.size])).sorted()
  })

  Set.of(outlines).size < faces.size
}

test "a sheet with two sides has no volume, and leaves a solid's figures alone" (seed: u32) {
  var rng = random.new(seed)
  faces = if seed % 3 == 0 { split_sheet(edit rng) } else { bent_sheet(edit rng) }
  sheet = as_obj(faces)
  hull = as_obj(each(cube(7.0, 9.0), inside_out(cube(7.0, 9.0))))
  expected = Solid { ..solid_in_obj(hull), sheet: least_corner(faces) }

  // The fronts may repeat a face, or be back to back already. Then there may be a copy, which comes
  // first, so that's set aside.
  if has_repeats(faces) {
    expect measure_ignoring_copies(through_obj(faces)) == :flawed(:flat(expected.sheet))
    expect measure_ignoring_copies(read_plainly(sheet + hull)) == :measured(expected)
    return
  }

  expect flaw_of(through_obj(faces)) == :flat(expected.sheet)
  expect solid_in_obj(sheet + hull) == expected
}

// Its rim is as sharp as a sheet's. The peak is over the middle, a side or a corner of the base.
test "a pyramid is a solid, however low it is" (seed: u32) {
  var rng = random.new(seed)
  (turn, height) = (any_turn(edit rng), (0.1).powi(rng.below(6)))
  base: Face = [vec3(0.0, 0.0, 0.0), vec3(3.0, 0.0, 0.0), vec3(0.0, 2.0, 0.0)]
  peak = each(vec3(1.0, 0.5, height), vec3(1.0, 0.0, height), vec3(3.0, 0.0, height))
  sides: Faces = List.filled_by(3, index => [base[index], base[(index + 1) % 3], peak])
  faces = moved(sides + inside_out([base]), point => turn.rotate(point))
  expect (solid_of(surface_of(faces)).shape.mass / height).is_near(1.0, 1e-6)
}

test "foil and wire are solids, at any slant" {
  turn = space.Quat.from_rotation_vector(vec3(0.3, 0.5, 0.7) * each(0.0, 1.0, 2.0))
  far_corner = each(vec3(10.0, 10.0, 1e-5), vec3(100.0, 1e-3, 1e-3))
  faces = moved(box(vec3(0.0, 0.0, 0.0), far_corner), point => turn.rotate(point))
  volume = far_corner.x * far_corner.y * far_corner.z
  expect (solid_of(surface_of(faces)).shape.mass / volume).is_near(1.0, 1e-6)
}

test "a box that's pulled through itself gets no volume" {
  // One end is mirrored, so the box pinches to a line and is inside out beyond it.
  pinched = moved(cube(-1.0, 1.0), p => if p.z > 0.0 { vec3(-0.8 * p.x, p.y, p.z) } else { p })
  surface = surface_of(pinched)
  expect solid_of(surface) fails :inside_out_piece(_)
  bounds = surface.bounds() else panic("it has points")
  expect not is_possible(sums.integrate(surface, bounds.middle()).0, bounds)
}

test "a fold that's too small to be sampled is refused if it makes the figures impossible" {
  // A ribbon of no thickness joins an edge of the cube to one of a far speck, which is inside out.
  (near, far) = (vec3(1.0, 1.0, 1.0), vec3(99.0, 99.0, 99.0))
  ribbon: Faces = [[vec3(1.0, 1.0, 0.0), near, far], [near, vec3(99.0, 99.0, 99.04), far]]
  both = cube(0.0, 1.0) + inside_out(cube(99.0, 99.04))
  expect solid_of(surface_of(both + two_sided(ribbon))) fails :tangled

  // A thread only joins their corners, which leaves the speck a piece of its own.
  thread: Faces = [[near, near * 50.0, far]]
  expect flaw_of(surface_of(both + two_sided(thread))) == :inside_out_piece(far)
}

test "a size that would overflow or underflow is refused" {
  radius = each(1e308, 1e70, 1e-70)
  expect solid_of(surface_of(ball(3, 4, () => radius))) fails :out_of_range
}

test "an inside-out piece isn't subtracted, but a cavity is" {
  expect solid_of(
    surface_of(cube(0.0, 9.0) + inside_out(cube(10.0, 11.0)))
  ) fails :inside_out_piece(_)
  expect solid_of(surface_of(cube(0.0, 9.0) + inside_out(cube(1.0, 2.0)))).shape.mass == 728.0
}

// Both ends are listed clockwise from above. Their faces start `first` corners later.
fn volume_between(back: [Vec], front: [Vec], first: Int) -> F64 {
  var outlines: Faces = [starting_at(back, first), starting_at(front.reversed(), first)]
  for from in 0..back.size {
    to = (from + 1) % back.size
    outlines.push([back[to], back[from], front[from], front[to]])
  }

  solid_of(through_obj(outlines)).shape.mass
}

test "steps are measured, though a triangle of their fan has its middle on a corner" {
  steps = [(0, 2), (1, 2), (1, 3), (2, 3), (2, 4), (3, 4), (3, 6), (4, 6), (4, 0), (0, 0)]
  back = steps.map(((x, y)) => vec3(F64(x), F64(y), 0.0))
  front = back.map(corner => corner + vec3(0.0, 0.0, 1.0))
  expect volume_between(back, front, each(0..10)).is_near(15.0, 1e-12)
}

test "a V that's flat but for rounding to millimeters is measured, from any corner" {
  back: List<Vec> = [
    vec3(4.0, 1.0, 0.0),
    vec3(0.0, -1.0, 0.0),
    vec3(-4.0, 1.0, 0.0),
    vec3(0.0, -0.5, 0.0),
  ]
  var front = back.map(corner => corner + vec3(0.0, 0.0, 4.0))
  front[3].z += each(0.001, -0.001)
  expect volume_between(back, front, each(0..4)).is_near(8.0, 0.003)
}

test "a V that's warped into a fold is refused only past 1% of its size" {
  back: List<Vec> = [
    vec3(4.0, 1.0, 0.0),
    vec3(0.0, -1.0, 0.0),
    vec3(-4.0, 1.0, 0.0),
    vec3(0.0, -0.5, 0.0),
  ]
  var front = back.map(corner => corner + vec3(0.0, 0.0, 4.0))
  front[3].z += 0.07
  expect volume_between(back, front, 1) succeeds
  front[3].z += 0.03
  expect volume_between(back, front, 1) fails :inside_out_piece(_)
}

test "a prism has the plain version's figures, whatever its faces and its rounding" (seed: u32) {
  var rng = random.new(seed)
  exact = prism(edit rng)
  expected = plain.body_of(plain.weights_of(exact.skin, 1.0))
  surface = through_obj(exact.outlines)
  size = surface.bounds()?.longest_side() else panic("it has points")
  expect plain.agree(solid_of(surface).shape, expected, size)

  // Rounding moves the surface by less than one in the last place.
  area = exact.area()
  for places in [2, 3, 4, 6] {
    rounded = through_obj(exact.rounded(places).outlines)
    expect (solid_of(rounded).shape.mass - expected.mass).abs() < area * (0.1).powi(places)
  }
}

test "a prism's mirror image is inside out, whatever its faces and its rounding" (seed: u32) {
  var rng = random.new(seed)
  one = prism(edit rng)
  tip = one.outlines[0].max_by(corner => corner.x) else panic("it has corners")
  image = one.moved(point => tip - (point - tip) * 0.8)
  places = 2 + rng.below(5)
  both = one.rounded(places).outlines + image.rounded(places).outlines
  expect solid_of(through_obj(both)) fails :inside_out_piece(_)
}

// A convex solid that's about 1 from the origin all round: a cube, or a ball in long rows.
fn any_hull(edit rng: Rng) -> Faces {
  turn = any_turn(edit rng)
  if rng.below(2) == 0 {
    faces = ball(4 + rng.below(3), 18 + rng.below(9), () => 1.0)
    return rounded_to_f32(without_collapsed(faces))
  }

  faces = quad_cube(-1.0, 1.0)
  if rng.below(2) == 0 {
    faces
  } else {
    rounded_to_f32(moved(triangulated(faces), p => turn.rotate(p)))
  }
}

// Three points around the line from the origin to `tip`, that far beyond it.
fn points_beyond(tip: Vec, distance: F64) -> List<Vec> {
  across = tip.unit_perpendicular() else panic("the tip isn't at the origin")
  up = tip.cross(across)
  sides: List<Vec> = [across, up, -(across + up)]
  sides.map(side => tip + (tip + side * 0.2) * distance)
}

fn spike(tip: Vec, length: F64) -> Faces {
  base = points_beyond(tip, length)
  rounded_to_f32(tetrahedron(tip, base[0], base[1], base[2]))
}

fn flaw_of(surface: Surface) -> Flaw? {
  if measure(surface) is :flawed(flaw) { flaw } else { none }
}

fn volume_of(faces: Faces) -> F64 { plain.weights_of(faces, 1.0).sum(weight => weight.mass) }

test "a piece on a corner is judged as a separate one is, at any size, in any order" (seed: u32) {
  var rng = random.new(seed)
  hull = any_hull(edit rng)
  var faces = copy hull, volume = volume_of(hull), strays: Faces = [], has_fin = false
  var tips = List<Vec>()
  for _ in 0..1 + rng.below(3) { tips.push_unique(hull[rng.below(hull.size)][rng.below(3)]) }
  for tip in tips {
    size = 0.3 * (0.1).powi(rng.below(5))
    kind = rng.below(4)
    fin_outline = [tip] + points_beyond(tip, size)
    piece = match kind {
      0 => spike(tip, size)
      1 => inside_out(spike(tip, size))
      2 => inside_out(spike(tip, -0.3 * size))
      else => rounded_to_f32(two_sided([fin_outline]))
    }

    faces += piece
    if kind == 0 or kind == 2 { volume += volume_of(piece) }
    if kind == 1 { strays += piece }
    if kind == 3 { has_fin = true }
  }

  // An STL file would turn a twisted fin into a solid.
  listed = in_any_order(from_any_corners(each(faces, inside_out(faces)), edit rng), edit rng)
  surface = if has_fin or rng.below(2) == 0 { through_obj(listed) } else { through_stl(listed) }
  if strays.is_empty() {
    expect solid_of(surface).shape.mass.is_near(volume, 1e-12)
  } else {
    expect flaw_of(surface) == :inside_out_piece(least_corner(strays))
  }
}

// The piece may be outside the hull, inside it, or through its wall by any amount.
test "the order of the faces never decides how a piece on a corner is judged" (seed: u32) {
  var rng = random.new(seed)
  hull = if rng.below(2) == 0 { any_hull(edit rng) } else { prism(edit rng).outlines }
  (tip, size) = (hull[rng.below(hull.size)][0], rng.float())
  base = List.filled_by(3, _ => {
    nudge = vec3(rng.float(), rng.float(), rng.float()) - 0.5
    tip.mix(hull[rng.below(hull.size)][0] * 0.7 + nudge, size)
  })

  faces = hull + inside_out(tetrahedron(tip, base[0], base[1], base[2]))
  expected = flaw_of(through_obj(faces))
  for _ in 0..4 {
    expect flaw_of(through_obj(in_any_order(faces, edit rng))) == expected
  }
}

// A block that shares an upright edge with the plate, and has this share of their area.
fn block_on_edge(one: Drawing, height: F64, share: F64, edit rng: Rng) -> Drawing {
  (tip, area) = (least_corner(one.outlines), one.area() * share / (1.0 - share))
  side = (height * height + area / 2.0).sqrt() - height
  drawn_box(tip - vec3(side, side, 0.0), tip + vec3(0.0, 0.0, height), edit rng)
}

test "a piece on an edge with 1% of the area is refused just if it's inside out" (seed: u32) {
  var rng = random.new(seed)
  height = 0.02 + 0.3 * rng.float()
  one = plate(height, edit rng)
  other = block_on_edge(one, height, each(0.01, 0.09, 0.91, 0.99), edit rng)
  (first, second) = if rng.below(2) == 0 { (one, other) } else { (other, one) }
  places = 4 + rng.below(9)
  sound = first.beside(second).slanted(edit rng).rounded(places)
  volume = volume_of(sound.skin)
  expect (solid_of(through_obj(sound.outlines)).shape.mass / volume).is_near(1.0, 0.02)

  spoiled = first.beside(second.inside_out()).slanted(edit rng).rounded(places)
  expect solid_of(through_obj(spoiled.outlines)) fails :inside_out_piece(_)
}

fn longest_side(drawing: Drawing) -> F64 {
  through_obj(drawing.outlines).bounds()?.longest_side() else panic("it has faces")
}

// Bends a plate smoothly, or lifts each place on it by its own amount, by up to `most`.
fn bent(one: Drawing, most: F64, edit rng: Rng) -> Drawing {
  (rate, start) = ([0.3, 1.0, 1000.0][rng.below(3)], 7.0 * rng.float())
  one.moved(p => p + vec3(0.0, 0.0, most * (rate * (p.x + 0.7 * p.y) + start).sin().abs()))
}

fn is_concave(outline: [Vec]) -> Bool {
  turns = List.filled_by(outline.size, at => {
    (a, b, c) = (outline[at], outline[(at + 1) % outline.size], outline[(at + 2) % outline.size])
    (b - a).cross(c - b).z / ((b - a).length() * (c - b).length())
  })

  turns.any(turn => turn > 0.02) and turns.any(turn => turn < -0.02)
}

// A plate may be far thinner than its bend. The block is apart from it, or shares an edge.
test "a concave plate that's bent by under 1% is refused just if it's inside out" (seed: u32) {
  var rng = random.new(seed)
  height = [0.002, 0.02, 0.1][rng.below(3)]
  flat = plate(height, edit rng)
  if not is_concave(flat.outlines[0]) { return }

  // Turning a plate can take nearly half off its longest side.
  is_turned = rng.below(2) == 0
  most = longest_side(flat) * [0.001, 0.005, 0.01][rng.below(3)] * if is_turned { 0.5 } else { 1.0 }
  one = bent(flat, most, edit rng)
  other = if rng.below(2) == 0 {
    drawn_box(vec3(-9.0, 0.0, 0.0), vec3(-6.0, 3.0, 3.0), edit rng)
  } else {
    tip = least_corner(one.outlines)
    top = one.outlines[1].min_by(mesh.rank) else panic("it has corners")
    drawn_box(tip - vec3(3.0, 3.0, 0.0), top, edit rng)
  }

  (drawing, is_sound) =
    each((one, true), (one.beside(other), true), (one.inside_out().beside(other), false))
  faces = if is_turned { drawing.slanted(edit rng).rounded(6).outlines } else { drawing.outlines }
  if not is_sound {
    expect solid_of(through_obj(faces)) fails :inside_out_piece(_)
    return
  }

  // The top is the bottom moved up, so the volume is known, unless the fans' own figures are given.
  Solid { shape, was_inside_out, .. } = solid_of(through_obj(faces))
  volumes = [volume_of(drawing.skin), volume_of(faces)]
  expect not was_inside_out and volumes.any(volume => (shape.mass / volume).is_near(1.0, 0.01))
}

test "a concave speck doesn't crash a part, even if its area underflows" (seed: u32) {
  var rng = random.new(seed)
  scale = (10.0).powi(-[20, 80, 150, 158, 160, 161, 162, 163, 300][rng.below(9)])
  speck = bent(plate(1.0, edit rng), 0.05, edit rng).slanted(edit rng).moved(p => p * scale)
  expect solid_of(through_obj(speck.outlines + quad_cube(1.0, 2.0))).shape.mass.is_near(1.0, 1e-9)
}

// A cube from -2 to 2, made of up to eight closed blocks.
fn blocks_around_origin(edit rng: Rng) -> Drawing {
  choices: List<List<(F64, F64)>> = [[(-2.0, 2.0)], [(-2.0, 0.0), (0.0, 2.0)]]
  (xs, ys, zs) = (choices[rng.below(2)], choices[rng.below(2)], choices[rng.below(2)])
  var whole = Drawing { outlines: [], skin: [] }
  for x in xs {
    for y in ys {
      for z in zs {
        whole = whole.beside(drawn_box(vec3(x.0, y.0, z.0), vec3(x.1, y.1, z.1), edit rng))
      }
    }
  }

  whole
}

// The same cube in one piece, with a skirt on two sides. The skirt's top is an L, at z = 0.
fn skirted_cube(edit rng: Rng) -> Drawing {
  var corners = List<Vec>()
  for (low, z) in [(-6.0, -2.0), (-6.0, 0.0), (-2.0, 0.0), (-2.0, 2.0)] {
    corners.extend([vec3(low, low, z), vec3(2.0, low, z), vec3(2.0, 2.0, z), vec3(low, 2.0, z)])
  }

  faces: List<List<Int>> = [
    [4, 5, 9, 8, 11, 7],
    [3, 2, 1, 0],
    [12, 13, 14, 15],
    [0, 1, 5, 4],
    [3, 0, 4, 7],
    [9, 5, 1, 2, 14, 13],
    [11, 15, 14, 2, 3, 7],
    [8, 9, 13, 12],
    [11, 8, 12, 15],
  ]
  outlines = faces.map(face => starting_at(face.map(at => corners[at]), rng.below(face.size)))
  Drawing { outlines, skin: triangulated(outlines) }
}

// A box or an octahedron, whose corners are often on the planes through the origin.
fn any_cavity(edit rng: Rng, reach: F64) -> Drawing {
  if rng.below(2) == 0 {
    low = vec3(-F64(rng.below(2)), -F64(rng.below(2)), -1.0)
    return drawn_box(low, vec3(reach, 1.0, F64(rng.below(2))), edit rng).inside_out()
  }

  skin = inside_out(moved(ball(2, 4, () => 1.0), p => p.map(F64.round)))
  stretched = moved(skin, p => if p.x > 0.0 { p * reach } else { p })
  Drawing { outlines: stretched, skin: stretched }
}

test "a cavity is refused just if it leaves the hull, whatever it lines up with" (seed: u32) {
  var rng = random.new(seed)
  hull = if rng.below(2) == 0 { blocks_around_origin(edit rng) } else { skirted_cube(edit rng) }
  reach = each(1.0, 1.99, 2.01)
  exact = hull.beside(any_cavity(edit rng, reach))
  faces =
    in_any_order(exact.slanted(edit rng).rounded([3, 4, 6, 14][rng.below(4)]).outlines, edit rng)
  if reach > 2.0 {
    expect solid_of(through_obj(faces)) fails :inside_out_piece(_)
  } else {
    expect solid_of(through_obj(faces)).shape.mass.is_near(volume_of(exact.outlines), 0.1)
  }
}

test "a cavity may share all of its corners, or lie along the wall from one" (seed: u32) {
  var rng = random.new(seed)
  inscribed =
    tetrahedron(vec3(0.0, 0.0, 0.0), vec3(3.0, 3.0, 0.0), vec3(3.0, 0.0, 3.0), vec3(0.0, 3.0, 3.0))
  (cavity, volume) =
    each((inscribed, 18.0), (quad_cube(0.0, 1.0), 26.0), (quad_cube(2.0, 3.0), 26.0))
  faces = from_any_corners(quad_cube(0.0, 3.0) + inside_out(cavity), edit rng)
  expect solid_of(through_obj(in_any_order(faces, edit rng))).shape.mass.is_near(volume, 1e-12)
}

test "of two mirror images, the place is that of the inside-out one" {
  (left, right) = (quad_cube(0.0, 1.0), quad_cube(1.0, 2.0))
  faces = each(left + inside_out(right), inside_out(right) + left)
  expect flaw_of(through_obj(faces)) == :inside_out_piece(vec3(1.0, 1.0, 1.0))
}

test "an inside-out bar between two blocks is refused at its least corner, though its ends are in" {
  blocks = cube(0.0, 4.0) + box(vec3(6.0, 0.0, 0.0), vec3(10.0, 4.0, 4.0))
  bar = inside_out(box(vec3(3.0, 1.0, 1.0), vec3(7.0, 3.0, 3.0)))
  expect flaw_of(surface_of(blocks + bar)) == :inside_out_piece(vec3(3.0, 1.0, 1.0))
}

test "a copy comes before any other reason but faulty edges" {
  size = each(1.0, 1e70, 1e-70, 1e308, 1e-300)
  piece = each(cube(0.0, size), inside_out(cube(0.0, size)))
  expect flaw_of(surface_of(piece + piece)) == :doubled_piece(vec3(0.0, 0.0, 0.0))
}

test "a fin that's there twice is a copy, even on an edge of the hull" {
  wing: Faces = [[vec3(1.0, 1.0, 0.0), vec3(1.0, 1.0, 1.0), vec3(2.0, 2.0, 0.5)]]
  sheet = two_sided(wing)
  expect flaw_of(surface_of(cube(0.0, 1.0) + sheet)) is none
  expect flaw_of(surface_of(cube(0.0, 1.0) + sheet + sheet)) == :doubled_piece(vec3(1.0, 1.0, 0.0))
}

test "a shared face beside a copy isn't taken for part of it" {
  (low, high) = (vec3(-1.0, 0.0, 0.0), vec3(0.0, 1.0, 1.0))
  overlapping = box(low - vec3(0.0, 1.0, 0.0), high) + box(low, high)
  sharing = box(vec3(-1.0, 0.0, -1.0), vec3(0.0, 1.0, 1.0)) + box(vec3(-1.0, 0.0, -2.0), high)
  faces = each(overlapping, sharing) + cube(0.0, 1.0) + cube(0.0, 1.0)
  expect flaw_of(surface_of(faces)) == :doubled_piece(vec3(0.0, 0.0, 0.0))
}
