// A closed mesh's volume, center and inertia, by vector sums over its triangles.
//
// Each triangle makes a tetrahedron with a common origin. Its volume is negative if the triangle
// faces the origin, so whatever lies outside the mesh cancels out. For corners a, b and c, with
// d = a · (b × c) and s = a + b + c, the integrals over the tetrahedron are
//
//     of 1:   d / 6
//     of x:   d sx / 24
//     of xy:  d (ax ay + bx by + cx cy + sx sy) / 120
import parallel
import vectors { vec3 }
import extra/space
import ./body { Body, inertia_of_point }
import ./mesh { Mesh, Triangle, Vec }

const lanes = 4  // This many F64s fill an AVX2 register.

// Each block is summed apart, on any core, and the blocks are then added in order. So the answer
// doesn't depend on the number of cores, and rounding errors don't pile up in one long sum.
const block_size = 4096

// The integrals, before their divisions. `products` is of yz, zx and xy.
data Sums { volume: F64, first: Vec, squares: Vec, products: Vec }

Sums is vector

// One number for each of the triangles that are summed side by side.
type Row = [F64; lanes]

// Returns the x, y and z of one corner of each triangle.
inline fn load_corner(points: [Vec], group: [Triangle], corner: Int, origin: Vec) -> [Row; 3] {
  require group.size == lanes, 0 <= corner < 3

  var x = [0.0; lanes], y = [0.0; lanes], z = [0.0; lanes]
  for k in 0..lanes {
    point = points[group[k][corner]]
    (x[k], y[k], z[k]) = (point.x, point.y, point.z)
  }

  for k in 0..lanes {
    (x[k], y[k], z[k]) = (x[k] - origin.x, y[k] - origin.y, z[k] - origin.z)
  }

  [x, y, z]
}

// `totals` has a row for each number in Sums, in the same order.
inline fn add_group(edit totals: [Row; 10], points: [Vec], group: [Triangle], origin: Vec) {
  require group.size == lanes

  [ax, ay, az] = load_corner(points, group, 0, origin)
  [bx, by, bz] = load_corner(points, group, 1, origin)
  [cx, cy, cz] = load_corner(points, group, 2, origin)
  for k in 0..lanes {
    d = ax[k] * (by[k] * cz[k] - bz[k] * cy[k])
      + ay[k] * (bz[k] * cx[k] - bx[k] * cz[k])
      + az[k] * (bx[k] * cy[k] - by[k] * cx[k])

    sx = ax[k] + bx[k] + cx[k]
    sy = ay[k] + by[k] + cy[k]
    sz = az[k] + bz[k] + cz[k]
    totals[0][k] += d
    totals[1][k] += d * sx
    totals[2][k] += d * sy
    totals[3][k] += d * sz
    totals[4][k] += d * (ax[k] * ax[k] + bx[k] * bx[k] + cx[k] * cx[k] + sx * sx)
    totals[5][k] += d * (ay[k] * ay[k] + by[k] * by[k] + cy[k] * cy[k] + sy * sy)
    totals[6][k] += d * (az[k] * az[k] + bz[k] * bz[k] + cz[k] * cz[k] + sz * sz)
    totals[7][k] += d * (ay[k] * az[k] + by[k] * bz[k] + cy[k] * cz[k] + sy * sz)
    totals[8][k] += d * (az[k] * ax[k] + bz[k] * bx[k] + cz[k] * cx[k] + sz * sx)
    totals[9][k] += d * (ax[k] * ay[k] + bx[k] * by[k] + cx[k] * cy[k] + sx * sy)
  }
}

simd fn sum_block(points: [Vec], triangles: [Triangle], origin: Vec) -> Sums {
  var totals = [[0.0; lanes]; 10], at: Size = 0
  while at + lanes <= triangles.size {
    add_group(edit totals, points, triangles[at..at + lanes], origin)
    at += lanes
  }

  if at < triangles.size {
    // The spare lanes get a triangle that's a single point, whose d is exactly 0.
    var last_group = [[u32(0); 3]; lanes]
    last_group[..triangles.size - at].copy_from(triangles[at..])
    add_group(edit totals, points, last_group, origin)
  }

  var sums = [0.0; 10]
  for index in 0..10 {
    for k in 0..lanes { sums[index] += totals[index][k] }
  }

  Sums {
    volume: sums[0],
    first: vec3(sums[1], sums[2], sums[3]),
    squares: vec3(sums[4], sums[5], sums[6]),
    products: vec3(sums[7], sums[8], sums[9]),
  }
}

// Returns the body that fills a closed mesh at a density of 1, so its mass is the volume. The mass
// and the inertia are negative if the mesh is inside out. An origin far from the mesh loses digits.
pub fn integrate(surface: Mesh, origin: Vec) -> Body {
  blocks = parallel.filled_by(surface.triangles.size.ceil_div(block_size), index => {
    sum_block(
      surface.points,
      surface.triangles[index * block_size..].first_items(block_size),
      origin,
    )
  })

  zero = vec3(0.0, 0.0, 0.0)
  var sums = Sums { volume: 0.0, first: zero, squares: zero, products: zero }
  for block in blocks { sums += block }

  volume = sums.volume / 6.0
  offset = sums.first / 24.0 / volume
  squares = sums.squares / 120.0
  products = sums.products / 120.0
  about_origin = space.Mat3 {
    x: vec3(squares.y + squares.z, -products.z, -products.y),
    y: vec3(-products.z, squares.z + squares.x, -products.x),
    z: vec3(-products.y, -products.x, squares.x + squares.y),
  }

  inertia = about_origin - inertia_of_point(offset) * volume
  Body { mass: volume, center: origin + offset, inertia }
}
