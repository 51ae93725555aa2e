// Picks points just off a closed surface. Where it's folded, some of them are inside out.
import ./concave
import ./fans { Slab, doubled_area }
import ./mesh { Vec }
import ./point_set { fingerprint }
import ./sums { Relief, mark_spacing }
import ./surfaces { Address, Surface }

const sample_count = 256

// Samples are this share of a part's size off its surface. That's clear of the rounding in an STL
// file, which can make the two sides of a sheet cross.
pub const clearance = 1e-5

// A point at some height over a triangle.
pub data Sample { at: Vec, triangle: u32 }

// Returns the gaps between the layers of concave faces' fans that a sample at this height could be
// in.
simd fn rounding_gaps(surface: Surface, relief: Relief, size: F64, height: F64) -> List<Slab> {
  var gaps = List<Slab>(), fan = List<[Vec; 3]>(), untried = Address { strip: 0, index: 0 }
  concave.each_doubtful(surface, relief, address => {
    if address < untried { return }
    fan.clear()
    untried = surface.each_in_face(
      address,
      (strip, index) => fan.push(surface.corners(strip.triangle(index))),
    )
    slab = fans.overlap_of(fan) else return
    if height.abs() < slab.thickness() <= concave.most_warp * size { gaps.push(slab) }
  })

  gaps
}

// Returns a sample at this height over the triangle, and clear of the gaps.
fn sample_over(triangle: Size, corners: [Vec; 3], height: F64, gaps: [Slab]) -> Sample {
  [a, b, c] = corners
  normal = doubled_area(corners)
  lift = normal * (height / normal.length())

  // On a grid, the exact middle of a fan's triangle can be on the edge of another face.
  var at = (a + b + c) / 3.0 + (b - a) * 3.719e-10 + (c - a) * 6.133e-10 + lift
  if gaps.first_where(one => one.holds(at)) is some(gap) {
    away = if gap.normal.dot(lift) < 0.0 { -gap.normal } else { gap.normal }
    at += away * gap.thickness()
  }

  Sample { at, triangle: u32(triangle) }
}

// True if the next sample belongs within the area that's been covered.
inline fn is_due(taken: Size, covered: F64, total: F64) -> Bool {
  (F64(taken) + 0.5) * total < covered * F64(sample_count)
}

// Samples at this height over the surface and clear of its gaps, spread evenly by area.
pub simd fn spread_evenly(
  surface: Surface,
  relief: Relief,
  size: F64,
  height: F64,
) -> List<Sample> {
  gaps = rounding_gaps(surface, relief, size, height)
  var taken = List<Sample>(), mark: Size = 0, strip: Size = 0, strip_start: Size = 0
  while is_due(taken.size, relief.area, relief.area) {
    for stride in [256, 16, 1] {
      while relief.marks.get(mark + stride - 1) is some(area)
          and not is_due(taken.size, area, relief.area) {
        mark += stride
      }
    }

    var covered = if mark == 0 { 0.0 } else { relief.marks[mark - 1] }
    var triangle = mark * mark_spacing
    while is_due(taken.size, relief.marks[mark], relief.area) {
      while triangle >= strip_start + surface.strips[strip].triangle_count {
        (strip, strip_start) = (strip + 1, strip_start + surface.strips[strip].triangle_count)
      }

      corners = surface.corners(surface.strips[strip].triangle(triangle - strip_start))
      covered += doubled_area(corners).length()
      while is_due(taken.size, covered, relief.area) {
        taken.push(sample_over(triangle, corners, height, gaps))
      }

      triangle += 1
    }
  }

  taken
}

// The same, but each triangle draws lots for its share, so the order of the faces doesn't matter.
pub simd fn drawn_by_lot(surface: Surface, relief: Relief, size: F64, height: F64) -> List<Sample> {
  gaps = rounding_gaps(surface, relief, size, height)
  var taken = List<Sample>()
  surface.each_triangle((index, corners) => {
    share = doubled_area(corners).length() / relief.area * F64(sample_count)
    lot = fingerprint(corners[0]) +% fingerprint(corners[1]) +% fingerprint(corners[2])
    var due = share + F64(lot) / F64(1 << 32)
    while due >= 1.0 {
      taken.push(sample_over(index, corners, height, gaps))
      due -= 1.0
    }
  })

  taken
}
