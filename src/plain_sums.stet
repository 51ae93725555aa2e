// The sums as they'd be added up a triangle at a time, with no strips, batches or vectors. This is
// only for the claim on `integrate`.
part of sums

spec data Source { points: PointStore, members: [Member], origin: Vec }

spec fn source_of(surface: Surface, origin: Vec) -> Source {
  Source { points: surface.points, members: members_of(surface.strips), origin }
}

// Past the last triangle come ones that are a single point at the origin.
spec fn Source.corners(self, index: Int) -> [Vec; 3] {
  opaque

  member = @members.get(index) else return [@origin; 3]
  [@points.point(member.a), @points.point(member.b), @points.point(member.c)]
}

// What a triangle adds to one of the ten numbers in Sums.
spec fn Source.term(self, index: Int, row: Int) -> F64 {
  opaque

  corners = @corners(index)
  (a, b, c) = (corners[0] - @origin, corners[1] - @origin, corners[2] - @origin)
  (d, s) = (a.dot(b.cross(c)), a + b + c)
  if row == 0 { return d }
  if row <= 3 { return d * along(s, row - 1) }

  // These are xx, yy and zz, and then yz, zx and xy.
  (i, j) = if row <= 6 { (row - 4, row - 4) } else { ((row - 6) % 3, (row - 5) % 3) }
  d * (
    along(a, i) * along(a, j) + along(b, i) * along(b, j) + along(c, i) * along(c, j)
      + along(s, i) * along(s, j)
  )
}

spec fn along(point: Vec, axis: Int) -> F64 {
  if axis == 0 { point.x } else if axis == 1 { point.y } else { point.z }
}

// Adds up every fourth of the triangles from `start` up to `end`.
spec fn Source.lane_total(self, row: Int, lane: Int, start: Int, end: Int) -> F64 {
  decreases end - start

  if end <= start { return 0.0 }
  earlier = @lane_total(row, lane, start, end - 1)
  if (end - 1) % lanes == lane { earlier + @term(end - 1, row) } else { earlier }
}

spec fn Source.total(self, row: Int, start: Int, end: Int) -> F64 {
  0.0
    + @lane_total(row, 0, start, end)
    + @lane_total(row, 1, start, end)
    + @lane_total(row, 2, start, end)
    + @lane_total(row, 3, start, end)
}

spec fn Source.block(self, start: Int, end: Int) -> Sums {
  opaque

  Sums {
    volume: @total(0, start, end),
    first: vec3(@total(1, start, end), @total(2, start, end), @total(3, start, end)),
    squares: vec3(@total(4, start, end), @total(5, start, end), @total(6, start, end)),
    products: vec3(@total(7, start, end), @total(8, start, end), @total(9, start, end)),
  }
}

spec fn Source.whole_blocks(self, count: Int) -> Sums {
  decreases count

  zero = vec3(0.0, 0.0, 0.0)
  if count <= 0 {
    return Sums { volume: 0.0, first: zero, squares: zero, products: zero }
  }

  @whole_blocks(count - 1) + @block((count - 1) * block_size, count * block_size)
}

spec fn Source.padded_count(self) -> Int {
  (@members.size + mark_spacing - 1) / mark_spacing * mark_spacing
}

spec fn Source.sums(self) -> Sums {
  blocks = @padded_count() / block_size
  @whole_blocks(blocks) + @block(blocks * block_size, @padded_count())
}
