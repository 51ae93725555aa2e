part of sums

spec fn Source.coordinate(self, index: Int, corner: Int, axis: Int) -> F64 {
  [a, b, c] = @corners(index)
  along(if corner == 0 { a } else if corner == 1 { b } else { c }, axis)
}

spec fn Source.has_strip(self, strip: Strip, start: Int) -> Bool {
  0 <= start <= @members.size - strip.triangle_count
    and every index in 0..Int(strip.triangle_count) {
      @members[start + index] == strip.member(index)
    }
}

spec fn is_row(
  batch: Batch,
  source: Source,
  corner: Int,
  axis: Int,
  start: Int,
  count: Int,
) -> Bool {
  0 <= corner < 3 and 0 <= axis < 3 and count <= batch_room and every at in 0..count {
    identical(batch[corner][axis][at], source.coordinate(start + at, corner, axis))
  }
}

spec fn are_laid_out(batch: Batch, source: Source, start: Int, count: Int) -> Bool {
  every corner in 0..3 {
    every axis in 0..3 { is_row(batch, source, corner, axis, start, count) }
  }
}

spec fn has_rail(axes: [RailRow; 3], points: PointStore, first: Int, count: Int) -> Bool {
  count <= batch_room / 2 and every axis in 0..3 {
    every at in 0..count {
      identical(axes[axis][at], along(points.point(first + at), axis))
    }
  }
}

spec fn are_terms(
  terms: [[F64; mark_spacing]; 10],
  source: Source,
  start: Int,
  count: Int,
) -> Bool {
  count <= mark_spacing and every row in 0..10 {
    every k in 0..count { identical(terms[row][k], source.term(start + k, row)) }
  }
}

spec fn are_totals(totals: [Row; 10], source: Source, start: Int, end: Int) -> Bool {
  every row in 0..10 {
    every lane in 0..lanes {
      identical(totals[row][lane], source.lane_total(row, lane, start, end))
    }
  }
}

spec fn have_terms_added(
  after: [Row; 10],
  before: [Row; 10],
  terms: [[F64; mark_spacing]; 10],
) -> Bool {
  every row in 0..10 {
    every k in 0..lanes {
      identical(after[row][k], before[row][k] + terms[row][k] + terms[row][lanes + k])
    }
  }
}

spec fn total_of(row: Row) -> F64 { 0.0 + row[0] + row[1] + row[2] + row[3] }

spec fn sums_of(totals: [Row; 10]) -> Sums {
  Sums {
    volume: total_of(totals[0]),
    first: vec3(total_of(totals[1]), total_of(totals[2]), total_of(totals[3])),
    squares: vec3(total_of(totals[4]), total_of(totals[5]), total_of(totals[6])),
    products: vec3(total_of(totals[7]), total_of(totals[8]), total_of(totals[9])),
  }
}

// How many triangles it has been given.
spec fn Sweep.position(self) -> Int { @done + @waiting }

spec fn Sweep.block_start(self) -> Int { @done / block_size * block_size }

spec fn Sweep.is_laid_out(self) -> Bool {
  identical(@origin, @source.origin) and are_laid_out(@batch, @source, @done, @waiting)
}

spec fn Sweep.is_summed(self) -> Bool {
  are_totals(@totals, @source, @block_start(), @done)
    and identical(@sums, @source.whole_blocks(@done / block_size))
}

spec fn Sweep.is_up_to_date(self) -> Bool { @is_laid_out() and @is_summed() }

spec fn Sweep.is_ready(self) -> Bool {
  @is_up_to_date() and @done % batch_size == 0 and @waiting < batch_size
}

proof fn adding_four(source: Source, row: Int, lane: Int, start: Int, end: Int) {
  require 0 <= start <= end, end % lanes == 0, 0 <= lane < lanes
  claim identical(
    source.lane_total(row, lane, start, end + lanes),
    source.lane_total(row, lane, start, end) + source.term(end + lane, row),
  )
}

proof fn adding_a_mark(
  before: [Row; 10],
  after: [Row; 10],
  terms: [[F64; mark_spacing]; 10],
  source: Source,
  start: Int,
  end: Int,
) {
  require 0 <= start <= end, end % lanes == 0, are_totals(before, source, start, end)
  require are_terms(terms, source, end, mark_spacing), have_terms_added(after, before, terms)
  claim are_totals(after, source, start, end + mark_spacing)

  prove every row in 0..10 {
    every lane in 0..lanes {
      identical(after[row][lane], source.lane_total(row, lane, start, end + mark_spacing))
    }
  } by {
    adding_four(source, row, lane, start, end + lanes)
  }
}

proof fn totals_are_the_block(totals: [Row; 10], source: Source, start: Int, end: Int) {
  require are_totals(totals, source, start, end)
  claim identical(sums_of(totals), source.block(start, end))
}

proof fn the_source_has_each_strip(surface: Surface, origin: Vec, position: Int) {
  require 0 <= position < surface.strips.size

  spec (strip, start) = (surface.strips[position], members_of(surface.strips[..position]).size)
  claim source_of(surface, origin).has_strip(strip, start)
  claim members_of(surface.strips[..position + 1]).size == start + strip.triangle_count
}

proof fn a_corner_is_on_its_rail(
  source: Source,
  strip: Strip,
  rails: Rails,
  start: Int,
  index: Int,
  corner: Int,
) {
  require source.has_strip(strip, start), strip_list.lies_between(strip.pair, rails)
  require 0 <= index < strip.triangle_count, 0 <= corner < 3

  spec number = Int(strip.pair[index % 2][corner])
  claim identical(source.corners(start + index)[corner], source.points.point(number + index / 2))
  claim 0 <= number - rails.up <= 1 or 0 <= number - rails.down <= 1
}
