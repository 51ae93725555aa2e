part of surfaces

proof fn half_of_a_quad_is_whole(points: PointStore, strip: Strip, rails: Rails, index: Int) {
  require index >= 0, strip_list.lies_between(strip.pair, rails)
  require points.is_quad(rails.up + index / 2, rails.down + index / 2)
  claim not is_collapsed(points, strip.member(index))
}

proof fn a_row_is_kept_whole(points: PointStore, done: [Member], strip: Strip, count: Int) {
  require count > 0, not strip.joins[0]
  require every index in 0..count { not is_collapsed(points, strip.member(index)) }

  spec added = strip.members_to(count)
  claim uncollapsed(points, done + added) == uncollapsed(points, done) + added
  claim ends_open(points, done + added)

  decreases count

  if count > 1 { a_row_is_kept_whole(points, done, strip, count - 1) }
}

proof fn welding_one(before: Welder, after: Welder, done: [Member], strip: Strip, index: Int) {
  require index >= 0, before.holds(done + strip.members_to(index))
  require after.is_one_on_from(before, strip.member(index))
  claim after.holds(done + strip.members_to(index + 1))
}
