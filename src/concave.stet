// Finds the faces that may be concave.
import ./sums { Relief }
import ./surfaces { Address, Surface }

// Visits a triangle or more of each face whose fan may overlap itself. That's any with over two
// triangles, and any with a crease between its two.
pub inline fn each_doubtful(surface: Surface, relief: Relief, visit: fn(Address)) {
  if relief.creases.is_empty() { return }
  var done: Size = 0, last_joined = false
  for position, strip in surface.strips {
    var index: Size = 0
    while index < strip.triangle_count {
      ahead = relief.creases[(done + index) / 64] >> ((done + index) % 64)
      is_third = if index == 0 { last_joined } else { strip.joins[(index - 1) % 2] }
      if strip.joins[index % 2] and (is_third or ahead % 2 == 1) {
        visit(Address { strip: position, index })
      }

      // The faces of a long strip are quads at most, so this can skip to its next crease.
      index += if strip.is_long() {
        max(min(ahead.trailing_zeros(), 64 - (done + index) % 64), 1)
      } else {
        1
      }
    }

    (done, last_joined) = (done + strip.triangle_count, strip.joins[(strip.triangle_count - 1) % 2])
  }
}
