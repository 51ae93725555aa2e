// A concave face is kept as the fan around its first corner, which sticks out of the face and
// doubles back. That makes two kinds of trouble, and each has its own cure.
//
// - If the face isn't quite flat, the fan's layers part, and the gap looks like a fold.
//   samples.stet steps over those gaps. So a rounded part still passes by its fans, and keeps their
//   figures. It works for faces that get no tiles too, such as one whose outline crosses itself.
// - The fan has too much area, which can hide a small inside-out piece, and it lies where there's
//   no surface, which can upset a cavity or a thin plate. No stepping helps with that, so skin.stet
//   gives the part a second surface, with tiles that stay inside each face.
import ./sums { Relief }
import ./surfaces { Address, Surface }

// A face that's warped by more than this share of its part's size has no single surface. It gets
// neither cure, so a fold in its fan counts.
pub const most_warp = 0.01

// Tiles allow a hair more, so that rounding can't tip a face that's warped by just that much.
pub const most_tiled_warp = most_warp + 1e-6

// Visits a triangle or more of each face whose fan may overlap itself. That's any with over two
// triangles, and any with a crease between its two.
pub inline fn each_doubtful(surface: Surface, relief: Relief, visit: fn(Address)) {
  if relief.creases.is_empty() { return }
  var done: Size = 0, last_joined = false
  for position, strip in surface.strips {
    var index: Size = 0
    while index < strip.triangle_count {
      ahead = relief.creases[(done + index) / 64] >> ((done + index) % 64)
      is_third = if index == 0 { last_joined } else { strip.joins[(index - 1) % 2] }
      if strip.joins[index % 2] and (is_third or ahead % 2 == 1) {
        visit(Address { strip: position, index })
      }

      // The faces of a long strip are quads at most, so this can skip to its next crease.
      index += if strip.is_long() {
        max(min(ahead.trailing_zeros(), 64 - (done + index) % 64), 1)
      } else {
        1
      }
    }

    (done, last_joined) = (done + strip.triangle_count, strip.joins[(strip.triangle_count - 1) % 2])
  }
}
