// Finds out whether a surface is closed and in one piece, without visiting each of its edges.
//
// Inside a long strip every edge has a face on each side, so only its outline matters. The two long
// sides of that mostly cancel against its neighbors', a whole rail at a time.
import ./edges { FaultyEdges }
import ./pairing
import ./pieces { find_root }
import ./surfaces { Surface, Welder }

// `is_one_piece` may be false for one piece, where its strips only touch away from their ends.
pub data Seams { faults: List<FaultyEdges>, is_one_piece: Bool }

const unseen = u32.max_value()

// The sides that are left after canceling, and a union-find over their ends.
//
// If those are few of the points, `welder` numbers them by their place. If they're most, hashing
// them all would be slow, so they keep their own numbers less `lowest`, until `join_loose_ends`.
type Outline {
  welder: Welder,
  lowest: u32? = none,
  sides: List<(u32, u32)> = [],
  parents: List<u32> = [],
  piece_count: Int = 0,
}

fn Outline.new(surface: Surface) -> Outline {
  strips = surface.strips
  var lowest = unseen, highest: u32 = 0
  for strip in strips {
    for triangle in strip.pair {
      for corner in triangle {
        (lowest, highest) = (min(lowest, corner), max(highest, corner + u32(strip.quad_count())))
      }
    }
  }

  range = Int(highest) + 1 - lowest
  if not (0 < range <= 4 * strips.size) {
    return Outline { welder: Welder(surface.points, 2 * strips.size) }
  }

  Outline {
    welder: Welder(surface.points, strips.size / 64),
    lowest,
    parents: List.filled(range, unseen),
  }
}

inline fn Outline.number(edit self, point: u32) -> u32 {
  number = if @lowest is some(lowest) { point - lowest } else { @welder.number(point) }
  if number == @parents.size { @parents.push(unseen) }
  if @parents[number] == unseen {
    @parents[number] = number
    @piece_count += 1
  }

  number
}

inline fn Outline.link(edit self, one: u32, other: u32) {
  a = find_root(edit @parents, one)
  b = find_root(edit @parents, other)
  @parents[max(a, b)] = min(a, b)
  @piece_count -= Int(a != b)
}

// `change` is how many more rails run upward than downward after this point than before it.
data RailEnd { point: u32, change: i32 }

// Adds the parts of the rails that don't cancel.
simd fn Outline.add_rails(edit self, take ends: List<RailEnd>) {
  ends.sort_by_int(end => end.point)
  var upward = 0, reached: u32 = 0
  for end in ends {
    if upward != 0 {
      for point in reached..end.point {
        low = @number(u32(point))
        high = @number(u32(point + 1))
        @link(low, high)
        for _ in 0..upward.abs() {
          @sides.push(if upward > 0 { (low, high) } else { (high, low) })
        }
      }
    }

    (upward, reached) = (upward + end.change, end.point)
  }
}

// Renumbers the sides by the places of their ends, and pairs them again.
fn Outline.join_loose_ends(edit self, lowest: u32) {
  var firsts = List<u32>(), sides = List<(u32, u32)>()
  for (from, to) in @sides.take() {
    var ends = [from, to]
    for edit end in ends {
      number = @welder.number(lowest + end)
      if number == firsts.size { firsts.push(end) }
      @link(end, firsts[number])
      end = number
    }

    sides.push((ends[0], ends[1]))
  }

  @sides = pairing.unpaired(sides, firsts.size)
}

// The outline has no sides just if the surface is closed.
simd fn outline_of(surface: Surface) -> Outline {
  var outline = Outline(surface), ends = List<RailEnd>()
  outline.sides.reserve_exact(4 * surface.strips.size + surface.strips.size / 16)
  for strip in surface.strips {
    if strip.is_long() {
      (rails, length) = (strip.rails(), u32(strip.quad_count()))
      var corners = [rails.up, rails.up + length, rails.down + length, rails.down]
      for index, edit corner in corners {
        ends.push(RailEnd { point: corner, change: if index % 2 == 0 { 1 } else { -1 } })
        corner = outline.number(corner)
      }

      for index in 1..4 { outline.link(corners[0], corners[index]) }
      outline.sides.extend([(corners[1], corners[2]), (corners[3], corners[0])])
      continue
    }

    for index in 0..Int(strip.triangle_count) {
      triangle = strip.triangle(index)
      a = outline.number(triangle[0])
      b = outline.number(triangle[1])
      c = outline.number(triangle[2])
      outline.link(a, c)

      // The second half of a quad usually starts back along the first's last side.
      if outline.sides.last() == (b, a) {
        _ = outline.sides.pop()
      } else {
        outline.link(a, b)
        outline.sides.push((a, b))
      }

      outline.sides.push((b, c))
      outline.sides.push((c, a))
    }
  }

  outline.add_rails(ends)
  outline.sides = pairing.unpaired(outline.sides, outline.parents.size)
  if outline.lowest is some(lowest) { outline.join_loose_ends(lowest) }
  outline
}

pub fn inspect(surface: Surface) -> Seams {
  outline = outline_of(surface)
  is_closed = outline.sides.is_empty()
  is_one_piece = outline.piece_count == 1
  _ = take outline  // This frees its memory for the mesh.
  Seams { faults: if is_closed { [] } else { edges.find_faults(surface.welded()) }, is_one_piece }
}
