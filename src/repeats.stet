// Picks out the faces of a surface that may repeat another, without joining its corners.
//
// Each place gets a random spot on a plane, and a face's print is its signed area there. Like any
// area, that's the same from whichever corner it's split, and changes sign if the face is flipped.
import ./mesh { Triangle }
import ./point_set { fingerprint }
import ./point_store { PointStore }
import ./strip_list { Strip }
import ./surfaces { Address, Surface }

// A place's fingerprint, as two coordinates of 16 bits.
type Spot = u32

inline fn print_of(a: Spot, b: Spot, c: Spot) -> u32 {
  (x, y) = (a >> 16, a & 0xffff)
  ((b >> 16) -% x) *% ((c & 0xffff) -% y) -% ((c >> 16) -% x) *% ((b & 0xffff) -% y)
}

// `known` has the spots of the points from `lowest` on, unless the surface uses few of those.
type Spots { points: read PointStore, salt: u32, lowest: u32, known: List<Spot> }

simd fn Spots.new(surface: Surface, salt: u32) -> Spots {
  (lowest, range) = surface.point_range()
  count = if range <= 4 * surface.triangle_count { range } else { 0 }
  known = surface.points.map(lowest, count, place => fingerprint(place, salt))
  Spots { points: surface.points, salt, lowest, known }
}

inline fn Spots.print(self, triangle: Triangle) -> u32 {
  if @known.is_empty() {
    [a, b, c] = @points.corners(triangle)
    return print_of(fingerprint(a, @salt), fingerprint(b, @salt), fingerprint(c, @salt))
  }

  [a, b, c] = triangle
  print_of(@known[a - @lowest], @known[b - @lowest], @known[c - @lowest])
}

// Adds the print of one half of each quad in a row.
simd fn Spots.add_halves(self, row: Strip, half: Int, edit prints: [u32]) {
  [a, b, c] = row.pair[half]
  count = prints.size
  (one, two) = (@known[a - @lowest..][..count], @known[b - @lowest..][..count])
  three = @known[c - @lowest..][..count]
  for quad in 0..count { prints[quad] +%= print_of(one[quad], two[quad], three[quad]) }
}

const batch_size = 128

// A Bloom filter, in which a print has four bits of one word.
type Seen { words: List<u64> }

// Adds the prints, and passes on the position of each that it may have seen before.
inline fn Seen.add(edit self, prints: [u32], suspect: fn(Int)) {
  var slots = [u32(0); batch_size], masks = [u64(0); batch_size]
  word_count = u32(@words.size)
  for first in 0..prints.size by batch_size {
    batch = prints[first..].first_items(batch_size)
    for index, print in batch {
      (high, low) = (print *% 0x9e37_79b1, u64((print ^ (print >> 15)) *% 0x85eb_ca6b))
      slots[index] = u32((u64(high) * u64(word_count)) >> 32)
      masks[index] = 0
      for k in 0..4 { masks[index] |= u64(1) << ((low >> (8 + 6 * k)) & 63) }
    }

    for slot in slots[..batch.size] { @words.prefetch(slot) }
    for index in 0..batch.size {
      edit word = @words[slots[index]]
      if (word & masks[index]) == masks[index] { suspect(first + index) }
      word |= masks[index]
    }
  }
}

// Returns a triangle of every face that repeats another, but for one of each, and of about one in a
// thousand other faces. Only those others depend on the salt.
pub simd fn find_suspects(surface: Surface, salt: u32) -> List<Address> {
  spots = Spots(surface, salt)
  face_count = surface.strips.sum(strip => strip.triangle_count >> Int(strip.joins.has(true)))
  var seen = Seen { words: List.filled(Int(face_count) / 4 + 1, u64(0)) }
  var suspects = List<Address>()
  var prints = List<u32>(), addresses = List<Address>(), row_prints = List<u32>()
  for position, strip in surface.strips {
    // A row goes a half at a time, unless the halves make one face.
    if surface.is_whole_row(position) and not spots.known.is_empty() {
      for half in 0..2 {
        if not strip.joins[half] {
          row_prints.clear()
          row_prints.grow_to(strip.quad_count(), 0)
        }

        spots.add_halves(strip, half, edit row_prints)
        if half == 0 and strip.joins[1] { continue }
        seen.add(row_prints, quad => {
          suspects.push(Address { strip: position, index: 2 * quad + half })
        })
      }

      continue
    }

    for index in 0..Int(strip.triangle_count) {
      print = spots.print(strip.triangle(index))
      if strip.joins[index % 2] {
        prints[prints.size - 1] +%= print
        continue
      }

      if prints.size == 512 {
        seen.add(prints, face => suspects.push(addresses[face]))
        prints.clear()
        addresses.clear()
      }

      prints.push(print)
      addresses.push(Address { strip: position, index })
    }
  }

  seen.add(prints, face => suspects.push(addresses[face]))
  suspects
}
