// The plain version of counting open edges.
import ./shapes { Face }

// Drops repeated corners and spikes of no width, until there are none.
pub fn tidied(take outline: List<Int>) -> List<Int> {
  for index in 0..outline.size {
    (before, after) = ((index + outline.size - 1) % outline.size, (index + 1) % outline.size)
    if outline[before] == outline[index] or outline[before] == outline[after] {
      return tidied(outline[..index] + outline[index + 1..])
    }
  }

  outline
}

// Counts the edges that have just one of these faces, with none of the program's code.
pub fn plain_open_edges(faces: [Face]) -> Int {
  var numbers = Map<[u64; 3], Int>(), uses = Map<(Int, Int), Int>()
  for face in faces {
    outline = tidied(face.map(corner => {
      place = [(corner.x + 0.0).bits(), (corner.y + 0.0).bits(), (corner.z + 0.0).bits()]
      count = numbers.size
      Int(numbers.get_or_insert(place, count))
    }))

    for index, from in outline {
      to = outline[(index + 1) % outline.size]
      uses.increment((min(from, to), max(from, to)))
    }
  }

  uses.count((_, count) => count == 1)
}
