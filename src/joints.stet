// Divides a closed surface into pieces. A piece is faces that are joined by their edges, so one
// that only shares corners with the rest is a piece of its own.
import ./edges
import ./fans
import ./mesh { Builder, Mesh, Vec }
import ./pairing { Side }

// A union-find, in which a parent comes before its children.
type Unions { parents: List<u32> = [], count: Size = 0 }

inline fn Unions.add(edit self) -> u32 {
  member = u32(@parents.size)
  @parents.push(member)
  @count += 1
  member
}

inline fn Unions.root(edit self, start: u32) -> u32 {
  // Most members are a step from their root, and a branch on that would often be mispredicted.
  var at = @parents[start]
  while @parents[at] != at {
    @parents[at] = @parents[@parents[at]]
    at = @parents[at]
  }

  @parents[start] = at
  at
}

inline fn Unions.link(edit self, one: u32, other: u32) {
  a = @root(one)
  b = @root(other)
  if a == b { return }
  @parents[max(a, b)] = min(a, b)
  @count -= 1
}

// Returns each member's set. They're numbered from 0, in the order of their first members.
fn Unions.labels(self) -> List<u32> {
  var labels = List<u32>(), count = 0
  for member, parent in @parents {
    labels.push(if parent == member { u32(count) } else { labels[parent] })
    count += Int(parent == member)
  }

  labels
}

// A patch's side that runs along the points from `first` to `last`.
data Rail { first: u32, last: u32, patch: u32 }

const batch_size = 128

// A surface's faces and rows, which closure_check.stet links as it finds the edges that they share.
// `sizes` has each one's count of triangles.
pub type Patches {
  unions: Unions = Unions {},
  sizes: List<u32> = [],
  rails: List<Rail> = [],
  waiting: [(u32, u32); batch_size] = [(0, 0); batch_size],
  waiting_count: Size = 0,
}

pub fn Patches.new() -> Patches { Patches {} }

// Returns the patch of the next few triangles, which is the latest one if they're more of its face.
pub inline fn Patches.add(edit self, triangle_count: u32, joins: Bool) -> u32 {
  if joins {
    @sizes[@sizes.size - 1] += triangle_count
    return u32(@sizes.size - 1)
  }

  @sizes.push(triangle_count)
  @unions.add()
}

// Links are made in batches, so that their cache misses can overlap.
pub inline fn Patches.link(edit self, one: u32, other: u32) {
  @waiting[@waiting_count] = (one, other)
  @waiting_count += Int(one != other)
  if @waiting_count == batch_size { @catch_up() }
}

fn Patches.catch_up(edit self) {
  links = @waiting[..replace(edit @waiting_count, 0)]
  for (one, other) in links {
    for patch in [one, other] { @unions.parents.prefetch(patch) }
  }

  for (one, other) in links { @unions.link(one, other) }
}

pub fn Patches.add_rail(edit self, first: u32, length: u32, patch: u32) {
  @rails.push(Rail { first, last: first + length, patch })
}

// Links the rows whose rails overlap, and makes one rail of those.
pub fn Patches.join_rails(edit self) {
  var apart = @rails.take()
  apart.sort_by_int(rail => rail.first)
  for rail in apart {
    if edit @rails.last() is some(joined) and rail.first < joined.last {
      joined.last = max(joined.last, rail.last)
      @unions.link(joined.patch, rail.patch)
    } else {
      @rails.push(rail)
    }
  }
}

// Once the rails are joined, returns a row that has the side from this point to the next.
pub fn Patches.row_at(self, point: u32) -> u32 {
  @rails[@rails.partition_point(rail => rail.last <= point)].patch
}

// Returns each triangle's piece, or an empty list if there's just one.
pub fn Patches.into_labels(take self) -> List<u32> {
  var patches = take self, labels = List<u32>()
  patches.catch_up()
  if patches.unions.count <= 1 { return labels }
  labels.reserve_exact(patches.sizes.sum(size => Int(size)))
  for patch, label in patches.unions.labels() { labels.grow_by(patches.sizes[patch], label) }
  labels
}

// A closed mesh in its true pieces. `labels` has each triangle's piece, and `is_shared` says of
// each point whether it's in several.
pub type Split {
  pub readonly whole: Mesh,
  pub readonly labels: List<u32>,
  pub readonly piece_count: Size,
  pub readonly is_shared: List<Bool>,
}

fn find_shared(whole: Mesh, labels: [u32]) -> List<Bool> {
  unseen = u32.max_value()
  var owners = List.filled(whole.points.size, unseen)
  var is_shared = List.filled(whole.points.size, false)
  for index, triangle in whole.triangles {
    for point in triangle {
      owner = replace(edit owners[point], labels[index])
      if owner != unseen and owner != labels[index] { is_shared[point] = true }
    }
  }

  is_shared
}

// `rough` has each triangle's piece, or is empty if there's just one. It may cut a true piece into
// several, which this joins.
pub fn Split.new(take whole: Mesh, rough: [u32]) -> Split {
  var labels = if rough.is_empty() { List.filled(whole.triangles.size, u32(0)) } else { copy rough }
  var pieces = Unions {}, owners = Map<Side, u32>(), is_shared = find_shared(whole, labels)
  var sides = List<Side>()
  for face, end in whole.face_ends {
    (fan, piece) = (whole.fan(face), labels[end - 1])
    if piece == pieces.parents.size { _ = pieces.add() }
    if not fan.any(triangle => triangle.any(point => is_shared[point])) { continue }
    sides.clear()
    fans.add_outline(fan, edit sides)
    for (from, to) in sides {
      if not (is_shared[from] and is_shared[to]) { continue }
      pieces.link(piece, owners.get_or_insert((min(from, to), max(from, to)), piece))
    }
  }

  if pieces.count < pieces.parents.size {
    joined = pieces.labels()
    for edit label in labels { label = joined[label] }
    is_shared = find_shared(whole, labels)
  }

  Split { whole, labels, piece_count: pieces.count, is_shared }
}

pub inline fn Split.piece_of(self, face: Int) -> u32 { @labels[@whole.face_ends[face] - 1] }

// `is_dropped` has an entry for each piece.
pub fn Split.without(self, is_dropped: [Bool]) -> Split {
  var numbers = List<u32>(), count: u32 = 0, rest = Builder(), labels = List<u32>()
  for dropped in is_dropped {
    numbers.push(count)
    count += u32(not dropped)
  }

  for face in 0..@whole.face_count() {
    if is_dropped[@piece_of(face)] { continue }
    rest.copy_face(@whole, face) catch _ { panic("the whole mesh was built") }
    labels.grow_to(rest.triangles.size, numbers[@piece_of(face)])
  }

  Split(rest.finish(), labels)
}

// Visits each corner of the faces that are wanted, as its piece and the points before, at and after
// it.
pub inline fn Split.each_corner(self, is_wanted: fn(Int) -> Bool, visit: fn(u32, u32, u32, u32)) {
  var sides = List<Side>(), outline = List<Side>(), kept = List<Side>()
  for face in 0..@whole.face_count() {
    if not is_wanted(face) { continue }
    sides.clear()
    edges.add_face(@whole.fan(face), edit sides, edit outline, edit kept)
    for index, (before, at) in sides {
      visit(@piece_of(face), before, at, sides[(index + 1) % sides.size].1)
    }
  }
}

// Returns the least corner of any of the pieces that are wanted.
pub fn Split.least_corner(self, is_wanted: fn(u32) -> Bool) -> Vec? {
  var least: Vec? = none
  @each_corner(
    face => is_wanted(@piece_of(face)),
    (_, _, at, _) => {
      corner = @whole.points[at]
      if mesh.rank(corner) <= mesh.rank(least else corner) { least = corner }
    },
  )

  least
}
