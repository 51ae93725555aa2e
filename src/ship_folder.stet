// Reads a ship's folder. This is the only module that uses files.
import cores
import io
import parallel
import ./design { Design, Part }
import ./obj
import ./omissions { Inventory, Omission }
import ./quick_obj
import ./quick_stl
import ./stl
import ./surfaces { Surface }
import ./survey { Surveyed }

// A file is missing or damaged. The message names it.
pub data Unreadable { message: Text }

fn path_of(folder: Path, name: Str) -> Path {
  folder.resolve_inside(name) catch _ {
    fail Unreadable { message: "{name}: a mesh has to be inside the ship's folder" }
  }
}

fn read_file(folder: Path, name: Str) -> List<u8> {
  path = path_of(folder, name)
  io.read(path) catch e { fail Unreadable { message: "{e.unquoted()}" } }
}

pub fn read_design(folder: Path) -> Design {
  file = read_file(folder, "ship.json")
  design.parse(file) catch e { fail Unreadable { message: "ship.json: {e.message}" } }
}

type Format = obj | stl

fn format_of(name: Str) -> Format {
  if name.lower_ascii().ends_with(".obj") { return :obj }
  if name.lower_ascii().ends_with(".stl") { return :stl }
  fail Unreadable { message: "{name}: a mesh has to be an .stl or an .obj file" }
}

// A mesh file, as one of the readers left it.
type Contents = plain(obj.Model) | quick_obj(quick_obj.Model) | quick_stl(Frozen<Surface>)

fn Contents.names(self) -> List<Text> {
  match self {
    :plain(model) => model.names()
    :quick_obj(model) => model.names()
    :quick_stl(_) => []
  }
}

fn Contents.inventory(self) -> Inventory {
  match self {
    :plain(model) => model.inventory
    :quick_obj(model) => model.inventory
    :quick_stl(_) => Inventory {}
  }
}

// Returns one object or group, or with no name all of the file.
fn Contents.select(self, object: Text?) -> Frozen<Surface>? {
  match (self, object) {
    (:plain(model), none) => Frozen.of(Surface.of(model.whole))
    (:plain(model), some(name)) => Frozen.of(Surface.of(try model.select(name)))
    (:quick_obj(model), _) => Frozen.of(try model.select(object))
    (:quick_stl(whole), none) => whole
    (:quick_stl(_), some(_)) => none
  }
}

fn read_plainly(folder: Path, name: Str, format: Format) -> Contents {
  file = read_file(folder, name)
  model = (if format is :obj { obj.read(file) } else { obj.Model.of(stl.read(file)) }) catch e {
    fail Unreadable { message: "{name}: {e.message}" }
  }

  :plain(model)
}

const segment_size = 1 << 21

fn read_segments(file: io.File, size: Size) -> quick_obj.Model {
  starts = List.filled_by(size.ceil_div(segment_size), index => index * segment_size)
  quick_obj.Model.of(cores.map(starts, start => {
    end = min(start + segment_size, size)
    quick_obj.read_segment(start, end, (at, edit into) => file.read_at(at, edit into))
  }))
}

fn read_open_file(file: io.File, format: Format) -> Contents? {
  if format is :obj { return :quick_obj(read_segments(file, file.size())) }
  surface = try quick_stl.read(file.size(), (at, edit into) => file.read_at(at, edit into))
  :quick_stl(Frozen.of(surface))
}

fn read_quickly(path: Path, format: Format) -> Contents? {
  // A pipe mustn't be opened twice.
  if io.stat(path)?.kind != :file { return none }
  file = io.open(path)
  file.fail_if_changed(() => read_open_file(file, format))
}

// Whatever stops a quick reader, the plain one either copes with it or says what's wrong.
fn read_mesh(folder: Path, name: Str) -> Contents {
  format = format_of(name)
  contents = read_quickly(path_of(folder, name), format) catch _ { none }
  contents else read_plainly(folder, name, format)
}

// Problems are kept until the end, so that the order of the work can't change which is reported.
type Outcome = surveyed(Surveyed) | bad_file(Unreadable) | bad_name(Unreadable)

// Takes the positions of parts that use the same object of a file, and can share its surface.
fn survey_object(contents: Contents, users: [Int], parts: [Part]) -> List<(Int, Outcome)> {
  Part { mesh, object, .. } = parts[users[0]]
  surface = contents.select(object) else {
    names = contents.names()
    choices = if names.is_empty() { "It has no names" } else { "It has: {names.join(", ")}" }
    message = "{mesh}: nothing is named \"{object else ""}\". {choices}"
    return users.map(user => (user, Outcome.bad_name(Unreadable { message })))
  }

  parallel.map(users, user => (user, Outcome.surveyed(Surveyed(parts[user], surface))))
}

// `users` has the positions of the parts that it's the mesh of. `size` only plans the work.
// `identity` is the same for two spellings of one file.
data MeshFile { name: Text, size: Int, identity: (Int, Int)?, users: List<Int> }

// A file's segments only get cores of their own while no other file is being read.
fn MeshFile.takes_all_cores(self) -> Bool {
  @size > 8 * segment_size and (format_of(@name) catch _ { return false }) is :obj
}

fn mesh_files(folder: Path, parts: [Part]) -> List<MeshFile> {
  positions = List.filled_by(parts.size, position => position)
  positions.group_by(position => parts[position].mesh).map((name, users) => {
    stat = io.stat(path_of(folder, name)) catch _ { none }
    MeshFile {
      name,
      size: stat?.size else 0,
      identity: stat.map(one => (one.device, one.inode)),
      users,
    }
  })
}

// `outcomes` has each user's position with what became of it.
data Reading { file: MeshFile, inventory: Inventory = Inventory {}, outcomes: List<(Int, Outcome)> }

fn survey_file(folder: Path, file: MeshFile, parts: [Part]) -> Reading {
  contents = read_mesh(folder, file.name) catch e {
    return Reading { file, outcomes: file.users.map(user => (user, Outcome.bad_file(e))) }
  }

  largest_first = file.users.group_by(user => parts[user].object).values().sorted_by(users => {
    if contents is :quick_obj(model) { -model.size_of(parts[users[0]].object) } else { 0 }
  })

  outcomes = parallel.map(largest_first, users => survey_object(contents, users, parts)).flatten()
  Reading { file, inventory: contents.inventory(), outcomes }
}

// Returns an entry for each file, in the order that the parts first name them.
fn find_omissions(readings: [Reading], parts: [Part]) -> List<Omission> {
  in_order = readings.sorted_by(reading => reading.file.users[0])
  in_order.group_by(reading => reading.file.identity).map((_, spellings) => {
    var objects = List<Text?>()
    for reading in spellings {
      for user in reading.file.users { objects.push(parts[user].object) }
    }

    omissions.find(spellings[0].file.name, spellings[0].inventory, objects)
  })
}

pub data Survey { parts: List<Surveyed>, omissions: List<Omission> }

// Reads each file once, however many parts use it, and measures the parts on all cores.
pub fn survey_parts(folder: Path, parts: [Part]) -> Survey {
  files = mesh_files(folder, parts).sorted_by(file => -file.size)

  // These save a large ship's page faults. They'd only cost a small one memory.
  if files.sum(file => i128(file.size)) > 1 << 26 { cores.use_huge_pages() }
  (large, others) =
    (files.filter(MeshFile.takes_all_cores), files.filter(file => not file.takes_all_cores()))
  readings = large.map(file => survey_file(folder, file, parts))
    + cores.map(others, file => survey_file(folder, file, parts))
  in_order = readings.flat_map(reading => reading.outcomes).sorted_by(((user, _)) => user)
  for (_, outcome) in in_order {
    if outcome is :bad_file(problem) { fail problem }
  }

  surveyed_parts = in_order.map(((_, outcome)) => match outcome {
    :surveyed(surveyed) => surveyed
    :bad_file(problem) | :bad_name(problem) => fail problem
  })

  Survey { parts: surveyed_parts, omissions: find_omissions(readings, parts) }
}
