// Reads a ship's folder. This is the only module that uses files.
import cores
import io
import parallel
import ./design { Design, Part }
import ./mesh { Mesh }
import ./obj { Model }
import ./stl
import ./survey { Surveyed }

// A file is missing or damaged. The message names it.
pub data Unreadable { message: Text }

fn read_file(folder: Path, name: Str) -> List<u8> {
  path = folder.resolve_inside(name) catch _ {
    fail Unreadable { message: "{name}: a mesh has to be inside the ship's folder" }
  }

  io.read(path) catch e { fail Unreadable { message: "{e.unquoted()}" } }
}

pub fn read_design(folder: Path) -> Design {
  file = read_file(folder, "ship.json")
  design.parse(file) catch e { fail Unreadable { message: "ship.json: {e.message}" } }
}

fn read_model(folder: Path, name: Str) -> Model {
  is_obj = name.lower_ascii().ends_with(".obj")
  if not is_obj and not name.lower_ascii().ends_with(".stl") {
    fail Unreadable { message: "{name}: a mesh has to be an .stl or an .obj file" }
  }

  file = read_file(folder, name)
  (if is_obj { obj.read(file) } else { Model.of(stl.read(file)) }) catch e {
    fail Unreadable { message: "{name}: {e.message}" }
  }
}

fn mesh_for(part: Part, model: Model) -> Frozen<Mesh> {
  object = part.object else return model.whole
  Frozen.of(model.select(object) else {
    names = model.names()
    choices = if names.is_empty() { "It has no names" } else { "It has: {names.join(", ")}" }
    fail Unreadable { message: "{part.mesh}: nothing is named \"{object}\". {choices}" }
  })
}

// Reads each file once, however many parts use it, and measures the parts on all cores.
pub fn survey_parts(folder: Path, parts: [Part]) -> List<Surveyed> {
  names = Set.of(parts.map(part => part.mesh)).keys()
  models = Map.of_pairs(cores.map(names, name => (name, read_model(folder, name))))
  parallel.map(parts, part => {
    model = models.get(part.mesh) else panic("every part's file was read")
    surface = mesh_for(part, model)
    Surveyed { part, surface, finding: survey.examine(part, surface) }
  })
}
