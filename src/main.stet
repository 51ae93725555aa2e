// balance [--burn] FOLDER
//
// Exits with 0 after a full report, 1 if a part has no volume, and 2 if the ship can't be read.
import cli
import io
import system
import ./closure { is_closed }
import ./report { OutOfRange, Report }
import ./ship_folder { Unreadable }

// Finds a spaceship's mass, balance point and inertia, and how to make it fly straight.
data Options {
  folder: cli.File,  // the folder that has ship.json and the meshes
  burn: Bool,        // also follow the ship as its fuel burns, from full to empty
}

Options is cli.Cli { folder as "FOLDER" }

fn check_ship(folder: Path, shows_burn: Bool) -> Report {
  design = ship_folder.read_design(folder)
  survey = ship_folder.survey_parts(folder, design.parts)
  report.write(design, survey.parts, survey.omissions, shows_burn)
}

fn main() -> u8 {
  // Once it has a folder, it either writes a report or exits with 2.
  claim cli.read<Options> failed _ or report.write returned _ or result == 2

  // It prints just the report, and the exit code says whether that's complete.
  claim every report.write(_, _, _, _) returned written {
    io.printed() == written.text.trim_end() + "\n"
      and result == if written.is_complete { 0 } else { 1 }
  }

  claim every ship_folder.survey_parts(_, _) returned survey {
    if any one in survey.parts { not is_closed(one.surface) } { result == 1 }
  }

  claim if check_ship failed _ { result == 2 and Console.print never called }

  options = cli.read<Options>("balance") catch e { return cli.report(e) }
  checked = check_ship(options.folder.path(), options.burn) catch e {
    message: Str = match e {
      Unreadable(file) => file.message
      OutOfRange(_) => "the ship's figures are too large or too small to work out"
    }

    return io.report(2, "balance: {system.unquoted_line(message)}")
  }

  Console.print(checked.text.trim_end())
  if checked.is_complete { 0 } else { 1 }
}
