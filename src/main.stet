// balance [--burn] [--csv] FOLDER
//
// Exits with 0 after a full report or a CSV, 1 if a part has no volume, 2 if the ship can't be
// read, and 3 if there's any other reason why it can't give a CSV.
import cli
import io
import printf
import system
import ./closure { is_closed }
import ./design { Design }
import ./part_report
import ./report { Report }
import ./ship_folder { Survey, Unreadable }
import ./survey { OutOfRange }
import ./throttle_file { NoFile }

// Finds a spaceship's mass, balance point and inertia, and how to make it fly straight.
data Options {
  folder: cli.File,  // the folder that has ship.json and the meshes
  burn: Bool,        // also follow the ship as its fuel burns, from full to empty
  csv: Bool,         // print the burn's throttles as CSV, in place of the report
}

Options is cli.Cli { folder as "FOLDER" }

fn refuse(code: u8, message: Str) -> u8 {
  io.report(code, "balance: {system.unquoted_line(message)}")
}

// A game needs the engines' exact names, but they mustn't control a terminal.
fn safe_to_show(file: Str) -> Text {
  file.split('\n').map(printf.replace_control_chars).join("\n")
}

// Standard output is kept for the file, so what's wrong with the ship goes to standard error.
fn print_csv(ship: Design, survey: Survey, checked: Report) -> u8 {
  if not checked.is_complete {
    io.print_error(checked.text.trim_end())
    return 1
  }

  remarks = part_report.all_remarks(survey.parts, survey.omissions)
  if not remarks.is_empty() { io.print_error(remarks.trim_end()) }
  file = throttle_file.write(ship, survey.parts) catch NoFile(reason) {
    return refuse(3, reason.message())
  }

  output = if Terminal.is_terminal(:output) { safe_to_show(file) } else { file }
  io.write_stdout(output) catch e { return refuse(3, "the CSV couldn't be written: {e}") }

  0
}

fn check_ship(options: Options) -> u8 {
  folder = options.folder.path()
  ship = ship_folder.read_design(folder)
  survey = ship_folder.survey_parts(folder, ship.parts)

  // A CSV needs the report too, so that just the same ships get exit codes 1 and 2.
  checked = report.write(ship, survey.parts, survey.omissions, options.burn and not options.csv)
  if options.csv { return print_csv(ship, survey, checked) }

  Console.print(checked.text.trim_end())
  if checked.is_complete { 0 } else { 1 }
}

fn main() -> u8 {
  // Once it has a folder, it either writes a report or exits with 2.
  claim cli.read<Options> failed _ or report.write returned _ or result == 2

  // Without --csv, it prints just the report, and the exit code says whether that's complete.
  claim if last cli.read<Options> returned options and not options.csv {
    every report.write(_, _, _, _) returned written {
      io.printed() == written.text.trim_end() + "\n"
        and result == if written.is_complete { 0 } else { 1 }
    }
  }

  // With --csv, exit code 0 means that it printed just the file. With any other, it printed
  // nothing, unless it was the printing that failed.
  claim not (last cli.read<Options> returned options and options.csv)
    or if result == 0 {
      last throttle_file.write returned file
        and io.printed()
          == if Terminal.is_terminal returned true { safe_to_show(file) } else { file }
    } else {
      io.printed() == "" or (result == 3 and io.write_stdout failed _)
    }

  claim every report.write(_, _, _, _) returned written { (result == 1) == not written.is_complete }
  claim every ship_folder.survey_parts(_, _) returned survey {
    if any one in survey.parts { not is_closed(one.surface) } { result == 1 }
  }

  claim if check_ship failed _ {
    result == 2 and Console.print never called and io.write_stdout never called
  }

  options = cli.read<Options>("balance") catch e { return cli.report(e) }
  check_ship(options) catch e {
    message: Str = match e {
      Unreadable(file) => file.message
      OutOfRange(_) => "the ship's figures are too large or too small to work out"
    }

    refuse(2, message)
  }
}
