// wholeclaims status FOLDER
//
// Uploads an adjuster's photographs, whole claims first. README.md describes the folder.
import cli
import io
import system
import ./folder
import ./inspection { Inspection }
import ./report

// Uploads storm evidence over weak links, whole claims first.
data Options { command: Command }

type Command =
  | status(folder: cli.File)  // list what's ready and what's lacking, and send nothing

Options is cli.Cli { command as "COMMAND" }

table Ending  | code: u8 {
  all_ready   | 0
  some_lack   | 1
  bad_input   | 2
  output_lost | 3
}

fn complain(ending: Ending, message: Str) -> u8 {
  io.report(ending.code, "wholeclaims: {system.unquoted_line(message)}")
}

fn print_report(inspections: [Inspection]) -> u8 {
  io.write_stdout(report.describe(inspections)) catch e {
    return complain(:output_lost, "the report is incomplete: {e}")
  }

  ending: Ending = if inspections.all(each => each.is_ready()) { :all_ready } else { :some_lack }
  ending.code
}

fn status(path: Path) -> u8 { print_report(folder.load(path)) }

fn main() -> u8 {
  options = cli.read<Options>("wholeclaims") catch e { return cli.report(e) }
  {
    match options.command {
      :status(named) => status(named.path())
    }
  } catch e {
    complain(:bad_input, "{e}")
  }
}
