// wholeclaims send FOLDER
// wholeclaims status FOLDER
//
// Uploads an adjuster's photographs, whole claims first. README.md describes the folder.
import cli
import client
import error
import io
import settings
import system
import ./folder
import ./inspection { Inspection }
import ./office { Office }
import ./report
import ./uploader

// Uploads storm evidence over weak links, whole claims first.
data Options { command: Command }

type Command =
  | send(folder: cli.File, Send)  // upload, and then list what's ready and what's lacking
  | status(folder: cli.File)      // only list, and send nothing

data Send is cli.Cli {
  timeout: Span = 60s,  // how long a link may be silent before its piece is tried again
}

type Span = Duration where it > 0s, "has to be longer than 0s"

Options is cli.Cli { command as "COMMAND" }

table Ending  | code: u8 {
  all_ready   | 0
  some_lack   | 1
  bad_input   | 2
  output_lost | 3
}

fn complain(ending: Ending, message: Str) -> u8 {
  io.report(ending.code, "wholeclaims: {system.unquoted_line(message)}")
}

fn print_report(inspections: [Inspection]) -> u8 {
  io.write_stdout(report.describe(inspections)) catch e {
    return complain(:output_lost, "the report is incomplete: {e}")
  }

  ending: Ending = if inspections.all(each => each.is_ready()) { :all_ready } else { :some_lack }
  ending.code
}

fn lock(path: Path) -> io.Lock {
  _ = io.open("{path}/claims.json")  // A mistyped folder isn't created.
  state = folder.state_of(path)
  io.make_folders(state)
  io.lock("{state}/lock", 0s) catch io.Error { reason: :busy, .. } {
    fail error.other("another run is already sending this folder")
  }
}

fn send(path: Path, options: Send) -> u8 {
  url = settings.url("PHONE_URL") else fail error.other("PHONE_URL isn't set")
  phone = Office(url, options.timeout)
  _lock = lock(path)
  inspections = folder.load(path)

  // A link's failures are told once, and not at every try.
  with Http = client.new_pool(quiet: true) {
    print_report(uploader.upload(path, inspections, phone))
  }
}

fn status(path: Path) -> u8 { print_report(folder.load(path)) }

fn main() -> u8 {
  options = cli.read<Options>("wholeclaims") catch e { return cli.report(e) }
  {
    match options.command {
      :send(named, how) => send(named.path(), how)
      :status(named) => status(named.path())
    }
  } catch e {
    complain(:bad_input, "{e}")
  }
}
