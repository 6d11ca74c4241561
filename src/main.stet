// wholeclaims send FOLDER [--allowance BYTES] [--battery TIME]
// wholeclaims plan FOLDER [--allowance BYTES]
// wholeclaims status FOLDER
// wholeclaims resend FOLDER CLAIM
//
// Uploads an adjuster's photographs, whole claims first. README.md describes the folder.
import cli
import client
import error
import io
import settings
import sockets
import system
import tasks
import ./cost
import ./folder
import ./forecast { Forecast }
import ./inspection { Inspection }
import ./journal
import ./news
import ./office { Office }
import ./report
import ./satellite { Satellite }
import ./schedule { Schedule }
import ./survey { Survey }
import ./uploader

// Nothing reaches the office but through the phone's task or the satellite's meter.
claim never uses Office.send except [uploader.run_phone, Satellite.send]

// Only a try by satellite saves the meter, and nothing else is written but the journal and the
// lock.
claim never uses satellite.save_meter except [Satellite.send]

claim never uses files except [
  files.read,
  satellite.save_meter,
  journal.add,
  journal.add_restart,
  lock,
]

// Only `record`, whose claims say what it passes on, tells the journal or the schedule an outcome.
claim never uses journal.add except [uploader.record]
claim never uses Schedule.finish except [uploader.record]

// No other command starts a claim again.
claim never uses journal.add_restart except [resend]

// Uploads storm evidence over weak links, whole claims first.
data Options { command: Command }

type Command =
  | send(folder: cli.File, Send)  // upload, and then list what's ready and what's lacking
  | plan(folder: cli.File, Plan)  // show what the satellite alone would send, and send nothing
  | status(folder: cli.File)  // only list, and send nothing
  | resend(folder: cli.File, claim_id: cli.AnyText)  // have the next send start one claim afresh

data Send is cli.Cli {
  // the satellite bytes that all runs on this folder may use together, as in 20MB
  allowance: Text?,
  battery: Span?,       // stop and report after this long, as in 40m
  timeout: Span = 60s,  // how long a link may be silent before its piece is tried again
}

data Plan is cli.Cli {
  // the satellite bytes that all runs on this folder may use together, as in 20MB
  allowance: Text?,
}

type Span = Duration where it > 0s, "has to be longer than 0s"

Options is cli.Cli { command as "COMMAND" }

table Ending  | code: u8 {
  all_ready   | 0
  some_lack   | 1
  bad_input   | 2
  output_lost | 3
}

fn complain(ending: Ending, message: Str) -> u8 {
  claim result == ending.code

  io.report(ending.code, "wholeclaims: {system.unquoted_line(message)}")
}

fn print_report(inspections: [Inspection], footer: Str) -> u8 {
  claim result == 3 or io.printed() == report.listing(inspections) + footer.bytes
  claim if io.write_stdout failed _ {
    result == 3
  } else {
    result == if every each in inspections { each.is_covered() } { 0 } else { 1 }
  }

  io.write_stdout(report.describe(inspections) + footer) catch e {
    return complain(:output_lost, "the report is incomplete: {e}")
  }

  ending: Ending = if inspections.all(each => each.is_ready()) { :all_ready } else { :some_lack }
  ending.code
}

// A `send` has the folder to itself, but `resend`s can share it, as each only adds a line.
fn lock(path: Path, shared: Bool) -> io.Lock {
  _ = io.open("{path}/claims.json")  // A mistyped folder isn't created.
  state = folder.state_of(path)
  io.make_folders(state)
  io.lock("{state}/lock", 0s, shared) catch io.Error { reason: :busy, .. } {
    fail error.other("another run is already sending this folder")
  }
}

fn phone_office(options: Send) -> Office? { Office(try settings.url("PHONE_URL"), options.timeout) }

// Returns the office as the satellite reaches it, and the allowance.
fn satellite_settings(options: Send) -> (Office, Size)? {
  url = settings.url("SATELLITE_URL") else {
    if options.allowance is not none { fail error.other("--allowance needs SATELLITE_URL") }
    return none
  }

  text = options.allowance else fail error.other("SATELLITE_URL needs --allowance")
  allowance = parse_allowance(text)
  office = Office(url, options.timeout)
  if url.size + office.token_size() > cost.max_settings_bytes {
    fail error.other(
      "SATELLITE_URL and OFFICE_TOKEN are over {cost.max_settings_bytes} bytes together"
    )
  }

  (office, allowance)
}

fn parse_allowance(text: Str) -> Size {
  bytes = settings.SizeBase.decimal.parse_size(text)
    else fail error.other("--allowance has to be a size, such as 20MB")
  Size.of(bytes) else fail error.other("--allowance is too large")
}

fn send(path: Path, options: Send) -> u8 {
  // The meter is read once, from this folder, when no other run can change it.
  claim Satellite.new.calls.size <= 1
  claim before Satellite.new(_, state, allowance) {
    lock(path, false) returned _
      and state == folder.state_of(path)
      and last satellite_settings(_) returned some((_, allowed))
      and allowance == allowed
  }

  claim before uploader.upload(_, given, _, _) {
    last folder.load(path, _) returned loaded and given == loaded
  }

  // The run's own account is only given for the claims.json that it started from.
  claim never uses print_report except [close_run]
  claim before close_run(_, listed, shown, _) {
    folder.load(path, listed) returned _ and any uploader.upload returned ended { shown == ended }
  }

  claim if succeeds {
    (last print_report returned code and result == code) or (result == 2 and close_run failed _)
  }

  phone = phone_office(options)
  metered = satellite_settings(options)
  if phone is none and metered is none { fail error.other("set PHONE_URL, SATELLITE_URL or both") }
  if phone is some(one) and metered is some((other, _)) and one.origin() == other.origin() {
    fail error.other(
      "PHONE_URL and SATELLITE_URL have the same host and port, so they'd use the same link"
    )
  }

  _lock = lock(path, shared: false)
  var link: Satellite? = none
  if metered is some((office, allowance)) {
    link = Satellite(office, folder.state_of(path), allowance)
  }

  // A link's failures are told once, and not at every try.
  with Http = client.new_pool(quiet: true) {
    listed = folder.read_claims(path)
    loaded = folder.load(path, listed)
    (inspections, signal) = sockets.until_signal([:int, :term, :hup], 10s, () => {
      while_battery_lasts(options.battery, () => uploader.upload(path, loaded, phone, edit link))
    })

    footer = link.map(used => report.satellite_use(used.spent, used.allowance)) else ""
    code = close_run(path, listed, inspections, footer) catch e { complain(:bad_input, "{e}") }

    // Shells expect a program to end by the signal that it received.
    if signal is some(received) { Signals.exit_with_signal(received) }
    code
  }
}

// Prints the closing report. `listed` is what claims.json held when the run began.
fn close_run(path: Path, listed: [u8], ended: [Inspection], footer: Str) -> u8 {
  // Either way, the report is of the claims that claims.json has now.
  claim before print_report(shown, _) {
    (last folder.read_claims(path) returned now and now == listed and shown == ended)
      or (last folder.read_claims(path) returned edited
        and last folder.load(path, text) returned loaded
        and text == edited
        and shown == loaded)
  }

  claim if succeeds { last print_report returned code and result == code }

  if not has_changed(path, listed) { return print_report(ended, footer) }
  news.tell("claims.json changed during the run")
  print_report(Survey.of_all(path).inspections, footer)
}

fn has_changed(path: Path, listed: [u8]) -> Bool {
  now = folder.read_claims(path) catch io.Error { reason: :missing, .. } { return true }
  now != listed
}

fn while_battery_lasts(battery: Span?, upload: fn() -> List<Inspection>) -> List<Inspection> {
  match tasks.within(battery else forever, upload) {
    :whole(inspections) => inspections
    :cut_short(inspections) => {
      news.tell(if tasks.is_canceled() { "stopped by a signal" } else { "stopped for the battery" })
      inspections
    }
  }
}

fn status(path: Path) -> u8 {
  claim before print_report(shown, _) {
    last folder.load(path, _) returned loaded and shown == loaded
  }

  claim if succeeds { last print_report returned code and result == code }

  Survey { inspections, spent } = Survey.of_all(path)
  print_report(inspections, if spent > 0 { report.satellite_use(spent, none) } else { "" })
}

// It takes no lock, so it works during a `send`.
fn plan(path: Path, options: Plan) -> u8 {
  claim never uses files except [files.read]
  claim never uses network
  claim if succeeds and io.write_stdout failed _ { result == 3 }
  claim if succeeds and not io.write_stdout failed _ {
    last Forecast.new(shown, _) returned outlook
      and last folder.load(path, _) returned loaded
      and shown == loaded
      and result
        == if outlook.beyond.is_empty() and every each in loaded { each.is_completable() } {
          0
        } else {
          1
        }
  }

  // It starts from the same budget as a run would.
  claim before Forecast.new(_, budget) {
    if options.allowance is some(text) {
      last parse_allowance(text) returned allowed
        and last satellite.read_meter(state) returned used
        and state == folder.state_of(path)
        and budget == cost.budget(allowed, used)
    } else {
      budget is none
    }
  }

  allowance = options.allowance.map(text => parse_allowance(text))
  Survey { inspections, spent } = Survey.of_all(path)
  outlook = Forecast(inspections, allowance.map(bytes => cost.budget(bytes, spent)))
  io.write_stdout(
    report.describe_plan(inspections, outlook, spent, allowance is not none)
  ) catch e {
    return complain(:output_lost, "the plan is incomplete: {e}")
  }

  is_enough = outlook.beyond.is_empty() and inspections.all(each => each.can_be_completed())
  ending: Ending = if is_enough { :all_ready } else { :some_lack }
  ending.code
}

// The output is worked out first, so that a bad folder can't be found after the change.
fn resend(path: Path, claim_id: Str) -> u8 {
  claim never uses network

  // Only a claim that's listed is started again, and only while no `send` can run.
  claim before journal.add_restart(state, id) {
    lock(path, _) returned _
      and folder.load_afresh(path, claim_id) returned _
      and state == folder.state_of(path)
      and id == claim_id
  }

  // Nothing is printed until the change has been saved, and after that it can't end with 2.
  claim before io.write_stdout(_) { journal.add_restart returned _ }
  claim succeeds == (journal.add_restart returned _)
  claim if succeeds {
    result == if io.write_stdout failed _ { 3 } else { 0 }
  }

  _lock = lock(path, shared: true)
  restarted = Survey.of_restart(path, claim_id).inspections
  journal.add_restart(folder.state_of(path), claim_id)
  io.write_stdout(report.describe_restart(restarted)) catch e {
    return complain(:output_lost, "the claim was started again, but the output is incomplete: {e}")
  }

  0
}

fn main() -> u8 {
  // The exit code is the report's, the plan's or `resend`'s, unless the command line was refused or
  // the command failed.
  claim (last print_report returned code and result == code)
    or (last plan returned planned and result == planned)
    or (last resend returned restarted and result == restarted)
    or (result == 2
      and (send failed _
        or close_run failed _
        or plan failed _
        or status failed _
        or resend failed _))
    or cli.read<Options> failed _
  claim never uses Stdout except [print_report, plan, resend, cli.read, cli.report]

  options = cli.read<Options>("wholeclaims") catch e { return cli.report(e) }
  {
    match options.command {
      :send(named, how) => send(named.path(), how)
      :plan(named, how) => plan(named.path(), how)
      :status(named) => status(named.path())
      :resend(named, claim_id) => resend(named.path(), claim_id.text())
    }
  } catch e {
    complain(:bad_input, "{e}")
  }
}
