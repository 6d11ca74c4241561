// Runs a task for each link, which sends what the schedule picks and waits out its failures.
import backoff
import tasks
import ./folder { Reader }
import ./inspection { Inspection }
import ./journal
import ./news
import ./office { Attempt, Office, Piece }
import ./picture { Label, Outcome, Stamp, piece_size }
import ./satellite { Satellite }
import ./schedule { Job, Link, Schedule }

// Optional pictures aren't worth draining the battery for, so they only get this many tries in a
// row.
const max_optional_failures = 10

const changed = tasks.Notify.new()

shared port Board = Dispatcher {
  next,
  finish,
  set_satellite_budget,
  drop_optional,
  close,
  is_over,
  inspections,
}

// A job, with all that a link needs to do it.
data Work { job: Job, claim_id: Text, label: Label, stamp: Stamp, is_optional: Bool }

type Dispatcher { schedule: Schedule }

fn Dispatcher.is_over(self) -> Bool { @schedule.is_over() }

// Returns none if the link should wait.
fn Dispatcher.next(edit self, link: Link) -> tasks.Next<Work>? {
  job = @schedule.begin(link) else return if @is_over() { :done } else { none }
  inspection = @schedule.inspections[job.inspection]
  picture = inspection.pictures[job.picture]
  is_optional = inspection.roles[job.picture] is :optional
  :ok(Work {
    job,
    claim_id: inspection.id,
    label: picture.label,
    stamp: picture.stamp,
    is_optional,
  })
}

// Returns true if this has made the claim ready.
fn Dispatcher.finish(edit self, job: Job, outcome: Outcome) -> Bool {
  was_ready = @schedule.inspections[job.inspection].is_ready()
  @schedule.finish(job, outcome)
  changed.wake_all()
  not was_ready and @schedule.inspections[job.inspection].is_ready()
}

fn Dispatcher.set_satellite_budget(edit self, bytes: Size) { @schedule.set_satellite_budget(bytes) }

fn Dispatcher.drop_optional(edit self) {
  @schedule.drop_optional()
  changed.wake_all()
}

fn Dispatcher.close(edit self, link: Link) {
  @schedule.close(link)
  changed.wake_all()
}

fn Dispatcher.inspections(self) -> List<Inspection> { @schedule.inspections }

// Sends until nothing more can be sent or the task is canceled, and returns how the claims stand.
pub fn upload(
  path: Path,
  take inspections: List<Inspection>,
  phone: Office?,
  edit satellite: Satellite?,
) -> List<Inspection> {
  schedule = Schedule(inspections, phone is not none, satellite?.left() else 0)
  with Board = Dispatcher { schedule } {
    _ = tasks.all(
      () => if edit satellite is some(link) { run_satellite(path, edit link) },
      () => if phone is some(link) { run_phone(path, link) },
    )
    Board.inspections()
  }
}

fn run_phone(path: Path, phone: Office) { run_link(path, :phone, piece => phone.send(piece).0) }

fn run_satellite(path: Path, edit satellite: Satellite) {
  run_link(path, :satellite, piece => {
    // allow(slow-guard): it only measures one picture's names, once for each piece.
    attempt = satellite.send(piece)
    Board.set_satellite_budget(satellite.left())
    attempt
  })
}

fn run_link(path: Path, link: Link, send: fn(Piece) -> Attempt) {
  var reader = Reader(path), failures = 0
  var retries = backoff.Backoff.new(max_attempts: Int.max_value(), first_delay: 1s, max_delay: 30s)
  while not tasks.is_canceled()
      and changed.wait_for_item(() => Board.next(link)) is :ok(:ok(work)) {
    attempt = send(read_piece(edit reader, work)) catch e {
      record(path, work, if tasks.is_canceled() { :lost } else { :unreadable("{e.reason}") })
      continue
    }

    record(path, work, attempt.outcome)

    fault = attempt.fault else {
      if failures > 0 { news.tell("the {link.name} is working again") }
      failures = 0
      retries.reset()
      continue
    }

    if tasks.is_canceled() { return }
    if fault.is_lasting {
      news.tell("giving up on the {link.name}: {fault.message}")
      return Board.close(link)
    }

    if failures == 0 {
      news.tell("the {link.name} failed, and will be tried again: {fault.message}")
    }

    failures += 1
    if work.is_optional and failures >= max_optional_failures {
      news.tell("leaving the optional pictures for a later run")
      Board.drop_optional()
    }

    if changed.wait_until(max(retries.next_delay(), fault.wait), () => Board.is_over()) { return }
  }
}

fn read_piece(edit reader: Reader, work: Work) -> Piece {
  Work { job, claim_id, label, stamp, .. } = work
  offset = job.piece * piece_size
  (digest, bytes) = reader.read(label.file, stamp, offset, min(piece_size, stamp.size - offset))
  Piece { claim_id, label, digest, size: stamp.size, offset, bytes }
}

fn record(path: Path, work: Work, outcome: Outcome) {
  Work { job, claim_id, label, stamp, .. } = work
  if Board.finish(job, outcome) { news.tell("{claim_id} is ready for review") }
  match outcome {
    :answered(answer) => {
      if answer is :rejected(reason) {
        news.tell("{claim_id}: the office rejected {label.file} ({reason.name})")
      }

      // A full disk is no reason to waste the battery, as the office has the piece either way.
      line = journal.Line {
        subject: journal.subject(claim_id, label),
        stamp,
        piece: job.piece,
        answer,
      }

      as_cleanup(() => journal.add(folder.state_of(path), line)) catch e {
        news.tell("a later run may send some of {label.file} again: {e}")
      }
    }
    :unreadable(reason) => news.tell("{claim_id}: {label.file} can't be read ({reason})")
    :lost | :refused(_) => {}
  }
}
