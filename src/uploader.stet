// Sends what the schedule picks, and waits out a link's failures.
import backoff
import tasks
import ./folder { Reader }
import ./inspection { Inspection }
import ./journal
import ./news
import ./office { Attempt, Office, Piece }
import ./picture { Label, Outcome, Stamp, piece_size }
import ./schedule { Job, Schedule }

const changed = tasks.Notify.new()

shared port Board = Dispatcher { next, finish, close, is_over, inspections }

// A job, with all that a link needs to do it.
data Work { job: Job, claim_id: Text, label: Label, stamp: Stamp }

type Dispatcher { schedule: Schedule, in_flight: Size = 0 }

// An idle link stays while a piece is in flight, since its outcome may bring more work.
fn Dispatcher.is_over(self) -> Bool { @in_flight == 0 and not @schedule.has_work() }

// Returns none if the link should wait.
fn Dispatcher.next(edit self) -> tasks.Next<Work>? {
  job = @schedule.begin() else return if @is_over() { :done } else { none }
  @in_flight += 1
  inspection = @schedule.inspections[job.inspection]
  picture = inspection.pictures[job.picture]
  :ok(Work { job, claim_id: inspection.id, label: picture.label, stamp: picture.stamp })
}

// Returns true if this has made the claim ready.
fn Dispatcher.finish(edit self, job: Job, outcome: Outcome) -> Bool {
  was_ready = @schedule.inspections[job.inspection].is_ready()
  @schedule.finish(job, outcome)
  @in_flight -= 1
  changed.wake_all()
  not was_ready and @schedule.inspections[job.inspection].is_ready()
}

fn Dispatcher.close(edit self) {
  @schedule.close()
  changed.wake_all()
}

fn Dispatcher.inspections(self) -> List<Inspection> { @schedule.inspections }

// Sends until nothing more can be sent or the task is canceled, and returns how the claims stand.
pub fn upload(path: Path, take inspections: List<Inspection>, phone: Office) -> List<Inspection> {
  with Board = Dispatcher { schedule: Schedule(inspections) } {
    run_link(path, piece => phone.send(piece).0)
    Board.inspections()
  }
}

fn run_link(path: Path, send: fn(Piece) -> Attempt) {
  var reader = Reader(path), is_down = false
  var retries = backoff.Backoff.new(max_attempts: Int.max_value(), first_delay: 1s, max_delay: 30s)
  while not tasks.is_canceled() and changed.wait_for_item(() => Board.next()) is :ok(:ok(work)) {
    attempt = send(read_piece(edit reader, work)) catch e {
      record(path, work, if tasks.is_canceled() { :lost } else { :unreadable("{e.reason}") })
      continue
    }

    record(path, work, attempt.outcome)

    fault = attempt.fault else {
      if is_down { news.tell("the phone is working again") }
      is_down = false
      retries.reset()
      continue
    }

    if tasks.is_canceled() { return }
    if fault.is_lasting {
      news.tell("giving up on the phone: {fault.message}")
      return Board.close()
    }

    if not is_down {
      news.tell("the phone failed, and will be tried again: {fault.message}")
    }

    is_down = true
    if changed.wait_until(max(retries.next_delay(), fault.wait), () => Board.is_over()) { return }
  }
}

fn read_piece(edit reader: Reader, work: Work) -> Piece {
  Work { job, claim_id, label, stamp } = work
  offset = job.piece * piece_size
  (digest, bytes) = reader.read(label.file, stamp, offset, min(piece_size, stamp.size - offset))
  Piece { claim_id, label, digest, size: stamp.size, offset, bytes }
}

fn record(path: Path, work: Work, outcome: Outcome) {
  Work { job, claim_id, label, stamp } = work
  if Board.finish(job, outcome) { news.tell("{claim_id} is ready for review") }
  match outcome {
    :answered(answer) => {
      if answer is :rejected(reason) {
        news.tell("{claim_id}: the office rejected {label.file} ({reason.name})")
      }

      // A full disk is no reason to waste the battery, as the office has the piece either way.
      line = journal.Line {
        subject: journal.subject(claim_id, label),
        stamp,
        piece: job.piece,
        answer,
      }

      as_cleanup(() => journal.add(folder.state_of(path), line)) catch e {
        news.tell("a later run may send some of {label.file} again: {e}")
      }
    }
    :unreadable(reason) => news.tell("{claim_id}: {label.file} can't be read ({reason})")
    :lost | :refused(_) => {}
  }
}
