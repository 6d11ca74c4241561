// Runs a task for each link, which sends what the schedule picks and waits out its failures.
import tasks
import ./folder { Reader }
import ./inspection { Inspection }
import ./journal
import ./link { Link }
import ./news
import ./office { Attempt, Fault, Office, Piece }
import ./picture { Label, Outcome, Stamp, piece_size }
import ./refusals { refusals_to_defer }
import ./retries { Retries }
import ./satellite { Satellite }
import ./schedule { Job, Schedule }

// Optional pictures aren't worth draining the battery for, so they only get this many tries in a
// row, and this long a wait.
const max_optional_failures = 10
const max_optional_wait = 1m

const changed = tasks.Notify.new()

shared port Board = Dispatcher {
  next,
  finish,
  refusal_count,
  is_newly_short_of_budget,
  drop_optional,
  close,
  is_over,
  has_only_optional_left,
  inspections,
}

// A job, with all that a link needs to do it.
data Work { link: Link, job: Job, claim_id: Text, label: Label, stamp: Stamp, is_optional: Bool }

type Dispatcher { schedule: Schedule, was_short_of_budget: Bool = false }

fn Dispatcher.is_over(self) -> Bool { @schedule.is_over() }

fn Dispatcher.has_only_optional_left(self) -> Bool { @schedule.has_only_optional_left() }

// Returns none if the link should wait.
fn Dispatcher.next(edit self, link: Link) -> tasks.Next<Work>? {
  claim if result is some(:ok(work)) {
    work.link == link and last Schedule.begin(_, link) returned some(work.job)
  } else {
    last Schedule.begin(_, link) returned none
  }

  claim if result is some(:ok(work)) {
    chosen = @schedule.inspections[work.job.inspection]
    work.claim_id == chosen.id
      and work.label == chosen.pictures[work.job.picture].label
      and work.stamp == chosen.pictures[work.job.picture].stamp
  }

  job = @schedule.begin(link) else return if @is_over() { :done } else { none }
  inspection = @schedule.inspections[job.inspection]
  picture = inspection.pictures[job.picture]
  is_optional = @schedule.is_optional(job)
  :ok(Work {
    link,
    job,
    claim_id: inspection.id,
    label: picture.label,
    stamp: picture.stamp,
    is_optional,
  })
}

// Returns true if this has made the claim ready.
fn Dispatcher.finish(edit self, link: Link, job: Job, outcome: Outcome, bytes: Size) -> Bool {
  claim before Schedule.finish(_, by, done, told, _) {
    by == link and done == job and told == outcome
  }

  was_ready = @schedule.inspections[job.inspection].is_ready()
  @schedule.finish(link, job, outcome, bytes)
  changed.wake_all()
  not was_ready and @schedule.inspections[job.inspection].is_ready()
}

fn Dispatcher.refusal_count(self, link: Link, job: Job) -> Size {
  @schedule.refusal_count(link, job.inspection)
}

// Returns true only once in a run.
fn Dispatcher.is_newly_short_of_budget(edit self) -> Bool {
  if @was_short_of_budget { return false }
  @was_short_of_budget = @schedule.is_short_of_budget()
  @was_short_of_budget
}

fn Dispatcher.drop_optional(edit self) {
  @schedule.drop_optional()
  changed.wake_all()
}

fn Dispatcher.close(edit self, link: Link) {
  @schedule.close(link)
  changed.wake_all()
}

fn Dispatcher.inspections(self) -> List<Inspection> { @schedule.inspections }

// Sends until nothing more can be sent or the task is canceled, and returns how the claims stand.
pub fn upload(
  path: Path,
  take inspections: List<Inspection>,
  phone: Office?,
  edit satellite: Satellite?,
) -> List<Inspection> {
  claim before Schedule.new(given, has_phone, budget) {
    given == old inspections
      and has_phone == (phone is not none)
      and budget == ((old satellite)?.budget() else 0)
  }

  schedule = Schedule(inspections, phone is not none, satellite?.budget() else 0)
  with Board = Dispatcher { schedule } {
    _ = tasks.all(
      () => if edit satellite is some(link) { run_satellite(path, edit link) },
      () => if phone is some(link) { run_phone(path, link) },
    )
    Board.inspections()
  }
}

// Whether the latest try was at a piece of this work's picture, and ended in this way.
spec fn is_outcome_of(work: Work, outcome: Outcome) -> Bool {
  last Office.send(_, piece) returned tried
    and tried.outcome == outcome
    and piece.claim_id == work.claim_id
    and piece.label == work.label
}

fn run_phone(path: Path, phone: Office) {
  claim before Board.next(link) { link is :phone }
  claim before record(_, work, outcome, _) {
    if outcome is :answered(_) { is_outcome_of(work, outcome) }
  }

  run_link(path, :phone, piece => phone.send(piece))
}

fn run_satellite(path: Path, edit satellite: Satellite) {
  claim before Board.next(link) { link is :satellite }
  claim before record(_, work, outcome, _) {
    if outcome is :answered(_) { is_outcome_of(work, outcome) }
  }

  // allow(slow-guard): it only measures one picture's names, once for each piece.
  run_link(path, :satellite, piece => satellite.send(piece))
}

fn run_link(path: Path, link: Link, send: fn(Piece) -> Attempt) {
  var reader = Reader(path), retries = Retries(link)
  while not tasks.is_canceled() and wait_for_work(link) is some(work) {
    attempt = send(read_piece(edit reader, work)) catch e {
      record(path, work, if tasks.is_canceled() { :aborted } else { :unreadable("{e.reason}") })
      continue
    }

    record(path, work, attempt.outcome, attempt.bytes)
    fault = attempt.fault else {
      resume(edit retries, link)
      continue
    }

    // A refused optional picture is simply left, and isn't a failure of the link.
    if work.is_optional and attempt.outcome is :refused(_) { continue }
    if tasks.is_canceled() { return }
    if fault.is_lasting { return give_up(link, fault) }
    back_off(edit retries, work, attempt.outcome, fault)
  }
}

fn resume(edit retries: Retries, link: Link) {
  if retries.failures > 0 { news.tell("the {link.name} is working again") }
  retries.reset()
}

fn give_up(link: Link, fault: Fault) {
  news.tell("giving up on the {link.name}: {fault.message}")
  Board.close(link)
}

fn back_off(edit retries: Retries, work: Work, outcome: Outcome, fault: Fault) {
  if retries.failures == 0 {
    news.tell("the {work.link.name} failed, and will be tried again: {fault.message}")
  }

  wait = retries.add_failure(outcome)
  if work.is_optional and retries.failures >= max_optional_failures { leave_optional() }
  pause(work.link, max(wait, fault.wait))
}

// Returns none once the run is over.
fn wait_for_work(link: Link) -> Work? {
  next = changed.wait_for_item(() => {
    tell_if_held_back(link)
    Board.next(link)
  })

  if next is :ok(:ok(work)) { work } else { none }
}

// Waits before a failing link's next try, unless the run is over first. The satellite may finish
// the required pictures at any point in the phone's wait, so it's what's left of that which counts.
fn pause(link: Link, wait: Duration) {
  ends = Clock.monotonic() + wait
  _ = changed.wait_until(wait, () => {
    tell_if_held_back(link)
    is_long = link is :phone and ends - Clock.monotonic() > max_optional_wait
    if is_long and Board.has_only_optional_left() { leave_optional() }
    Board.is_over()
  })
}

fn leave_optional() {
  news.tell("leaving the optional pictures for a later run")
  Board.drop_optional()
}

fn tell_if_held_back(link: Link) {
  if link is :satellite and Board.is_newly_short_of_budget() {
    news.tell("the satellite is held back, as too little of its allowance is left")
  }
}

fn read_piece(edit reader: Reader, work: Work) -> Piece {
  Work { job, claim_id, label, stamp, .. } = work
  offset = job.piece * piece_size
  (digest, bytes) = reader.read(label.file, stamp, offset, min(piece_size, stamp.size - offset))
  Piece { claim_id, label, digest, size: stamp.size, offset, bytes }
}

fn record(path: Path, work: Work, outcome: Outcome, bytes: Size = 0) {
  // The schedule and the journal are told of this picture and this outcome, and no other.
  claim before Board.finish(link, job, told, _) {
    link == work.link and job == work.job and told == outcome
  }

  claim before journal.add(state, line) {
    state == folder.state_of(path)
      and outcome == :answered(line.answer)
      and line.subject == journal.subject(work.claim_id, work.label)
      and line.stamp == work.stamp
      and line.quality == work.label.quality
      and line.piece == work.job.piece
  }

  claim if outcome is :answered(_) { journal.add called }

  Work { link, job, claim_id, label, stamp, .. } = work
  if Board.finish(link, job, outcome, bytes) { news.tell("{claim_id} is ready for review") }
  tell_of_trouble(work, outcome)

  :answered(answer) = outcome else return
  line = journal.Line {
    subject: journal.subject(claim_id, label),
    stamp,
    quality: label.quality,
    piece: job.piece,
    answer,
  }

  // A full disk is no reason to waste the battery, as the office has the piece either way.
  as_cleanup(() => journal.add(folder.state_of(path), line)) catch e {
    news.tell("a later run may send some of {label.file} again: {e}")
  }
}

// Tells the adjuster what went wrong with a picture or its claim, if anything did.
fn tell_of_trouble(work: Work, outcome: Outcome) {
  Work { link, job, claim_id, label, .. } = work
  match outcome {
    :answered(:rejected(reason)) =>
      news.tell("{claim_id}: the office rejected {label.file} ({reason.name})")
    :unreadable(reason) => news.tell("{claim_id}: {label.file} can't be read ({reason})")
    :refused(code) if work.is_optional =>
      news.tell("{claim_id}: the optional {label.file} got HTTP status {code}")
    :refused(code) => if Board.refusal_count(link, job) == refusals_to_defer {
      streak = "{refusals_to_defer} refusals in a row by {link.name} (HTTP status {code})"
      news.tell("{claim_id}: {streak}, so others go first")
    }
    :answered(:stored | :accepted) | :failed | :aborted => {}
  }
}
