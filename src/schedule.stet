// Decides which piece a link sends next. A link asks again after every piece, so a picture that
// has become urgent never waits for more than one.
import ./inspection { Inspection }
import ./picture { Outcome }
import ./plan { Role }

// The positions of a claim, of one of its pictures, and of one of that picture's pieces.
pub data Job { inspection: Size, picture: Size, piece: Size }

pub type Schedule {
  pub readonly inspections: List<Inspection>,
  is_phone_open: Bool = true,
  may_reopen: Bool = true,
}

pub fn Schedule.new(take inspections: List<Inspection>) -> Schedule { Schedule { inspections } }

// Whether a required picture has a piece that's neither at the office nor on its way.
spec fn has_required_piece(inspection: Inspection) -> Bool {
  any at, picture in inspection.pictures {
    inspection.roles[at] is :required and picture.status is :open and picture.pieces.has(:unsent)
  }
}

// The order of the claims. Taking the one with the least left to send makes the most of them ready
// by whenever the battery dies. One that can't be completed comes after all that can.
fn rank(inspection: Inspection) -> (Bool, Int) {
  (not inspection.can_be_completed(), inspection.bytes_left())
}

// Returns the first unsent piece of a picture, if the picture has this role.
fn Schedule.piece_of(self, inspection: Size, picture: Size, role: Role) -> Job? {
  chosen = @inspections[inspection].pictures[picture]
  if @inspections[inspection].roles[picture] != role or chosen.status is not :open { return none }
  Job { inspection, picture, piece: try chosen.pieces.find(:unsent) }
}

fn Schedule.required_piece_of(self, inspection: Size) -> Job? {
  claim (result is not none) == has_required_piece(@inspections[inspection])
  claim if result is some(job) { job.inspection == inspection and @is_unsent(job, :required) }

  for picture in 0..@inspections[inspection].pictures.size {
    if @piece_of(inspection, picture, :required) is some(job) { return job }
  }

  none
}

spec fn Schedule.is_unsent(self, job: Job, role: Role) -> Bool {
  inspection = @inspections.get(job.inspection) else return false
  picture = inspection.pictures.get(job.picture) else return false
  inspection.roles.get(job.picture) == role
    and picture.status is :open
    and picture.pieces.get(job.piece) == :unsent
}

fn Schedule.required_piece(self) -> Job? {
  claim (result is not none) == any inspection in @inspections { has_required_piece(inspection) }
  claim if result is some(job) { @is_unsent(job, :required) }

  var best: Job? = none
  for at, inspection in @inspections {
    job = @required_piece_of(at) else continue
    if best is some(rival) and rank(@inspections[rival.inspection]) <= rank(inspection) { continue }
    best = job
  }

  best
}

// The smallest optional picture goes first.
fn Schedule.optional_piece(self) -> Job? {
  claim if result is some(job) { @is_unsent(job, :optional) }

  var best: Job? = none, least = 0
  for at, inspection in @inspections {
    for picture in 0..inspection.pictures.size {
      job = @piece_of(at, picture, :optional) else continue
      left = inspection.pictures[picture].bytes_left()
      if best is none or left < least { (best, least) = (job, left) }
    }
  }

  best
}

fn Schedule.pick(self) -> Job? { @required_piece() else @optional_piece() }

pub fn Schedule.has_work(self) -> Bool { @is_phone_open and @pick() is not none }

pub fn Schedule.close(edit self) { @is_phone_open = false }

// Returns the piece to send now, and keeps it from other links until `finish`.
pub fn Schedule.begin(edit self) -> Job? {
  // While any required piece could be sent, one is. Otherwise it's an optional piece or nothing.
  claim if any inspection in old @inspections { has_required_piece(inspection) } {
    result is some(job) and (old self).is_unsent(job, :required)
  } else {
    if result is some(job) { (old self).is_unsent(job, :optional) }
  }

  job = try @pick()
  @inspections[job.inspection].begin(job.picture, job.piece)
  job
}

pub fn Schedule.finish(edit self, job: Job, outcome: Outcome) {
  @inspections[job.inspection].finish(job.picture, job.piece, outcome)
  if outcome is :answered(:accepted | :rejected(_)) { @may_reopen = true }
  @reopen_if_stuck()
}

// A refusal may have been the office's fault, so pictures that were set aside get another chance
// once no other claim can be made ready. It takes a verdict to earn the next, so a run still ends.
fn Schedule.reopen_if_stuck(edit self) {
  if not @may_reopen or not @inspections.any(each => each.has_set_aside()) { return }
  if @inspections.any(each => each.can_be_completed() and not each.is_ready()) { return }
  for edit inspection in @inspections { inspection.reopen() }
  @may_reopen = false
}
