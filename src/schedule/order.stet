// What a link sends in turn: the nearest claim's required pieces first, and optional ones last.
part of schedule

fn Schedule.pick(self, link: Link) -> Job? {
  claim if link is :satellite and result is some(job) {
    not job.is_out_of_turn
      and @fills_a_gap(job)
      and @inspections[job.inspection].is_completable()
      and @cost_of(job) <= @satellite_budget
  }

  claim if @is_alone(link) and result is some(job) { @buys_whole(job) }
  claim if @is_alone(link) and result is none and @in_flight.is_empty() {
    @required_piece(link) is none
  }

  match link {
    :phone => if @is_phone_open { @required_piece(link) else @optional_piece() } else { none }
    :satellite => if @required_piece(link) is some(job) and @is_worth_satellite(job) {
      job
    } else {
      none
    }
  }
}

fn Schedule.required_piece(self, link: Link) -> Job? {
  claim (result is not none) == any at, inspection in @inspections {
    has_required_piece(inspection) and @may_take(link, at, @reserved())
  }

  claim if result is some(job) {
    not job.is_out_of_turn and @is_unsent(job, :required) and @is_nearest(link, job.inspection)
  }

  reserved = @reserved()
  var best: Job? = none
  for at in 0..@inspections.size {
    job = @required_piece_of(at) else continue
    if best is some(rival) and @rank(link, rival.inspection) <= @rank(link, at) { continue }
    if @may_take(link, at, reserved) { best = job }
  }

  best
}

fn Schedule.required_piece_of(self, inspection: Size) -> Job? {
  claim (result is not none) == has_required_piece(@inspections[inspection])
  claim if result is some(job) {
    job.inspection == inspection and not job.is_out_of_turn and @is_unsent(job, :required)
  }

  for picture in 0..@inspections[inspection].pictures.size {
    if @piece_of(inspection, picture, :required) is some(job) { return job }
  }

  none
}

// The smallest optional picture goes first.
fn Schedule.optional_piece(self) -> Job? {
  claim if result is some(job) { not job.is_out_of_turn and @is_unsent(job, :optional) }

  if not @sends_optional { return none }
  var best: Job? = none, least = 0
  for at, inspection in @inspections {
    for picture in 0..inspection.pictures.size {
      job = @piece_of(at, picture, :optional) else continue
      left = inspection.pictures[picture].bytes_left()
      if best is none or left < least { (best, least) = (job, left) }
    }
  }

  best
}

// Returns the first unsent piece of a picture, if the picture has this role.
fn Schedule.piece_of(self, inspection: Size, picture: Size, role: Role) -> Job? {
  chosen = @inspections[inspection].pictures[picture]
  if @inspections[inspection].roles[picture] != role or chosen.status is not :open { return none }
  Job { inspection, picture, piece: try chosen.pieces.find(:unsent) }
}

// The order of the claims on this link, lowest first. One that it has deferred comes after the
// others that can be completed, even if it's urgent.
fn Schedule.rank(self, link: Link, at: Size) -> (Bool, Int, Bool, Int) {
  (is_hopeless, is_ordinary, bytes_left) = @inspections[at].rank()
  (is_hopeless, @deferral_rank(link, at), is_ordinary, bytes_left)
}

fn Schedule.deferral_rank(self, link: Link, at: Size) -> Int {
  @links[Int(link)].refusals.deferral_rank(at)
}

fn Schedule.is_deferred(self, link: Link, at: Size) -> Bool { @deferral_rank(link, at) > 0 }

pub fn Schedule.refusal_count(self, link: Link, at: Size) -> Size {
  @links[Int(link)].refusals.count(at)
}

// Whether a required picture has a piece that's neither at the office nor on its way.
spec fn has_required_piece(inspection: Inspection) -> Bool {
  any at, picture in inspection.pictures {
    inspection.roles[at] is :required and picture.status is :open and picture.pieces.has(:unsent)
  }
}

// The fourth rule: of the claims that this link may take, none with a piece waiting comes before
// this one.
spec fn Schedule.is_nearest(self, link: Link, at: Size) -> Bool {
  chosen = @inspections.get(at) else return false
  @may_take(link, at, @reserved()) and every place, other in @inspections {
    if has_required_piece(other) and @may_take(link, place, @reserved()) {
      is_as_near(chosen, other, @deferral_rank(link, at) - @deferral_rank(link, place), at <= place)
    }
  }
}

spec fn is_as_near(one: Inspection, other: Inspection, rank_gap: Int, wins_tie: Bool) -> Bool {
  if one.is_completable() != other.is_completable() { return one.is_completable() }
  if rank_gap != 0 { return rank_gap < 0 }
  if one.is_urgent != other.is_urgent { return one.is_urgent }
  if one.distance() != other.distance() { return one.distance() < other.distance() }
  wins_tie
}

// Whether a view is lacking, and nothing for it is on its way, though something could be. This
// doesn't look at the roles, so it would catch a selection that called a needed picture optional.
spec fn is_neglected(need: Need, pictures: [Picture]) -> Bool {
  (any picture in pictures { picture.status is :open and picture.covers(need) })
    and not any picture in pictures {
      picture.covers(need)
        and (picture.status is :accepted
          or (picture.status is :open and not picture.pieces.has(:unsent)))
    }
}

// Whether this picture meets a view of its claim that no acknowledged picture does.
spec fn Schedule.fills_a_gap(self, job: Job) -> Bool {
  chosen = @inspections.get(job.inspection) else return false
  picture = chosen.pictures.get(job.picture) else return false
  any need in chosen.needs {
    picture.covers(need) and not is_acknowledged(need, chosen.pictures)
  }
}

spec fn Schedule.is_waiting(self, job: Job) -> Bool {
  inspection = @inspections.get(job.inspection) else return false
  picture = inspection.pictures.get(job.picture) else return false
  picture.status is :open and picture.pieces.get(job.piece) == :unsent
}

spec fn Schedule.is_unsent(self, job: Job, role: Role) -> Bool {
  @is_waiting(job) and @inspections[job.inspection].roles.get(job.picture) == role
}
