// What a link sends out of turn, to get past the pictures that it's avoiding.
part of schedule

fn Schedule.choose(self, link: Link) -> Job? {
  due = try @pick(link)
  avoided = @avoided(link)
  if not @is_required(due) or not avoided.has(due.spot()) { return due }
  if @detour(link, avoided) is some(job) { return job }
  if @awaits_phone(link) { none } else { due }
}

// The pictures that this link goes out of turn from. If that would leave it nothing, it goes back
// to those that it's passing over sooner than to one that's withheld.
fn Schedule.avoided(self, link: Link) -> List<Spot> {
  withheld = @withheld(link)
  both = withheld + @passed_over(link)
  if withheld.is_empty() or @detour(link, both) is not none { both } else { withheld }
}

fn Schedule.passed_over(self, link: Link) -> [Spot] { @links[Int(link)].suspects.passed_over }

// The failing pictures that the satellite, alone, can't afford to try again for now.
fn Schedule.withheld(self, link: Link) -> List<Spot> {
  if @is_alone(link) { @debts.withheld(@inspections, @budget()) } else { [] }
}

// A piece that would be required if it weren't for these pictures.
fn Schedule.detour(self, link: Link, spots: [Spot]) -> Job? {
  claim if result is some(job) {
    left = @without(spots)
    job.is_out_of_turn and left.is_unsent(job, :required) and left.is_nearest(link, job.inspection)
  }

  claim if result is some(job) { @is_waiting(job) and @fills_a_gap(job) }
  claim if result is some(job) and link is :satellite {
    @inspections[job.inspection].is_completable() and @cost_of(job) <= @satellite_budget
  }

  claim if result is some(job) and @is_alone(link) { @without(spots).buys_whole(job) }

  rest = @without(spots)
  job = try rest.pick(link)
  proof gap_is_real(self, rest, job)
  Job { ..job, is_out_of_turn: true }
}

fn Schedule.has_detour(self, link: Link) -> Bool {
  @detour(link, @avoided(link)) is not none or @awaits_phone(link)
}

// Whether the satellite is alone, and would have a detour if the phone dropped its piece. That's
// likely, and better waited for than another failure.
fn Schedule.awaits_phone(self, link: Link) -> Bool {
  claim if result { @is_alone(link) and not @in_flight.is_empty() }

  if not @is_alone(link) or @in_flight.is_empty() { return false }
  var dropped = Schedule { ..self, in_flight: [] }
  for job in @in_flight {
    dropped.inspections[job.inspection].put_back(job.picture, job.piece)
  }

  dropped.detour(link, @avoided(link)) is not none
}

// The schedule as it would be without these pictures, and without optional ones.
fn Schedule.without(self, spots: [Spot]) -> Schedule {
  claim is_without(result.inspections, @inspections, spots)
  claim result.satellite_budget == @satellite_budget and not result.sends_optional
  claim result.is_phone_open == @is_phone_open
    and every link: Link { result.was_answered(link) == @was_answered(link) }

  var inspections = copy @inspections
  for at, spot in spots {
    invariant is_without(inspections, @inspections, spots[..at])

    inspections[spot.inspection].blame(spot.picture)
  }

  Schedule { ..self, inspections, sends_optional: false }
}

// Whether these are the same claims, but that exactly these pictures can no longer be sent.
spec fn is_without(rest: [Inspection], all: [Inspection], spots: [Spot]) -> Bool {
  rest.size == all.size and every at, now in rest {
    now.follows(all[at]) and every n, picture in now.pictures {
      before = all[at].pictures[n]
      picture.pieces == before.pieces
        and picture.status
          == if before.status is :open and spots.has(Spot { inspection: at, picture: n }) {
            Status.set_aside(:kept_failing)
          } else {
            before.status
          }
    }
  }
}

// A picture that's required once others have been set aside meets a view that was lacking before.
proof fn gap_is_real(whole: Schedule, rest: Schedule, job: Job) {
  require rest.is_unsent(job, :required), job.inspection < whole.inspections.size
  require rest.inspections[job.inspection].follows(whole.inspections[job.inspection])
  claim whole.fills_a_gap(job)
}
