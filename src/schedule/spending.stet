// What the satellite spends its budget on, when it's helping the phone and when it's alone.
part of schedule

// Whether this is the satellite, and it can't count on the phone to finish what it starts.
fn Schedule.is_alone(self, link: Link) -> Bool { link is :satellite and not @was_answered(:phone) }

// An answered try leaves its connection open.
fn Schedule.budget(self) -> Budget {
  Budget { bytes: @satellite_budget, is_connected: @was_answered(:satellite) }
}

fn Schedule.cost_of(self, job: Job) -> Size {
  @inspections[job.inspection].most_bytes(job.picture, job.piece)
}

fn Schedule.is_worth_satellite(self, job: Job) -> Bool {
  claim if result and @is_unsent(job, :required) { @cost_of(job) <= @satellite_budget }

  if not @inspections[job.inspection].can_be_completed() { return false }
  if @is_alone(:satellite) { return @budget().can_afford(@load_through(job)) }
  @cost_of(job) + @kept_back(job) <= @satellite_budget
}

// Before it helps with the next claim, the satellite keeps back enough for a piece of another that
// the phone is carrying. If the phone then drops that piece, the allowance hasn't gone on two
// claims and completed neither.
fn Schedule.kept_back(self, job: Job) -> Int {
  claim result >= 0
  claim if every other in @in_flight {
    other.inspection == job.inspection or not @is_required(other)
  } {
    result == 0
  }

  @in_flight
    .filter(
      other => other.inspection != job.inspection
        and @inspections[other.inspection].roles[other.picture] is :required
    )
    .sum(other => @cost_of(other))
}

// What the satellite has to be able to afford, if it's alone, before it sends this piece: the rest
// of its claim, and of any nearer one that it may have to finish if the phone drops a piece.
fn Schedule.load_through(self, job: Job) -> Load {
  claim result.tries >= @inspections[job.inspection].load().tries
    and result.bytes >= @inspections[job.inspection].load().bytes
  claim if @in_flight.is_empty() { result == @inspections[job.inspection].load() }

  place = (@rank(:satellite, job.inspection), job.inspection)
  var total = @inspections[job.inspection].load()
  for other in @in_flight {
    is_nearer = (@rank(:satellite, other.inspection), other.inspection) < place
    if is_nearer and @may_take(:satellite, other.inspection, @reserved()) {
      total = total.plus(@inspections[other.inspection].load())
    }
  }

  total
}

// Alone, the satellite only buys whole claims. A run that proves cheaper than its plan may come to
// afford a claim that wasn't promised, which mustn't take what's reserved for those that were.
fn Schedule.may_take(self, link: Link, at: Size, reserved: Load) -> Bool {
  if not @is_alone(link) { return true }
  @budget().can_finish(@inspections[at])
    and (@promised.has(at) or @budget().can_afford(reserved.plus(@inspections[at].load())))
}

// What the promised claims still take, unless the budget can no longer keep the promise.
fn Schedule.reserved(self) -> Load {
  load = forecast.total_load(@inspections, @promised)
  if @budget().can_afford(load) { load } else { Load {} }
}

// Whether the plan's assumptions still hold after a try. A dead phone is as good as none.
fn Schedule.is_as_planned(
  self,
  link: Link,
  job: Job,
  outcome: Outcome,
  judgment: Judgment,
) -> Bool {
  match link {
    :satellite => outcome is :answered(:stored | :accepted) and @is_stored(job)
    :phone => outcome is :failed | :aborted or judgment is not :believed
  }
}

// An answered piece isn't stored if its picture has to start again, for want of a verdict.
fn Schedule.is_stored(self, job: Job) -> Bool {
  @inspections[job.inspection].pictures[job.picture].pieces[job.piece] is :stored
}

// Takes a try by satellite from its budget. A long reply may count for more than that had left.
fn Schedule.charge(edit self, job: Job, outcome: Outcome, bytes: Size) {
  @satellite_budget = max(@satellite_budget - bytes, 0)
  match outcome {
    :answered(_) => @debts.add_answer(job.spot())
    :refused(_) | :failed => @debts.add_failure(job.spot(), bytes)
    :aborted | :unreadable(_) => {}
  }

  // What's kept for a claim may only be enough for the rest of this picture, and not for the
  // failing one that it stands in for.
  if outcome is :answered(:stored) and not @is_required(job) and @debts.is_owed(job.inspection) {
    @inspections[job.inspection].reselect_unless_dearer()
  }
}

// Whether a piece is waiting that only the budget keeps from the satellite. What's kept back
// doesn't count, as that's free again when the phone's try ends.
pub fn Schedule.is_short_of_budget(self) -> Bool {
  if @is_alone(:satellite) { return @has_work_for_satellite() and not @can_finish_any() }
  job = @required_piece(:satellite) else return false
  @inspections[job.inspection].can_be_completed() and @cost_of(job) > @satellite_budget
}

// Whether a piece is waiting that the satellite would carry if its budget had no limit.
fn Schedule.has_work_for_satellite(self) -> Bool {
  any at, inspection in @inspections {
    @required_piece_of(at) is not none and inspection.can_be_completed()
  }
}

fn Schedule.can_finish_any(self) -> Bool {
  @inspections.any(each => not each.is_ready() and @budget().can_finish(each))
}

// Whether the budget is enough for every piece that this job's claim lacks.
spec fn Schedule.buys_whole(self, job: Job) -> Bool {
  chosen = @inspections.get(job.inspection) else return false
  chosen.is_completable() and @budget().can_afford(chosen.load())
}
