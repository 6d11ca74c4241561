// What's made of a try once it has ended.
part of schedule

// What's made of a try's outcome. A refusal may be the link's own, as when its URL is wrong, and
// then it isn't held against the picture.
type Judgment =
  | believed  // it's taken as it came
  | excused   // a refusal, but the other link works and could carry the piece
  | doubted   // a refusal, but from a link that has never been answered

fn Schedule.judge(self, link: Link, job: Job, outcome: Outcome) -> Judgment {
  if outcome is not :refused(_) { return :believed }
  if @excuses_refusal(link, job) { return :excused }
  if @doubts_refusal(link, job) { :doubted } else { :believed }
}

// Whether the other link could carry the piece, and its latest try didn't fail.
fn Schedule.excuses_refusal(self, link: Link, job: Job) -> Bool {
  other = link.other()
  @links[Int(other)].latest is not :unanswered and @could_carry(other, job)
}

// Whether nothing shows that this link reaches the office, and the other could carry the picture
// and hasn't refused it too. A size that's tried out of turn may come to be required.
fn Schedule.doubts_refusal(self, link: Link, job: Job) -> Bool {
  is_able = match link {
    :satellite => @is_phone_open
    :phone => not @is_optional(job) and @budget().can_finish(@inspections[job.inspection])
  }

  is_able
    and not @links[Int(link)].has_worked
    and not @links[Int(link.other())].refusals.has(job.spot())
}

// Whether this link could carry a piece that the other was refused. The satellite is then alone.
fn Schedule.could_carry(self, link: Link, job: Job) -> Bool {
  match link {
    :phone => @is_phone_open
    :satellite => not job.is_out_of_turn
      and @is_required(job)
      and @budget().can_finish(@inspections[job.inspection])
  }
}

// `bytes` is what the try counted for on its link.
pub fn Schedule.finish(edit self, link: Link, job: Job, outcome: Outcome, bytes: Size = 0) {
  // The outcome goes to the job's own picture.
  claim every at, inspection in @inspections {
    every picture, now in inspection.pictures {
      if now.status is :accepted
          and (old @inspections)[at].pictures[picture].status is not :accepted {
        at == job.inspection and picture == job.picture and outcome is :answered(:accepted)
      }
    }
  }

  claim if outcome is :answered(:rejected(_)) {
    not @inspections[job.inspection].pictures[job.picture].is_in_play()
  }

  // The satellite can only count on a phone whose latest try was answered.
  claim @is_alone(:satellite)
    == if link is :phone and outcome is not :unreadable(_) {
      outcome is not :answered(_)
    } else {
      (old self).is_alone(:satellite)
    }

  // The promise stands while the satellite's pieces are stored or accepted.
  claim if link is :satellite and outcome is :answered(:stored | :accepted) and @is_stored(job) {
    @promised == old @promised
  }

  // So a link has at most one piece stored out of turn before it tries the nearest claim again.
  claim if outcome is :answered(_) { @passed_over(link).is_empty() }

  // An answer gives a claim its place back on both links.
  claim if outcome is :answered(_) {
    every each: Link { @refusal_count(each, job.inspection) == 0 }
  }

  // An outage sets nothing aside: until an answer has given a strike, no failure blames a picture
  // for the first time, or gives a strike itself.
  claim if outcome is :failed and (old self).has_no_evidence(link, job.spot()) {
    @links[Int(link)].suspects.has_no_strikes() and keeps_open(old @inspections, @inspections)
  }

  // A refusal that may be the link's own sets no picture aside.
  claim if (old self).judge(link, job, outcome) is not :believed {
    keeps_open(old @inspections, @inspections)
  }

  @settle(link, job, outcome, @judge(link, job, outcome), bytes)
}

fn Schedule.settle(
  edit self,
  link: Link,
  job: Job,
  outcome: Outcome,
  judgment: Judgment,
  bytes: Size = 0,
) {
  was_optional = @is_optional(job)
  @links[Int(link)].note_try(outcome)
  @in_flight.retain(other => other != job)
  if judgment is :believed {
    @inspections[job.inspection].finish(job.picture, job.piece, outcome)
  } else {
    @inspections[job.inspection].put_back(job.picture, job.piece)
  }

  if not @is_as_planned(link, job, outcome, judgment) { @promised = [] }
  if link is :satellite { @charge(job, outcome, bytes) }
  match outcome {
    :answered(answer) => @heed_answer(link, job.spot(), answer)
    :refused(_) => {
      if judgment is :doubted { @heed_doubt(link, job.spot()) }
      if not was_optional { @heed_refusal(link, job.spot()) }
    }
    :failed => @heed_failure(link, job.spot())
    :aborted | :unreadable(_) => {}
  }

  @reopen_if_stuck(link)
}

fn Schedule.heed_answer(edit self, link: Link, spot: Spot, answer: Answer) {
  if answer is not :stored { @chances.renew() }
  for edit each in @links {
    each.suspects.clear(spot)
    each.refusals.clear(spot.inspection)
  }

  @strike(link)
}

fn Schedule.heed_refusal(edit self, link: Link, spot: Spot) {
  @links[Int(link)].refusals.add(spot)

  // Only an answer would end a detour, so one to a deferred claim could keep the others waiting.
  if @passed_over(link).is_empty() { return }
  if @detour(link, @avoided(link)) is some(next) and @is_deferred(link, next.inspection) {
    for other in @passed_over(link).filter(each => not @is_deferred(link, each.inspection)) {
      @links[Int(link)].suspects.recall(other)
    }
  }
}

fn Schedule.heed_failure(edit self, link: Link, spot: Spot) {
  claim if (old self).has_no_evidence(link, spot) {
    @links[Int(link)].suspects.has_no_strikes() and keeps_open(old @inspections, @inspections)
  }

  @links[Int(link)].suspects.add_failure(spot)
  if not @links[Int(link)].suspects.has(spot) { return }
  if @inspections[spot.inspection].pictures[spot.picture].was_blamed() { return @blame(spot) }
  if @has_detour(link) { return }

  // With nothing else to try, the answers that the link has already had are all there is to go by.
  if @links[Int(link)].suspects.have_all_been_struck() { return @strike(link) }
  @heed_outage(link)
}

// The picture stays open for the other link. This one passes it over as if it were failing, since
// an answer for another would show that its refusals can be believed.
fn Schedule.heed_doubt(edit self, link: Link, spot: Spot) {
  claim keeps_open(old @inspections, @inspections)

  @links[Int(link)].suspects.add_failure(spot)
  if @links[Int(link)].suspects.has(spot) and not @has_detour(link) { @heed_outage(link) }
}

// All that the link could try has failed, so it starts again from the nearest claim. But what's
// left may never get through, so the pictures that were set aside don't wait for it.
fn Schedule.heed_outage(edit self, link: Link) {
  @links[Int(link)].suspects = Suspects()
  @chances.give(edit @inspections, positions(@inspections.size))
}

fn Schedule.strike(edit self, link: Link) {
  claim @passed_over(link).is_empty()

  for spot in @links[Int(link)].suspects.strike() { @blame(spot) }
}

fn Schedule.blame(edit self, spot: Spot) {
  @inspections[spot.inspection].blame(spot.picture)
  for edit each in @links { each.suspects.forget(spot) }
}

// Pictures that were set aside get another chance once no other claim can be made ready. They don't
// wait for one that this link has deferred.
fn Schedule.reopen_if_stuck(edit self, link: Link) {
  if not @inspections.any(each => each.can_reopen()) { return }
  alone: Budget? = if @is_alone(:satellite) { @budget() } else { none }
  all = positions(@inspections.size)
  ahead = all.filter(at => not @is_deferred(link, at))
  if are_stuck(@inspections, all, alone) {
    @chances.give(edit @inspections, all)
  } else if are_stuck(@inspections, ahead, alone) {
    @chances.give(edit @inspections, ahead)
  }
}

spec fn Schedule.has_no_evidence(self, link: Link, spot: Spot) -> Bool {
  picture = @inspections.get(spot.inspection)?.pictures.get(spot.picture) else return false
  @links[Int(link)].suspects.has_no_strikes() and not picture.was_blamed()
}
