import random
import ../picture { piece_size }
import ../samples { claim_of, needs_of, sample }

test "a refusal is excused unless the other link's latest try failed, and is then doubted" {
  (link, other) = each((Link.phone, Link.satellite), (Link.satellite, Link.phone))
  var schedule = claims_of([3])
  expect schedule.judge(link, job(0, 0), :refused(404)) == :excused
  _ = schedule.run(other, [each(Outcome.aborted, Outcome.failed)])
  expect schedule.judge(link, job(0, 0), :refused(404)) == :doubted
  _ = schedule.run(other, refusals_of(1), :excused)
  expect schedule.judge(link, job(0, 0), :refused(404)) == :believed
  _ = schedule.run(other, [stored])
  expect schedule.judge(link, job(0, 0, 1), :refused(404)) == :excused
}

test "a refusal is doubted until its link has been answered, or the other has refused it too" {
  (link, other) = each((Link.phone, Link.satellite), (Link.satellite, Link.phone))
  var schedule = claims_of([2, 3])
  _ = schedule.run(other, [:failed, :aborted])
  expect schedule.doubts_refusal(link, job(0, 0))
  match each("answered", "refused", "closed") {
    "answered" => _ = schedule.run(link, [stored])
    "refused" => {
      _ = schedule.run(other, refusals_of(1), :doubted)
      expect schedule.doubts_refusal(link, job(1, 0))
    }
    else => schedule.close(other)
  }

  expect not schedule.doubts_refusal(link, job(0, 0))
}

test "a link whose refusals are doubted goes round all the sizes, and the other keeps the smallest" {
  var schedule = Schedule(
    [Inspection("A", needs_of("a"), List.filled_by(3, n => sample(0, "a", 2 + n, 10 + n)))],
    satellite_budget: 1 << 30,
  )
  tried = schedule.run(:phone, refusals_of(12), :doubted).map(each => each.picture)
  expect tried == [0, 0, 0, 1, 1, 1, 2, 2, 2, 0, 0, 0] and schedule.begin(:satellite) == job(0, 0)
}

test "a picture that's always refused holds up no other claim, and gets one more chance" {
  var schedule = Schedule([claim_of(10), claim_of(20)])
  for _ in 0..3 {
    expect schedule.begin(:phone) == job(0, 0)
    schedule.finish(:phone, job(0, 0), :refused(500))
  }

  expect schedule.begin(:phone) == job(1, 0)
  schedule.finish(:phone, job(1, 0), accepted)
  expect schedule.drain(:refused(500)) == [job(0, 0), job(0, 0), job(0, 0)]
}

// Failures, and the strikes that set a picture aside.

test "five strikes set a picture aside, and it has three more tries once the rest are done" {
  var schedule = claims_of([1, 9])
  strikes =
    failures(2) + List.filled(5, [Outcome.failed, stored]).flat_map(pair => pair.map(each => each))
  _ = schedule.run(:phone, strikes[..11])
  expect schedule.inspections[0].pictures[0].status == :open
  _ = schedule.run(:phone, [stored])
  expect schedule.inspections[0].pictures[0].status == :set_aside(:kept_failing)

  expect schedule.run(:phone, [accepted]) == [job(1, 0, 5)]
  expect schedule.drain(:failed) == List.filled(3, job(0, 0)) and schedule.is_over()
}

test "a picture that was set aside doesn't wait for one that never gets through" {
  var schedule = claims_of([1, 2])
  _ = schedule.run(:phone, List.filled(3, Outcome.refused(500)))
  expect schedule.run(:phone, failures(3) + [accepted]) == List.filled(3, job(1, 0)) + [job(0, 0)]
}

type Outage = Int where 0 <= it <= 40

// After each outage the links work until the nearest claim has had a piece stored.
test "outages set nothing aside, however many there are" (outages: [(Outage, Outage); 8]) {
  var schedule = claims_of([40, 80, 120, 160])
  for (by_phone, by_satellite) in outages {
    _ = schedule.run(:phone, failures(by_phone))
    _ = schedule.run(:satellite, failures(by_satellite))
    for link in Link.all {
      expect schedule.run(link, List.filled(2, stored))[1].inspection == 0
    }
  }
}

// Counts the runs of ten claims in which a picture is blamed, and in which a claim is given up.
fn harm_of_random_drops(percent: Int, runs: Int) -> (Int, Int) {
  var chance = random.new(1), blaming = 0, unfinished = 0
  for _ in 0..runs {
    var schedule = claims_of(List.filled(10, Size(3))), has_blamed = false
    while schedule.begin(:phone) is some(next) {
      is_last = schedule.inspections[next.inspection].bytes_left() == piece_size
      answer = if is_last { accepted } else { stored }
      schedule.finish(:phone, next, if chance.below(100) < percent { :failed } else { answer })
      if schedule.inspections.any(each => each.pictures[0].was_blamed()) { has_blamed = true }
    }

    if has_blamed { blaming += 1 }
    if not schedule.inspections.all(each => each.is_ready()) { unfinished += 1 }
  }

  (blaming, unfinished)
}

test "random drops seldom get a picture blamed" {
  (blaming, unfinished) = harm_of_random_drops(30, 500)
  expect blaming <= 10 and unfinished == 0
  expect harm_of_random_drops(50, 500).1 <= 5
}
