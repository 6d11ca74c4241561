import ../picture { piece_size }
import ../samples { claim_of, needs_of, sample }

test "the nearest claim goes first, then one that can't be completed, then optional pictures" {
  var schedule = Schedule([
    claim_of(5, views: "az"),
    Inspection("large", needs_of("ab"), [
      sample(0, "a", 2, 10),
      sample(1, "b", 2, 900),
      sample(2, "", 2, 2),
    ]),
    Inspection("small", needs_of("ab"), [
      sample(0, "a", 2, 300),
      sample(1, "b", 2, 300),
      sample(2, "", 2, 3),
    ]),
  ])
  expect schedule.drain(accepted)
    == [job(2, 0), job(2, 1), job(1, 0), job(1, 1), job(0, 0), job(1, 2), job(2, 2)]
}

test "urgent claims go first, but not before others if they can't be completed" {
  var schedule = Schedule([
    Inspection("A", needs_of("a"), [sample(0, "a", 2, 30), sample(1, "", 2, 1)], is_urgent: true),
    claim_of(2, views: "az"),
    claim_of(4, is_urgent: true, views: "az"),
    claim_of(3, is_urgent: true, views: "az"),
    claim_of(10),
    claim_of(10),
    claim_of(20, is_urgent: true),
    claim_of(5),
  ])
  expect schedule.drain(accepted) == [6, 0, 7, 4, 5, 3, 2, 1].map(at => job(at, 0)) + [job(0, 1)]
}

test "whenever the battery dies, no other order would have made more claims ready" (
  sizes: [[u8; 2]; 5],
) {
  totals = sizes.map(pair => Int(pair[0]) + pair[1] + 2)
  var schedule = Schedule(sizes.map(pair => Inspection("A", needs_of("ab"), [
    sample(0, "a", 2, Int(pair[0]) + 1),
    sample(1, "b", 2, Int(pair[1]) + 1),
  ])))
  var sent = 0
  while schedule.begin(:phone) is some(next) {
    sent += Int(sizes[next.inspection][next.picture]) + 1
    schedule.finish(:phone, next, accepted)
    ready = schedule.inspections.count(each => each.is_ready())
    for mask in 0..32 {
      set = [0, 1, 2, 3, 4].filter(at => ((mask >> at) & 1) == 1)
      if set.sum(at => totals[at]) <= sent { expect set.size <= ready }
    }
  }
}

test "both links work on the nearest claim, each on a piece of its own" {
  var schedule =
    Schedule([claim_of(3 * piece_size), claim_of(2 * piece_size)], satellite_budget: 1_000_000)
  expect schedule.begin(:phone) == job(1, 0, 0) and schedule.begin(:satellite) == job(1, 0, 1)
  schedule.finish(:phone, job(1, 0, 0), :aborted)
  schedule.finish(:satellite, job(1, 0, 1), stored)
  expect schedule.begin(:satellite) == job(1, 0, 0)
}

test "a rejection interrupts an optional picture at its next piece" {
  var schedule = Schedule([
    Inspection("A", needs_of("a"), [
      sample(0, "a", 2, 10),
      sample(0, "a", 3, 20),
      sample(1, "", 2, 2 * piece_size),
    ]),
  ])
  expect schedule.begin(:phone) == job(0, 0)
  expect schedule.begin(:phone) == job(0, 2)
  schedule.finish(:phone, job(0, 0), :answered(:rejected(:too_small)))
  schedule.finish(:phone, job(0, 2), stored)
  expect schedule.drain(accepted) == [job(0, 1), job(0, 2, 1)]
}

// Claims that are deferred.

// A claim with this many photographs of its one view, of which any will do.
fn claim_with_choices(count: Size, is_urgent: Bool = false) -> Inspection {
  Inspection("A", needs_of("a"), List.filled_by(count, n => sample(n, "a", 2, 10)), is_urgent)
}

fn claims_in(jobs: [Job]) -> List<Size> { jobs.map(each => each.inspection) }

// The office refuses all of a claim's tries, or it takes them, perhaps after the first three.
type Reception = refused | taken | briefly_refused | briefly_failing
type Choices = Int where 1 <= it <= 8

test "a refused claim gets six tries before the rest are ready, and one for each outage of theirs" (
  claims: [(Reception, Choices, Bool); 4],
  link: Link,
) {
  var schedule = Schedule(
    claims.map(((_, count, is_urgent)) => claim_with_choices(count, is_urgent)),
    has_phone: link is :phone,
    satellite_budget: if link is :phone { 0 } else { 1 << 30 },
  )
  outages = claims.count(each => each.0 is :briefly_failing)
  var tries = [0; 4], waiting = claims.count(each => each.0 is not :refused)
  while waiting > 0 {
    next = schedule.begin(link) else panic("a claim was left that the office would take")
    tries[next.inspection] += 1
    outcome: Outcome = match (claims[next.inspection].0, tries[next.inspection]) {
      (:refused, _) | (:briefly_refused, 1..=3) => :refused(404)
      (:briefly_failing, 1..=3) => :failed
      else => accepted
    }

    expect tries[next.inspection] <= 6 + outages
    schedule.finish(link, next, outcome)
    if outcome == accepted { waiting -= 1 }
  }
}

test "a deferred claim is still tried before a hopeless one, and an answer gives its place back" {
  var schedule = Schedule([
    claim_with_choices(8, is_urgent: true),
    claim_of(5),
    claim_of(2 * piece_size),
    claim_of(5, views: "az"),
  ])
  outcomes = refusals_of(6) + [accepted, stored, accepted] + refusals_of(1) + [stored]
  expect claims_in(schedule.run(:phone, outcomes)) == List.filled(6, Size(0)) + [1, 2, 2, 0, 0]
  expect schedule.refusal_count(:phone, 0) == 0
}

test "one link's refusals don't defer a claim on the other, whose answer ends them" {
  claims = [claim_of(3 * piece_size, is_urgent: true), claim_of(5)]
  var schedule = Schedule(claims, satellite_budget: 1 << 30)
  expect claims_in(schedule.run(:phone, refusals_of(7), :excused))[5..] == [0, 1]
  expect schedule.run(:satellite, [stored]) == [job(0, 0)]
  expect schedule.begin(:phone) == job(0, 0, 1)
}

test "claims that have all been deferred take turns" {
  var schedule = Schedule([claim_with_choices(8, is_urgent: true), claim_with_choices(8)])
  expect claims_in(schedule.run(:phone, refusals_of(16)))[11..] == [1, 0, 1, 0, 1]
}

test "a deferred claim goes on to its next size, and not back to those that were set aside" {
  var schedule = Schedule([claim_with_choices(3)])
  expect Set.of(schedule.run(:phone, refusals_of(7))).size == 3
}
