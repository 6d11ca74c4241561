import random
import ./picture { Reason, piece_size }
import ./report
import ./samples { claim_of, needs_of, sample }

const accepted = Outcome.answered(:accepted)

fn job(inspection: Size, picture: Size, piece: Size = 0) -> Job {
  Job { inspection, picture, piece }
}

// Gives every piece the same outcome, and returns the order in which they were sent.
fn Schedule.drain(edit self, outcome: Outcome) -> List<Job> {
  var order = List<Job>()
  while @begin(:phone) is some(next) {
    order.push(next)
    @finish(:phone, next, outcome)
  }

  order
}

test "the nearest claim goes first, then one that can't be completed, then optional pictures" {
  var schedule = Schedule([
    claim_of(5, views: "az"),
    Inspection("large", needs_of("ab"), [
      sample(0, "a", 2, 10),
      sample(1, "b", 2, 900),
      sample(2, "", 2, 2),
    ]),
    Inspection("small", needs_of("ab"), [
      sample(0, "a", 2, 300),
      sample(1, "b", 2, 300),
      sample(2, "", 2, 3),
    ]),
  ])
  expect schedule.drain(accepted)
    == [job(2, 0), job(2, 1), job(1, 0), job(1, 1), job(0, 0), job(1, 2), job(2, 2)]
}

test "a rejection interrupts an optional picture at its next piece" {
  var schedule = Schedule([
    Inspection("A", needs_of("a"), [
      sample(0, "a", 2, 10),
      sample(0, "a", 3, 20),
      sample(1, "", 2, 2 * piece_size),
    ]),
  ])
  expect schedule.begin(:phone) == job(0, 0)
  expect schedule.begin(:phone) == job(0, 2)
  schedule.finish(:phone, job(0, 0), :answered(:rejected(:too_small)))
  schedule.finish(:phone, job(0, 2), stored)
  expect schedule.drain(accepted) == [job(0, 1), job(0, 2, 1)]
}

test "a picture that's always refused holds up no other claim, and gets one more chance" {
  var schedule = Schedule([claim_of(10), claim_of(20)])
  for _ in 0..3 {
    expect schedule.begin(:phone) == job(0, 0)
    schedule.finish(:phone, job(0, 0), :refused(500))
  }

  expect schedule.begin(:phone) == job(1, 0)
  schedule.finish(:phone, job(1, 0), accepted)
  expect schedule.drain(:refused(500)) == [job(0, 0), job(0, 0), job(0, 0)]
}

test "both links work on the nearest claim, each on a piece of its own" {
  var schedule =
    Schedule([claim_of(3 * piece_size), claim_of(2 * piece_size)], satellite_budget: 1_000_000)
  expect schedule.begin(:phone) == job(1, 0, 0) and schedule.begin(:satellite) == job(1, 0, 1)
  schedule.finish(:phone, job(1, 0, 0), :aborted)
  schedule.finish(:satellite, job(1, 0, 1), stored)
  expect schedule.begin(:satellite) == job(1, 0, 0)
}

test "the satellite carries neither an optional picture nor a claim that can't be completed" {
  var schedule = Schedule(
    [Inspection("hopeless", needs_of("az"), [sample(0, "a", 2, 5), sample(1, "", 2, 5)])],
    satellite_budget: 1_000_000,
  )
  expect schedule.begin(:satellite) is none and schedule.begin(:phone) == job(0, 0)
  schedule.finish(:phone, job(0, 0), accepted)
  expect schedule.begin(:satellite) is none and not schedule.is_over()
  schedule.close(:phone)
  expect schedule.is_over()
}

test "the satellite's last bytes are kept for a claim whose last piece the phone may drop" {
  var schedule =
    Schedule([claim_of(piece_size), claim_of(3 * piece_size)], satellite_budget: 2 * piece_size)
  expect schedule.begin(:phone) == job(0, 0) and schedule.begin(:satellite) is none
  schedule.finish(:phone, job(0, 0), :aborted)
  expect schedule.begin(:satellite) == job(0, 0)
}

type Small = Int where 1 <= it <= 3
type Views = a | b | c | ab | bc | abc

// A photograph in two sizes, and what the office will say of each.
data Shot { views: Views, quality: Small, pieces: Small, verdicts: [Reason?; 2] }

fn inspection_of(shots: [Shot]) -> Inspection {
  var pictures = List<Picture>()
  for photo, shot in shots {
    for larger in 0..2 {
      pictures.push(
        sample(photo, shot.views.name, shot.quality + larger, shot.pieces * piece_size + larger)
      )
    }
  }

  Inspection("A", needs_of("abc"), pictures)
}

// Each step starts a piece on a link, or ends the one that it has, which may be lost.
test "in any order and with any losses, a claim ends ready if the office would take enough" (
  claims: [[Shot; 3]; 2],
  steps: List<(Link, Bool)>,
) {
  var schedule =
    Schedule([inspection_of(claims[0]), inspection_of(claims[1])], satellite_budget: 1 << 30)
  var carried: [Job?; 2] = [none, none], arrived = Set<Job>(), judged = Set<(Size, Size)>()
  for (link, is_lost) in steps + List.filled(200, (Link.phone, false))
      .flat_map(step => [step, (Link.satellite, false)].map(each => each)) {
    done = carried[Int(link)].take() else {
      carried[Int(link)] = schedule.begin(link)
      if carried[Int(link)] is some(begun) {
        expect not arrived.has(begun) and not judged.has((begun.inspection, begun.picture))
        expect carried[0] != carried[1]
      }

      continue
    }

    if is_lost {
      schedule.finish(link, done, :aborted)
      continue
    }

    arrived.add(done)
    shot = claims[done.inspection][done.picture / 2]
    count =
      arrived.count(other => other.inspection == done.inspection and other.picture == done.picture)
    if count < shot.pieces + done.picture % 2 {
      schedule.finish(link, done, stored)
    } else {
      judged.add((done.inspection, done.picture))
      schedule.finish(
        link,
        done,
        if shot.verdicts[done.picture % 2] is some(reason) {
          :answered(:rejected(reason))
        } else {
          accepted
        },
      )
    }

    expect report.describe(schedule.inspections).starts_with("Ready for review")
  }

  expect schedule.is_over()
  for at, shots in claims {
    lacking = schedule.inspections[at].lacking().map(need => need.view)
    for view in ["a", "b", "c"] {
      showing = shots.filter(shot => shot.views.name.contains(view))
      if showing.any(shot => is_sure_to_pass(shot)) { expect not lacking.has(view) }
      if not showing.any(shot => could_pass(shot)) { expect lacking.has(view) }
    }
  }
}

fn could_pass(shot: Shot) -> Bool {
  (shot.quality >= 2 and shot.verdicts[0] is none) or shot.verdicts[1] is none
}

// The smaller size is tried first, and the larger isn't if that one shows it to be unusable.
fn is_sure_to_pass(shot: Shot) -> Bool {
  (shot.quality >= 2 and shot.verdicts[0] is none)
    or (shot.verdicts[1] is none and shot.verdicts[0] != Reason.unusable)
}

test "whenever the battery dies, no other order would have made more claims ready" (
  sizes: [[u8; 2]; 5],
) {
  totals = sizes.map(pair => Int(pair[0]) + pair[1] + 2)
  var schedule = Schedule(sizes.map(pair => Inspection("A", needs_of("ab"), [
    sample(0, "a", 2, Int(pair[0]) + 1),
    sample(1, "b", 2, Int(pair[1]) + 1),
  ])))
  var sent = 0
  while schedule.begin(:phone) is some(next) {
    sent += Int(sizes[next.inspection][next.picture]) + 1
    schedule.finish(:phone, next, accepted)
    ready = schedule.inspections.count(each => each.is_ready())
    for mask in 0..32 {
      set = [0, 1, 2, 3, 4].filter(at => ((mask >> at) & 1) == 1)
      if set.sum(at => totals[at]) <= sent { expect set.size <= ready }
    }
  }
}

type Crowd = Int where 0 <= it <= 12

// Each step starts a piece on a link, or ends the one that it has. The office takes all the other
// pictures, which are optional, or a claim's own, or required for a claim that can't be completed.
test "a picture that the office never takes gets few tries, however much else there is to send" (
  is_refused: Bool,
  is_needed: Bool,
  pieces: Small,
  crowds: [Crowd; 3],
  steps: List<Link>,
) {
  troubled = sample(0, if is_needed { "a" } else { "" }, 2, pieces * piece_size)
  optional = List.filled_by(crowds[0], n => sample(n + 1, "", 2, 10))
  others = List.filled(crowds[1], claim_of(10)) + List.filled(crowds[2], claim_of(10, views: "az"))
  var schedule = Schedule(
    [Inspection("troubled", needs_of("a"), [troubled] + optional)] + others,
    satellite_budget: 1 << 30,
  )
  var carried: [Job?; 2] = [none, none], tries = 0, taken = 0
  for link in steps + List.filled_by(600, turn => Link.all[turn % 2]) {
    done = carried[Int(link)].take() else {
      carried[Int(link)] = schedule.begin(link)
      continue
    }

    if done.inspection == 0 and done.picture == 0 {
      tries += 1
      schedule.settle(link, done, if is_refused { :refused(413) } else { stored }, :believed)
    } else {
      taken += 1
      schedule.finish(link, done, accepted)
    }
  }

  // The other link may have a piece on its way when the ninth is refused.
  expect tries <= if is_refused { 9 + 1 } else { 3 * pieces }
  expect schedule.is_over() and taken == crowds.sum()
}

fn out_of_turn(inspection: Size, picture: Size, piece: Size = 0) -> Job {
  Job { inspection, picture, piece, is_out_of_turn: true }
}

// Ends the link's next tries in these ways, and returns what they were at. The test says what's
// made of a refusal, so that it needn't set up the other link.
fn Schedule.run(
  edit self,
  link: Link,
  outcomes: [Outcome],
  judgment: Judgment = :believed,
) -> List<Job> {
  outcomes.map(outcome => {
    next = @begin(link) else panic("there's nothing to send")
    @settle(link, next, outcome, judgment)
    next
  })
}

fn failures(count: Size) -> List<Outcome> { List.filled(count, Outcome.failed) }

// Each claim has one picture, with this many pieces.
fn claims_of(pieces: [Size]) -> Schedule {
  Schedule(pieces.map(count => claim_of(count * piece_size)), satellite_budget: 1 << 30)
}

test "each picture has three tries before a link goes out of turn, and then it starts again" {
  var schedule = claims_of([1, 3])
  link = each(Link.all)
  expect schedule.run(link, List.filled(5, Outcome.aborted) + failures(7))
    == List.filled(8, job(0, 0)) + List.filled(3, out_of_turn(1, 0)) + [job(0, 0)]
}

test "only one piece is stored out of turn, and the other link keeps to the nearest claim" {
  var schedule = claims_of([1, 3])
  _ = schedule.run(:phone, failures(3))
  expect schedule.run(:satellite, [:aborted]) == [job(0, 0)]
  expect not schedule.could_carry(:satellite, out_of_turn(1, 0))
  expect schedule.run(:phone, [stored, accepted]) == [out_of_turn(1, 0), job(0, 0)]
}

test "out of turn, a link sends only what a claim would need, and the satellite could complete" {
  var schedule = Schedule(
    [
      Inspection("A", needs_of("ab"), [
        sample(0, "a", 2, 10),
        sample(1, "b", 2, 20),
        sample(2, "", 2, 5),
      ]),
    ],
    satellite_budget: 1 << 30,
  )
  expect schedule.run(:satellite, failures(9)) == List.filled(9, job(0, 0))
  expect schedule.run(:phone, failures(3) + [accepted])[3] == out_of_turn(0, 1)
  expect schedule.run(:phone, failures(3)) == List.filled(3, job(0, 0))
}

test "five strikes set a picture aside, and it has three more tries once the rest are done" {
  var schedule = claims_of([1, 9])
  strikes =
    failures(2) + List.filled(5, [Outcome.failed, stored]).flat_map(pair => pair.map(each => each))
  _ = schedule.run(:phone, strikes[..11])
  expect schedule.inspections[0].pictures[0].status == :open
  _ = schedule.run(:phone, [stored])
  expect schedule.inspections[0].pictures[0].status == :set_aside(:kept_failing)

  expect schedule.run(:phone, [accepted]) == [job(1, 0, 5)]
  expect schedule.drain(:failed) == List.filled(3, job(0, 0)) and schedule.is_over()
}

test "a picture that was set aside doesn't wait for one that never gets through" {
  var schedule = claims_of([1, 2])
  _ = schedule.run(:phone, List.filled(3, Outcome.refused(500)))
  expect schedule.run(:phone, failures(3) + [accepted]) == List.filled(3, job(1, 0)) + [job(0, 0)]
}

type Outage = Int where 0 <= it <= 40

// After each outage the links work until the nearest claim has had a piece stored.
test "outages set nothing aside, however many there are" (outages: [(Outage, Outage); 8]) {
  var schedule = claims_of([40, 80, 120, 160])
  for (by_phone, by_satellite) in outages {
    _ = schedule.run(:phone, failures(by_phone))
    _ = schedule.run(:satellite, failures(by_satellite))
    for link in Link.all {
      expect schedule.run(link, List.filled(2, stored))[1].inspection == 0
    }
  }
}

// Counts the runs of ten claims in which a picture is blamed, and in which a claim is given up.
fn harm_of_random_drops(percent: Int, runs: Int) -> (Int, Int) {
  var chance = random.new(1), blaming = 0, unfinished = 0
  for _ in 0..runs {
    var schedule = claims_of(List.filled(10, Size(3))), has_blamed = false
    while schedule.begin(:phone) is some(next) {
      is_last = schedule.inspections[next.inspection].bytes_left() == piece_size
      answer = if is_last { accepted } else { stored }
      schedule.finish(:phone, next, if chance.below(100) < percent { :failed } else { answer })
      if schedule.inspections.any(each => each.pictures[0].was_blamed()) { has_blamed = true }
    }

    if has_blamed { blaming += 1 }
    if not schedule.inspections.all(each => each.is_ready()) { unfinished += 1 }
  }

  (blaming, unfinished)
}

test "random drops seldom get a picture blamed" {
  (blaming, unfinished) = harm_of_random_drops(30, 500)
  expect blaming <= 10 and unfinished == 0
  expect harm_of_random_drops(50, 500).1 <= 5
}

test "urgent claims go first, but not before others if they can't be completed" {
  var schedule = Schedule([
    Inspection("A", needs_of("a"), [sample(0, "a", 2, 30), sample(1, "", 2, 1)], is_urgent: true),
    claim_of(2, views: "az"),
    claim_of(4, is_urgent: true, views: "az"),
    claim_of(3, is_urgent: true, views: "az"),
    claim_of(10),
    claim_of(10),
    claim_of(20, is_urgent: true),
    claim_of(5),
  ])
  expect schedule.drain(accepted) == [6, 0, 7, 4, 5, 3, 2, 1].map(at => job(at, 0)) + [job(0, 1)]
}

test "the phone only leaves an urgent claim to get past a failing picture" {
  var schedule = Schedule([claim_of(10), claim_of(20, is_urgent: true)])
  expect schedule.run(:phone, failures(3) + [accepted, accepted])
    == List.filled(3, job(1, 0)) + [out_of_turn(0, 0), job(1, 0)]
}

const stored = Outcome.answered(:stored)

// The budget has enough for the small claim, and for a piece of the urgent one.
fn short_of_the_urgent_claim() -> Schedule {
  claims = [claim_of(9 * piece_size, is_urgent: true), claim_of(2 * piece_size)]
  Schedule(claims, satellite_budget: 200_000)
}

test "the satellite only helps with a claim that it can't finish while the phone is answered" {
  var schedule = short_of_the_urgent_claim()
  expect schedule.run(:satellite, [:aborted]) == [job(1, 0)]
  _ = schedule.run(:phone, [stored])
  expect schedule.run(:satellite, [:aborted]) == [job(0, 0, 1)]

  // The phone's next try doesn't count until it ends.
  expect schedule.begin(:phone) == job(0, 0, 1)
  expect schedule.run(:satellite, [:aborted]) == [job(0, 0, 2)]
  schedule.finish(:phone, job(0, 0, 1), each(Outcome.aborted, Outcome.failed, Outcome.refused(500)))
  expect schedule.run(:satellite, [:aborted]) == [job(1, 0)]
}

test "a file that can't be read says nothing about the phone" {
  var schedule =
    Schedule([claim_of(5), claim_of(6), claim_of(9 * piece_size)], satellite_budget: 200_000)
  _ = schedule.run(:phone, [accepted, :unreadable("it changed")])
  expect schedule.begin(:satellite) == job(2, 0)
}

test "nothing is kept back for a claim that the satellite can't finish, and it can't carry one" {
  var schedule = short_of_the_urgent_claim()
  expect schedule.begin(:phone) == job(0, 0) and schedule.begin(:satellite) == job(1, 0)
  expect not schedule.could_carry(:satellite, job(0, 0))
}

test "nothing is kept back for a later claim that the phone has gone on to" {
  var schedule =
    Schedule([claim_of(piece_size - 1), claim_of(piece_size)], satellite_budget: 120_000)
  _ = schedule.run(:phone, failures(3))
  expect schedule.begin(:phone) == out_of_turn(1, 0) and schedule.begin(:satellite) == job(0, 0)
}

test "alone, the satellite is only short of budget once it can finish no claim" {
  var schedule = short_of_the_urgent_claim()
  expect not schedule.is_short_of_budget()
  _ = schedule.run(:satellite, [stored, accepted])
  expect schedule.is_short_of_budget() and schedule.begin(:satellite) is none
}

test "alone, it isn't short of budget for a claim that can't be completed, or is on its way" {
  var schedule = Schedule([claim_of(5, views: "az"), claim_of(5)])
  expect schedule.is_short_of_budget()
  expect schedule.begin(:phone) == job(1, 0) and not schedule.is_short_of_budget()
}

test "out of turn, the satellite still only takes a claim that it can finish" {
  claims = [claim_of(5, is_urgent: true), claim_of(9 * piece_size, is_urgent: true), claim_of(7)]
  var schedule = Schedule(claims, satellite_budget: 200_000)
  expect schedule.run(:satellite, failures(4))[3] == out_of_turn(2, 0)
}

// Sends by satellite alone, on one connection, to an office that takes everything and whose replies
// have this many bytes. Returns the claims in the order in which they became ready.
fn Schedule.send_alone(edit self, reply: Size) -> List<Size> {
  var ready = List<Size>(), is_first = true
  while @begin(:satellite) is some(next) {
    inspection = copy @inspections[next.inspection]
    picture = inspection.pictures[next.picture]
    size = picture.size_of_piece(next.piece)
    expect cost.at_most(inspection.id, picture.label, size) <= @satellite_budget

    request = cost.request_head(inspection.id, picture.label) + size
    answer = if picture.bytes_left() == size { accepted } else { stored }
    @finish(:satellite, next, answer, cost.exchange(request, reply, is_first))
    is_first = false
    if @inspections[next.inspection].is_ready() { ready.push(next.inspection) }
  }

  ready
}

type Bulk = Int where 1 <= it <= 300_000
type Reply = Int where 0 <= it <= 1024
type Shortfall = Int where 0 <= it <= 3000

test "alone, the satellite makes the planned claims ready in order, and leaves none half sent" (
  drawn: [(Bool, Bulk); 5],
  reply: Reply,
  shortfall: Shortfall,
) {
  claims = drawn.map(((is_urgent, size)) => claim_of(size, is_urgent))
  var load = Load {}

  // The budget ends just where each claim does, or a little before.
  for last in Forecast(claims, none).to_send {
    load = load.plus(claims[last].load())
    for budget in [0, 1, shortfall].map(less => load.budget_needed(false) - less) {
      planned = Forecast(claims, budget).to_send
      var schedule = Schedule(claims, has_phone: false, satellite_budget: budget)
      ready = schedule.send_alone(reply)
      expect ready.filter(at => planned.has(at)) == planned
      for at, inspection in schedule.inspections {
        if not ready.has(at) {
          expect inspection.bytes_left() == drawn[at].1
            and not schedule.budget().can_finish(inspection)
        }
      }
    }
  }
}

test "the plan outlasts a dead phone, but not a loss by satellite or an answer by phone" {
  claims = [claim_of(5, is_urgent: true), claim_of(60_000, is_urgent: true), claim_of(50_000)]
  var schedule = Schedule(claims, satellite_budget: 115_000)
  (link, outcome, next) = each(
    (Link.phone, Outcome.failed, 2),
    (Link.phone, stored, 1),
    (Link.satellite, Outcome.aborted, 1),
  )

  // The first claim proves so cheap that either of the others fits, but not both.
  _ = schedule.run(:satellite, [accepted])
  _ = schedule.run(link, [outcome, :aborted])
  expect schedule.begin(:satellite) == job(next, 0)
}

test "nothing stays reserved for a planned claim whose picture the office keeps losing" {
  pictures = [sample(0, "a", 2, 5), sample(1, "b", 2, 50_000)]
  var schedule = Schedule(
    [Inspection("A", needs_of("ab"), pictures), claim_of(60_000)],
    has_phone: false,
    satellite_budget: 120_000,
  )
  expect schedule.run(:satellite, [stored, stored]) == [job(0, 0), job(0, 0)]
  expect schedule.begin(:satellite) == job(1, 0)
}

// A claim with this many photographs of its one view, of which any will do.
fn claim_with_choices(count: Size, is_urgent: Bool = false) -> Inspection {
  Inspection("A", needs_of("a"), List.filled_by(count, n => sample(n, "a", 2, 10)), is_urgent)
}

// The office refuses all of a claim's tries, or it takes them, perhaps after the first three.
type Reception = refused | taken | briefly_refused | briefly_failing
type Choices = Int where 1 <= it <= 8

test "a refused claim gets six tries before the rest are ready, and one for each outage of theirs" (
  claims: [(Reception, Choices, Bool); 4],
  link: Link,
) {
  var schedule = Schedule(
    claims.map(((_, count, is_urgent)) => claim_with_choices(count, is_urgent)),
    has_phone: link is :phone,
    satellite_budget: if link is :phone { 0 } else { 1 << 30 },
  )
  outages = claims.count(each => each.0 is :briefly_failing)
  var tries = [0; 4], waiting = claims.count(each => each.0 is not :refused)
  while waiting > 0 {
    next = schedule.begin(link) else panic("a claim was left that the office would take")
    tries[next.inspection] += 1
    outcome: Outcome = match (claims[next.inspection].0, tries[next.inspection]) {
      (:refused, _) | (:briefly_refused, 1..=3) => :refused(404)
      (:briefly_failing, 1..=3) => :failed
      else => accepted
    }

    expect tries[next.inspection] <= 6 + outages
    schedule.finish(link, next, outcome)
    if outcome == accepted { waiting -= 1 }
  }
}

fn refusals_of(count: Size) -> List<Outcome> { List.filled(count, Outcome.refused(404)) }

fn claims_in(jobs: [Job]) -> List<Size> { jobs.map(each => each.inspection) }

test "a deferred claim is still tried before a hopeless one, and an answer gives its place back" {
  var schedule = Schedule([
    claim_with_choices(8, is_urgent: true),
    claim_of(5),
    claim_of(2 * piece_size),
    claim_of(5, views: "az"),
  ])
  outcomes = refusals_of(6) + [accepted, stored, accepted] + refusals_of(1) + [stored]
  expect claims_in(schedule.run(:phone, outcomes)) == List.filled(6, Size(0)) + [1, 2, 2, 0, 0]
  expect schedule.refusal_count(:phone, 0) == 0
}

test "one link's refusals don't defer a claim on the other, whose answer ends them" {
  claims = [claim_of(3 * piece_size, is_urgent: true), claim_of(5)]
  var schedule = Schedule(claims, satellite_budget: 1 << 30)
  expect claims_in(schedule.run(:phone, refusals_of(7), :excused))[5..] == [0, 1]
  expect schedule.run(:satellite, [stored]) == [job(0, 0)]
  expect schedule.begin(:phone) == job(0, 0, 1)
}

test "claims that have all been deferred take turns" {
  var schedule = Schedule([claim_with_choices(8, is_urgent: true), claim_with_choices(8)])
  expect claims_in(schedule.run(:phone, refusals_of(16)))[11..] == [1, 0, 1, 0, 1]
}

test "a deferred claim goes on to its next size, and not back to those that were set aside" {
  var schedule = Schedule([claim_with_choices(3)])
  expect Set.of(schedule.run(:phone, refusals_of(7))).size == 3
}

// What a failed try counts for: a short page, all that it could take, or the room for a reply too.
type Damage = page | drop | garbled

// A claim's picture gets through, or fails, or fails in its small size alone.
type Luck = good | bad | good_if_large
type Spare = Int where 0 <= it <= 1_500_000

test "alone, once the satellite has got past a failing picture to a claim, it finishes that claim" (
  drawn: [(Luck, Bulk, Bool); 3],
  damage: Damage,
  spare: Spare,
) {
  claims = [claim_of(60_000, is_urgent: true)] + drawn.map(((luck, size, is_urgent)) => {
    sizes: List<Picture> = if luck is :good_if_large {
      [sample(0, "a", 2, size / 4 + 1)]
    } else {
      []
    }

    Inspection("A", needs_of("a"), sizes + [sample(0, "a", 3, 3 * size)], is_urgent)
  })

  var budget = spare + if damage is :garbled { 3 * cost.overrun_room } else { 0 }
  var schedule = Schedule(claims, has_phone: false, satellite_budget: budget)
  var begun = Set<Size>(), is_connected = false
  while schedule.begin(:satellite) is some(next) {
    picture = copy schedule.inspections[next.inspection].pictures[next.picture]
    size = picture.size_of_piece(next.piece)
    is_answered = next.inspection > 0
      and drawn[next.inspection - 1].0 is not :bad
      and picture.label.quality == 3
    most = cost.at_most("A", picture.label, size)
    plain = cost.exchange(cost.request_head("A", picture.label) + size, 1024, not is_connected)
    expect most <= budget

    taken = match if is_answered { Damage.page } else { damage } {
      :page => plain
      :drop => most
      :garbled => most + cost.overrun_room
    }

    (budget, is_connected) = (max(budget - taken, 0), is_answered)
    answer = if picture.bytes_left() == size { accepted } else { stored }
    schedule.finish(:satellite, next, if is_answered { answer } else { :failed }, taken)
    if is_answered { begun.add(next.inspection) }
  }

  for at in begun { expect schedule.inspections[at].is_ready() }
}

// The urgent claim's picture has failed three times, and the first of the other's two pieces has
// been stored. The budget has room for a drop at the one and then the rest of the other, plus
// `spare`.
fn after_a_detour(spare: Int) -> Schedule {
  claims = [claim_of(1000, is_urgent: true), claim_of(2 * piece_size)]
  var schedule = Schedule(claims, satellite_budget: 1 << 20)
  expect schedule.run(:satellite, failures(3) + [stored])[3] == out_of_turn(1, 0)
  schedule.satellite_budget =
    schedule.cost_of(job(0, 0)) + schedule.inspections[1].load().budget_needed(false) + spare
  schedule
}

test "a failing picture is retried if that leaves just enough, and otherwise after the other claim" {
  expect after_a_detour(0).run(:satellite, [accepted]) == [job(0, 0)]
  expect after_a_detour(-1).run(:satellite, [accepted, accepted])
    == [out_of_turn(1, 0, 1), job(0, 0)]
}

test "a retry stays withheld while the other claim has an outage, or its last piece is on its way" {
  var schedule = after_a_detour(-1)
  expect schedule.run(:satellite, failures(7)) == List.filled(7, out_of_turn(1, 0, 1))

  expect schedule.run(:phone, failures(3)) == List.filled(3, job(0, 0))
  expect schedule.begin(:phone) == out_of_turn(1, 0, 1) and schedule.begin(:satellite) is none
}

test "no retry is withheld while the satellite helps the phone" {
  var schedule = after_a_detour(-1)
  _ = schedule.run(:phone, [stored])
  expect schedule.begin(:satellite) == job(0, 0)
}

test "a claim that's owed goes on with its larger size once the failing one is beyond the budget" {
  sizes = [sample(0, "a", 2, 5000), sample(0, "a", 3, piece_size + 2)]
  claims = [claim_of(1000, is_urgent: true), Inspection("B", needs_of("a"), sizes)]
  var schedule = Schedule(claims, satellite_budget: 1 << 20)
  expect schedule.run(:satellite, failures(6) + [stored])[6] == out_of_turn(1, 1)
  schedule.satellite_budget = schedule.cost_of(job(1, 1, 1))
  expect schedule.begin(:satellite) == job(1, 1, 1)
}

test "a refusal is doubted until its link has been answered, or the other has refused it too" {
  (link, other) = each((Link.phone, Link.satellite), (Link.satellite, Link.phone))
  var schedule = claims_of([2, 3])
  _ = schedule.run(other, [:failed, :aborted])
  expect schedule.doubts_refusal(link, job(0, 0))
  match each("answered", "refused", "closed") {
    "answered" => _ = schedule.run(link, [stored])
    "refused" => {
      _ = schedule.run(other, refusals_of(1), :doubted)
      expect schedule.doubts_refusal(link, job(1, 0))
    }
    else => schedule.close(other)
  }

  expect not schedule.doubts_refusal(link, job(0, 0))
}

test "a link whose refusals are doubted goes round all the sizes, and the other keeps the smallest" {
  var schedule = Schedule(
    [Inspection("A", needs_of("a"), List.filled_by(3, n => sample(0, "a", 2 + n, 10 + n)))],
    satellite_budget: 1 << 30,
  )
  tried = schedule.run(:phone, refusals_of(12), :doubted).map(each => each.picture)
  expect tried == [0, 0, 0, 1, 1, 1, 2, 2, 2, 0, 0, 0] and schedule.begin(:satellite) == job(0, 0)
}

test "alone, the satellite waits for the one piece that it hasn't tried while the phone has it" {
  var schedule = claims_of([1, 1])
  _ = schedule.run(:satellite, failures(2))
  expect schedule.begin(:satellite) == job(0, 0) and schedule.begin(:phone) == job(1, 0)
  schedule.finish(:satellite, job(0, 0), :failed)
  expect schedule.begin(:satellite) is none
  schedule.settle(:phone, job(1, 0), :refused(404), :doubted)
  expect schedule.begin(:satellite) == out_of_turn(1, 0)
}

test "a refusal is excused unless the other link's latest try failed, and is then doubted" {
  (link, other) = each((Link.phone, Link.satellite), (Link.satellite, Link.phone))
  var schedule = claims_of([3])
  expect schedule.judge(link, job(0, 0), :refused(404)) == :excused
  _ = schedule.run(other, [each(Outcome.aborted, Outcome.failed)])
  expect schedule.judge(link, job(0, 0), :refused(404)) == :doubted
  _ = schedule.run(other, refusals_of(1), :excused)
  expect schedule.judge(link, job(0, 0), :refused(404)) == :believed
  _ = schedule.run(other, [stored])
  expect schedule.judge(link, job(0, 0, 1), :refused(404)) == :excused
}
