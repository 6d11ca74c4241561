// Helpers for the tests beside each part in schedule/, and tests of whole runs on both links.
import ./picture { Reason, piece_size }
import ./report
import ./samples { claim_of, needs_of, sample }

const accepted = Outcome.answered(:accepted)
const stored = Outcome.answered(:stored)

fn job(inspection: Size, picture: Size, piece: Size = 0) -> Job {
  Job { inspection, picture, piece }
}

fn out_of_turn(inspection: Size, picture: Size, piece: Size = 0) -> Job {
  Job { inspection, picture, piece, is_out_of_turn: true }
}

fn failures(count: Size) -> List<Outcome> { List.filled(count, Outcome.failed) }

fn refusals_of(count: Size) -> List<Outcome> { List.filled(count, Outcome.refused(404)) }

// Each claim has one picture, with this many pieces.
fn claims_of(pieces: [Size]) -> Schedule {
  Schedule(pieces.map(count => claim_of(count * piece_size)), satellite_budget: 1 << 30)
}

type Bulk = Int where 1 <= it <= 300_000

// Gives every piece the same outcome, and returns the order in which they were sent.
fn Schedule.drain(edit self, outcome: Outcome) -> List<Job> {
  var order = List<Job>()
  while @begin(:phone) is some(next) {
    order.push(next)
    @finish(:phone, next, outcome)
  }

  order
}

// Ends the link's next tries in these ways, and returns what they were at. The test says what's
// made of a refusal, so that it needn't set up the other link.
fn Schedule.run(
  edit self,
  link: Link,
  outcomes: [Outcome],
  judgment: Judgment = :believed,
) -> List<Job> {
  outcomes.map(outcome => {
    next = @begin(link) else panic("there's nothing to send")
    @settle(link, next, outcome, judgment)
    next
  })
}

type Small = Int where 1 <= it <= 3
type Views = a | b | c | ab | bc | abc

// A photograph in two sizes, and what the office will say of each.
data Shot { views: Views, quality: Small, pieces: Small, verdicts: [Reason?; 2] }

fn inspection_of(shots: [Shot]) -> Inspection {
  var pictures = List<Picture>()
  for photo, shot in shots {
    for larger in 0..2 {
      pictures.push(
        sample(photo, shot.views.name, shot.quality + larger, shot.pieces * piece_size + larger)
      )
    }
  }

  Inspection("A", needs_of("abc"), pictures)
}

fn could_pass(shot: Shot) -> Bool {
  (shot.quality >= 2 and shot.verdicts[0] is none) or shot.verdicts[1] is none
}

// The smaller size is tried first, and the larger isn't if that one shows it to be unusable.
fn is_sure_to_pass(shot: Shot) -> Bool {
  (shot.quality >= 2 and shot.verdicts[0] is none)
    or (shot.verdicts[1] is none and shot.verdicts[0] != Reason.unusable)
}

// Each step starts a piece on a link, or ends the one that it has, which may be lost.
test "in any order and with any losses, a claim ends ready if the office would take enough" (
  claims: [[Shot; 3]; 2],
  steps: List<(Link, Bool)>,
) {
  var schedule =
    Schedule([inspection_of(claims[0]), inspection_of(claims[1])], satellite_budget: 1 << 30)
  var carried: [Job?; 2] = [none, none], arrived = Set<Job>(), judged = Set<(Size, Size)>()
  for (link, is_lost) in steps + List.filled(200, (Link.phone, false))
      .flat_map(step => [step, (Link.satellite, false)].map(each => each)) {
    done = carried[Int(link)].take() else {
      carried[Int(link)] = schedule.begin(link)
      if carried[Int(link)] is some(begun) {
        expect not arrived.has(begun) and not judged.has((begun.inspection, begun.picture))
        expect carried[0] != carried[1]
      }

      continue
    }

    if is_lost {
      schedule.finish(link, done, :aborted)
      continue
    }

    arrived.add(done)
    shot = claims[done.inspection][done.picture / 2]
    count =
      arrived.count(other => other.inspection == done.inspection and other.picture == done.picture)
    if count < shot.pieces + done.picture % 2 {
      schedule.finish(link, done, stored)
    } else {
      judged.add((done.inspection, done.picture))
      schedule.finish(
        link,
        done,
        if shot.verdicts[done.picture % 2] is some(reason) {
          :answered(:rejected(reason))
        } else {
          accepted
        },
      )
    }

    expect report.describe(schedule.inspections).starts_with("Ready for review")
  }

  expect schedule.is_over()
  for at, shots in claims {
    lacking = schedule.inspections[at].lacking().map(need => need.view)
    for view in ["a", "b", "c"] {
      showing = shots.filter(shot => shot.views.name.contains(view))
      if showing.any(shot => is_sure_to_pass(shot)) { expect not lacking.has(view) }
      if not showing.any(shot => could_pass(shot)) { expect lacking.has(view) }
    }
  }
}

type Crowd = Int where 0 <= it <= 12

// Each step starts a piece on a link, or ends the one that it has. The office takes all the other
// pictures, which are optional, or a claim's own, or required for a claim that can't be completed.
test "a picture that the office never takes gets few tries, however much else there is to send" (
  is_refused: Bool,
  is_needed: Bool,
  pieces: Small,
  crowds: [Crowd; 3],
  steps: List<Link>,
) {
  troubled = sample(0, if is_needed { "a" } else { "" }, 2, pieces * piece_size)
  optional = List.filled_by(crowds[0], n => sample(n + 1, "", 2, 10))
  others = List.filled(crowds[1], claim_of(10)) + List.filled(crowds[2], claim_of(10, views: "az"))
  var schedule = Schedule(
    [Inspection("troubled", needs_of("a"), [troubled] + optional)] + others,
    satellite_budget: 1 << 30,
  )
  var carried: [Job?; 2] = [none, none], tries = 0, taken = 0
  for link in steps + List.filled_by(600, turn => Link.all[turn % 2]) {
    done = carried[Int(link)].take() else {
      carried[Int(link)] = schedule.begin(link)
      continue
    }

    if done.inspection == 0 and done.picture == 0 {
      tries += 1
      schedule.settle(link, done, if is_refused { :refused(413) } else { stored }, :believed)
    } else {
      taken += 1
      schedule.finish(link, done, accepted)
    }
  }

  // The other link may have a piece on its way when the ninth is refused.
  expect tries <= if is_refused { 9 + 1 } else { 3 * pieces }
  expect schedule.is_over() and taken == crowds.sum()
}
