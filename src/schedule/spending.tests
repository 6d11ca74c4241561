import ../picture { piece_size }
import ../samples { claim_of, needs_of, sample }

// The budget has enough for the small claim, and for a piece of the urgent one.
fn short_of_the_urgent_claim() -> Schedule {
  claims = [claim_of(9 * piece_size, is_urgent: true), claim_of(2 * piece_size)]
  Schedule(claims, satellite_budget: 200_000)
}

test "the satellite carries neither an optional picture nor a claim that can't be completed" {
  var schedule = Schedule(
    [Inspection("hopeless", needs_of("az"), [sample(0, "a", 2, 5), sample(1, "", 2, 5)])],
    satellite_budget: 1_000_000,
  )
  expect schedule.begin(:satellite) is none and schedule.begin(:phone) == job(0, 0)
  schedule.finish(:phone, job(0, 0), accepted)
  expect schedule.begin(:satellite) is none and not schedule.is_over()
  schedule.close(:phone)
  expect schedule.is_over()
}

test "the satellite only helps with a claim that it can't finish while the phone is answered" {
  var schedule = short_of_the_urgent_claim()
  expect schedule.run(:satellite, [:aborted]) == [job(1, 0)]
  _ = schedule.run(:phone, [stored])
  expect schedule.run(:satellite, [:aborted]) == [job(0, 0, 1)]

  // The phone's next try doesn't count until it ends.
  expect schedule.begin(:phone) == job(0, 0, 1)
  expect schedule.run(:satellite, [:aborted]) == [job(0, 0, 2)]
  schedule.finish(:phone, job(0, 0, 1), each(Outcome.aborted, Outcome.failed, Outcome.refused(500)))
  expect schedule.run(:satellite, [:aborted]) == [job(1, 0)]
}

test "a file that can't be read says nothing about the phone" {
  var schedule =
    Schedule([claim_of(5), claim_of(6), claim_of(9 * piece_size)], satellite_budget: 200_000)
  _ = schedule.run(:phone, [accepted, :unreadable("it changed")])
  expect schedule.begin(:satellite) == job(2, 0)
}

test "the satellite's last bytes are kept for a claim whose last piece the phone may drop" {
  var schedule =
    Schedule([claim_of(piece_size), claim_of(3 * piece_size)], satellite_budget: 2 * piece_size)
  expect schedule.begin(:phone) == job(0, 0) and schedule.begin(:satellite) is none
  schedule.finish(:phone, job(0, 0), :aborted)
  expect schedule.begin(:satellite) == job(0, 0)
}

test "nothing is kept back for a claim that the satellite can't finish, and it can't carry one" {
  var schedule = short_of_the_urgent_claim()
  expect schedule.begin(:phone) == job(0, 0) and schedule.begin(:satellite) == job(1, 0)
  expect not schedule.could_carry(:satellite, job(0, 0))
}

test "nothing is kept back for a later claim that the phone has gone on to" {
  var schedule =
    Schedule([claim_of(piece_size - 1), claim_of(piece_size)], satellite_budget: 120_000)
  _ = schedule.run(:phone, failures(3))
  expect schedule.begin(:phone) == out_of_turn(1, 0) and schedule.begin(:satellite) == job(0, 0)
}

test "alone, the satellite is only short of budget once it can finish no claim" {
  var schedule = short_of_the_urgent_claim()
  expect not schedule.is_short_of_budget()
  _ = schedule.run(:satellite, [stored, accepted])
  expect schedule.is_short_of_budget() and schedule.begin(:satellite) is none
}

test "alone, it isn't short of budget for a claim that can't be completed, or is on its way" {
  var schedule = Schedule([claim_of(5, views: "az"), claim_of(5)])
  expect schedule.is_short_of_budget()
  expect schedule.begin(:phone) == job(1, 0) and not schedule.is_short_of_budget()
}

// Keeping to the plan.

// Sends by satellite alone, on one connection, to an office that takes everything and whose replies
// have this many bytes. Returns the claims in the order in which they became ready.
fn Schedule.send_alone(edit self, reply: Size) -> List<Size> {
  var ready = List<Size>(), is_first = true
  while @begin(:satellite) is some(next) {
    inspection = copy @inspections[next.inspection]
    picture = inspection.pictures[next.picture]
    size = picture.size_of_piece(next.piece)
    expect cost.at_most(inspection.id, picture.label, size) <= @satellite_budget

    request = cost.request_head(inspection.id, picture.label) + size
    answer = if picture.bytes_left() == size { accepted } else { stored }
    @finish(:satellite, next, answer, cost.exchange(request, reply, is_first))
    is_first = false
    if @inspections[next.inspection].is_ready() { ready.push(next.inspection) }
  }

  ready
}

type Reply = Int where 0 <= it <= 1024
type Shortfall = Int where 0 <= it <= 3000

test "alone, the satellite makes the planned claims ready in order, and leaves none half sent" (
  drawn: [(Bool, Bulk); 5],
  reply: Reply,
  shortfall: Shortfall,
) {
  claims = drawn.map(((is_urgent, size)) => claim_of(size, is_urgent))
  var load = Load {}

  // The budget ends just where each claim does, or a little before.
  for last in Forecast(claims, none).to_send {
    load = load.plus(claims[last].load())
    for budget in [0, 1, shortfall].map(less => load.budget_needed(false) - less) {
      planned = Forecast(claims, budget).to_send
      var schedule = Schedule(claims, has_phone: false, satellite_budget: budget)
      ready = schedule.send_alone(reply)
      expect ready.filter(at => planned.has(at)) == planned
      for at, inspection in schedule.inspections {
        if not ready.has(at) {
          expect inspection.bytes_left() == drawn[at].1
            and not schedule.budget().can_finish(inspection)
        }
      }
    }
  }
}

test "the plan outlasts a dead phone, but not a loss by satellite or an answer by phone" {
  claims = [claim_of(5, is_urgent: true), claim_of(60_000, is_urgent: true), claim_of(50_000)]
  var schedule = Schedule(claims, satellite_budget: 115_000)
  (link, outcome, next) = each(
    (Link.phone, Outcome.failed, 2),
    (Link.phone, stored, 1),
    (Link.satellite, Outcome.aborted, 1),
  )

  // The first claim proves so cheap that either of the others fits, but not both.
  _ = schedule.run(:satellite, [accepted])
  _ = schedule.run(link, [outcome, :aborted])
  expect schedule.begin(:satellite) == job(next, 0)
}

test "nothing stays reserved for a planned claim whose picture the office keeps losing" {
  pictures = [sample(0, "a", 2, 5), sample(1, "b", 2, 50_000)]
  var schedule = Schedule(
    [Inspection("A", needs_of("ab"), pictures), claim_of(60_000)],
    has_phone: false,
    satellite_budget: 120_000,
  )
  expect schedule.run(:satellite, [stored, stored]) == [job(0, 0), job(0, 0)]
  expect schedule.begin(:satellite) == job(1, 0)
}
