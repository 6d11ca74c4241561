import ../picture { piece_size }
import ../samples { claim_of, needs_of, sample }

test "each picture has three tries before a link goes out of turn, and then it starts again" {
  var schedule = claims_of([1, 3])
  link = each(Link.all)
  expect schedule.run(link, List.filled(5, Outcome.aborted) + failures(7))
    == List.filled(8, job(0, 0)) + List.filled(3, out_of_turn(1, 0)) + [job(0, 0)]
}

test "only one piece is stored out of turn, and the other link keeps to the nearest claim" {
  var schedule = claims_of([1, 3])
  _ = schedule.run(:phone, failures(3))
  expect schedule.run(:satellite, [:aborted]) == [job(0, 0)]
  expect not schedule.could_carry(:satellite, out_of_turn(1, 0))
  expect schedule.run(:phone, [stored, accepted]) == [out_of_turn(1, 0), job(0, 0)]
}

test "out of turn, a link sends only what a claim would need, and the satellite could complete" {
  var schedule = Schedule(
    [
      Inspection("A", needs_of("ab"), [
        sample(0, "a", 2, 10),
        sample(1, "b", 2, 20),
        sample(2, "", 2, 5),
      ]),
    ],
    satellite_budget: 1 << 30,
  )
  expect schedule.run(:satellite, failures(9)) == List.filled(9, job(0, 0))
  expect schedule.run(:phone, failures(3) + [accepted])[3] == out_of_turn(0, 1)
  expect schedule.run(:phone, failures(3)) == List.filled(3, job(0, 0))
}

test "the phone only leaves an urgent claim to get past a failing picture" {
  var schedule = Schedule([claim_of(10), claim_of(20, is_urgent: true)])
  expect schedule.run(:phone, failures(3) + [accepted, accepted])
    == List.filled(3, job(1, 0)) + [out_of_turn(0, 0), job(1, 0)]
}

test "out of turn, the satellite still only takes a claim that it can finish" {
  claims = [claim_of(5, is_urgent: true), claim_of(9 * piece_size, is_urgent: true), claim_of(7)]
  var schedule = Schedule(claims, satellite_budget: 200_000)
  expect schedule.run(:satellite, failures(4))[3] == out_of_turn(2, 0)
}

test "alone, the satellite waits for the one piece that it hasn't tried while the phone has it" {
  var schedule = claims_of([1, 1])
  _ = schedule.run(:satellite, failures(2))
  expect schedule.begin(:satellite) == job(0, 0) and schedule.begin(:phone) == job(1, 0)
  schedule.finish(:satellite, job(0, 0), :failed)
  expect schedule.begin(:satellite) is none
  schedule.settle(:phone, job(1, 0), :refused(404), :doubted)
  expect schedule.begin(:satellite) == out_of_turn(1, 0)
}

// Retries that are withheld.

// The urgent claim's picture has failed three times, and the first of the other's two pieces has
// been stored. The budget has room for a drop at the one and then the rest of the other, plus
// `spare`.
fn after_a_detour(spare: Int) -> Schedule {
  claims = [claim_of(1000, is_urgent: true), claim_of(2 * piece_size)]
  var schedule = Schedule(claims, satellite_budget: 1 << 20)
  expect schedule.run(:satellite, failures(3) + [stored])[3] == out_of_turn(1, 0)
  schedule.satellite_budget =
    schedule.cost_of(job(0, 0)) + schedule.inspections[1].load().budget_needed(false) + spare
  schedule
}

test "a failing picture is retried if that leaves just enough, and otherwise after the other claim" {
  expect after_a_detour(0).run(:satellite, [accepted]) == [job(0, 0)]
  expect after_a_detour(-1).run(:satellite, [accepted, accepted])
    == [out_of_turn(1, 0, 1), job(0, 0)]
}

test "a retry stays withheld while the other claim has an outage, or its last piece is on its way" {
  var schedule = after_a_detour(-1)
  expect schedule.run(:satellite, failures(7)) == List.filled(7, out_of_turn(1, 0, 1))

  expect schedule.run(:phone, failures(3)) == List.filled(3, job(0, 0))
  expect schedule.begin(:phone) == out_of_turn(1, 0, 1) and schedule.begin(:satellite) is none
}

test "no retry is withheld while the satellite helps the phone" {
  var schedule = after_a_detour(-1)
  _ = schedule.run(:phone, [stored])
  expect schedule.begin(:satellite) == job(0, 0)
}

test "a claim that's owed goes on with its larger size once the failing one is beyond the budget" {
  sizes = [sample(0, "a", 2, 5000), sample(0, "a", 3, piece_size + 2)]
  claims = [claim_of(1000, is_urgent: true), Inspection("B", needs_of("a"), sizes)]
  var schedule = Schedule(claims, satellite_budget: 1 << 20)
  expect schedule.run(:satellite, failures(6) + [stored])[6] == out_of_turn(1, 1)
  schedule.satellite_budget = schedule.cost_of(job(1, 1, 1))
  expect schedule.begin(:satellite) == job(1, 1, 1)
}

// What a failed try counts for: a short page, all that it could take, or the room for a reply too.
type Damage = page | drop | garbled

// A claim's picture gets through, or fails, or fails in its small size alone.
type Luck = good | bad | good_if_large
type Spare = Int where 0 <= it <= 1_500_000

test "alone, once the satellite has got past a failing picture to a claim, it finishes that claim" (
  drawn: [(Luck, Bulk, Bool); 3],
  damage: Damage,
  spare: Spare,
) {
  claims = [claim_of(60_000, is_urgent: true)] + drawn.map(((luck, size, is_urgent)) => {
    sizes: List<Picture> = if luck is :good_if_large {
      [sample(0, "a", 2, size / 4 + 1)]
    } else {
      []
    }

    Inspection("A", needs_of("a"), sizes + [sample(0, "a", 3, 3 * size)], is_urgent)
  })

  var budget = spare + if damage is :garbled { 3 * cost.overrun_room } else { 0 }
  var schedule = Schedule(claims, has_phone: false, satellite_budget: budget)
  var begun = Set<Size>(), is_connected = false
  while schedule.begin(:satellite) is some(next) {
    picture = copy schedule.inspections[next.inspection].pictures[next.picture]
    size = picture.size_of_piece(next.piece)
    is_answered = next.inspection > 0
      and drawn[next.inspection - 1].0 is not :bad
      and picture.label.quality == 3
    most = cost.at_most("A", picture.label, size)
    plain = cost.exchange(cost.request_head("A", picture.label) + size, 1024, not is_connected)
    expect most <= budget

    taken = match if is_answered { Damage.page } else { damage } {
      :page => plain
      :drop => most
      :garbled => most + cost.overrun_room
    }

    (budget, is_connected) = (max(budget - taken, 0), is_answered)
    answer = if picture.bytes_left() == size { accepted } else { stored }
    schedule.finish(:satellite, next, if is_answered { answer } else { :failed }, taken)
    if is_answered { begun.add(next.inspection) }
  }

  for at in begun { expect schedule.inspections[at].is_ready() }
}
