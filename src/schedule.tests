import ./picture { piece_size }
import ./samples { needs_of, sample }

const accepted = Outcome.answered(:accepted)

fn job(inspection: Size, picture: Size, piece: Size = 0) -> Job {
  Job { inspection, picture, piece }
}

// Gives every piece the same outcome, and returns the order in which they were sent.
fn Schedule.drain(edit self, outcome: Outcome) -> List<Job> {
  var order = List<Job>()
  while @begin(:phone) is some(next) {
    order.push(next)
    @finish(next, outcome)
  }

  order
}

test "the nearest claim goes first, then one that can't be completed, then optional pictures" {
  var schedule = Schedule([
    Inspection("hopeless", needs_of("az"), [sample(0, "a", 2, 5)]),
    Inspection("large", needs_of("ab"), [
      sample(0, "a", 2, 10),
      sample(1, "b", 2, 900),
      sample(2, "", 2, 2),
    ]),
    Inspection("small", needs_of("ab"), [
      sample(0, "a", 2, 300),
      sample(1, "b", 2, 300),
      sample(2, "", 2, 3),
    ]),
  ])
  expect schedule.drain(accepted)
    == [job(2, 0), job(2, 1), job(1, 0), job(1, 1), job(0, 0), job(1, 2), job(2, 2)]
}

test "a rejection interrupts an optional picture at its next piece" {
  var schedule = Schedule([
    Inspection("A", needs_of("a"), [
      sample(0, "a", 2, 10),
      sample(0, "a", 3, 20),
      sample(1, "", 2, 2 * piece_size),
    ]),
  ])
  expect schedule.begin(:phone) == job(0, 0)
  expect schedule.begin(:phone) == job(0, 2)
  schedule.finish(job(0, 0), :answered(:rejected(:too_small)))
  schedule.finish(job(0, 2), :answered(:stored))
  expect schedule.drain(accepted) == [job(0, 1), job(0, 2, 1)]
}

test "a picture that's always refused holds up no other claim, and gets one more chance" {
  var schedule = Schedule([
    Inspection("poisoned", needs_of("a"), [sample(0, "a", 2, 10)]),
    Inspection("fine", needs_of("a"), [sample(0, "a", 2, 20)]),
  ])
  for _ in 0..3 {
    expect schedule.begin(:phone) == job(0, 0)
    schedule.finish(job(0, 0), :refused(500))
  }

  expect schedule.begin(:phone) == job(1, 0)
  schedule.finish(job(1, 0), accepted)
  expect schedule.drain(:refused(500)) == [job(0, 0), job(0, 0), job(0, 0)]
}

test "both links work on the nearest claim, each on a piece of its own" {
  var schedule = Schedule(
    [
      Inspection("far", needs_of("a"), [sample(0, "a", 2, 3 * piece_size)]),
      Inspection("near", needs_of("a"), [sample(0, "a", 2, 2 * piece_size)]),
    ],
    satellite_budget: 1_000_000,
  )
  expect schedule.begin(:phone) == job(1, 0, 0) and schedule.begin(:satellite) == job(1, 0, 1)
  schedule.finish(job(1, 0, 0), :lost)
  schedule.finish(job(1, 0, 1), :answered(:stored))
  expect schedule.begin(:satellite) == job(1, 0, 0)
}

test "the satellite carries neither an optional picture nor a claim that can't be completed" {
  var schedule = Schedule(
    [Inspection("hopeless", needs_of("az"), [sample(0, "a", 2, 5), sample(1, "", 2, 5)])],
    satellite_budget: 1_000_000,
  )
  expect schedule.begin(:satellite) is none and schedule.begin(:phone) == job(0, 0)
  schedule.finish(job(0, 0), accepted)
  expect schedule.begin(:satellite) is none and not schedule.is_over()
  schedule.close(:phone)
  expect schedule.is_over()
}

test "the satellite's last bytes are kept for a claim whose last piece the phone may drop" {
  var schedule = Schedule(
    [
      Inspection("near", needs_of("a"), [sample(0, "a", 2, piece_size)]),
      Inspection("far", needs_of("a"), [sample(0, "a", 2, 3 * piece_size)]),
    ],
    satellite_budget: 2 * piece_size,
  )
  expect schedule.begin(:phone) == job(0, 0) and schedule.begin(:satellite) is none
  schedule.finish(job(0, 0), :lost)
  expect schedule.begin(:satellite) == job(0, 0)
}
