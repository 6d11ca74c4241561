import ./picture { Outcome }
import ./samples { needs_of, sample }

test "the report says what became of each picture of a lacking view" {
  (outcome, words) = each(
    (Outcome.answered(:rejected(:too_small)), "was rejected as too small"),
    (Outcome.answered(:stored), "was sent twice and got no verdict"),
    (Outcome.refused(413), "was refused with HTTP status 413"),
    (Outcome.unreadable("it changed"), "can't be read (it changed)"),
  )
  var inspection = Inspection("A", needs_of("ab"), [sample(0, "a", 2, 10), sample(1, "b", 2, 10)])
  inspection.finish(0, 0, :answered(:accepted))
  for _ in 0..3 { inspection.finish(1, 0, outcome) }
  expect describe([inspection])
    == "Ready for review: 0\nNot ready: 1\n  A lacks\n    b at quality 2: 1-2.jpg {words}\n"
}

test "a size that was never tried says why" {
  var inspection = Inspection("A", needs_of("a"), [sample(0, "a", 2, 10), sample(0, "a", 3, 20)])
  inspection.finish(0, 0, :answered(:rejected(:unusable)))
  expect explain(inspection, inspection.needs[0])
    == "0-2.jpg was rejected as unusable; 0-3.jpg is ruled out by the rejection of another size"
}
