import ./samples { needs_of, sample }

// A photograph of both views in three sizes, and a larger one of just the first view.
fn roof() -> Inspection {
  Inspection("A", needs_of("ab"), [
    sample(0, "ab", 1, 10),
    sample(0, "ab", 2, 100),
    sample(0, "ab", 3, 200),
    sample(1, "a", 2, 500),
  ])
}

test "a claim is ready once its picture is accepted, and not when it's only stored" {
  var inspection = roof()
  inspection.finish(1, 0, :answered(:stored))
  expect not inspection.is_ready() and inspection.lacking() == needs_of("ab")
  inspection.finish(1, 0, :answered(:accepted))
  expect inspection.is_ready() and inspection.roles == [:spare, :spare, :spare, :optional]
}

test "an accepted picture of too low a quality meets no need" {
  var inspection = roof()
  inspection.finish(0, 0, :answered(:accepted))
  expect inspection.lacking() == needs_of("ab") and inspection.roles[1] == :required
}

test "a picture that's too small gives way to a larger one" {
  var inspection = roof()
  inspection.finish(1, 0, :answered(:rejected(:too_small)))
  expect inspection.roles == [:spare, :spare, :required, :optional]
    and inspection.can_be_completed()
}

test "an unusable photograph gives way to another, which may leave a view lacking" {
  var inspection = roof()
  inspection.finish(1, 0, :answered(:rejected(:unusable)))
  expect inspection.roles == [:spare, :spare, :spare, :required]
  expect not inspection.can_be_completed()

  inspection.finish(3, 0, :answered(:accepted))
  expect inspection.lacking() == needs_of("b")
}

test "a picture that's set aside is planned around until it's reopened" {
  var inspection = roof()
  for _ in 0..3 { inspection.finish(1, 0, :refused(500)) }
  expect inspection.roles[1..3] == [:spare, :required]
  inspection.reopen()
  expect inspection.roles[1..3] == [:required, :spare]
}

test "a refused optional picture is left, unless it comes to be needed" {
  var inspection = roof()
  inspection.finish(3, 0, :refused(415))
  expect inspection.roles == [:spare, :required, :spare, :spare]
  inspection.finish(1, 0, :answered(:rejected(:unusable)))
  expect inspection.roles == [:spare, :spare, :spare, :required]
}

test "an acceptance doesn't swap a required picture for two that have as many bytes" {
  var inspection = Inspection("A", needs_of("abcd"), [
    sample(0, "b", 2, 2),
    sample(1, "a", 2, 1),
    sample(2, "bd", 2, 1),
    sample(3, "cd", 2, 1),
    sample(4, "ab", 2, 2),
  ])
  expect inspection.roles == [:optional, :optional, :optional, :required, :required]
  inspection.finish(3, 0, :answered(:accepted))
  expect inspection.roles == [:optional, :optional, :optional, :spare, :required]
}
