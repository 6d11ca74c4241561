import ./samples { needs_of, sample }

test "the smallest size that's good enough is required" {
  sizes = [sample(0, "a", 1, 10), sample(0, "a", 3, 900), sample(0, "a", 2, 100)]
  expect roles(needs_of("a"), sizes) == [:spare, :spare, :required]
}

test "a photograph that isn't needed is optional, in its smallest size" {
  pictures = [
    sample(0, "ab", 2, 150),
    sample(1, "a", 2, 100),
    sample(1, "a", 1, 10),
    sample(2, "b", 2, 100),
    sample(3, "", 2, 0),
  ]
  expect roles(needs_of("ab"), pictures) == [:required, :spare, :optional, :optional, :spare]
}

test "of two equal pictures only one is required, even if another view has none" {
  twins = [sample(0, "a", 2, 100), sample(1, "a", 2, 100)]
  expect roles(needs_of("za"), twins) == [:required, :optional]
}
