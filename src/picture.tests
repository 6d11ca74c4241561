import ./samples { sample }

test "only the pieces that the office confirms count as sent" {
  var picture = sample(0, "a", 2, 2 * piece_size + 5)
  picture.begin(0)
  picture.begin(2)
  picture.finish(0, :aborted)
  picture.finish(2, :answered(:stored))
  expect picture.pieces == [:unsent, :unsent, :stored] and picture.bytes_left() == 2 * piece_size
}

test "a picture with no verdict is sent once more, and then set aside" {
  var picture = sample(0, "a", 2, piece_size)
  picture.finish(0, :answered(:stored))
  expect picture.status == :open and picture.pieces == [:unsent]
  picture.finish(0, :answered(:stored))
  expect picture.status == :set_aside(:no_verdict)
}

test "three refusals in a row set a picture aside, but a bad link never does" {
  var picture = sample(0, "a", 2, 2 * piece_size)
  for _ in 0..2 { picture.finish(0, :refused(500)) }
  picture.finish(0, :answered(:stored))
  for _ in 0..2 { picture.finish(1, :refused(500)) }
  for _ in 0..100 { picture.finish(1, :failed) }
  expect picture.status == :open

  picture.finish(1, :refused(500))
  expect picture.status == :set_aside(:refused(500))
  picture.reopen()
  expect picture.status == :open and picture.bytes_left() == piece_size
}
