fn read_reply(status: u16, body: Str = "") -> Attempt {
  interpret(:response(web.Response { status, body: copy body.bytes }), "abc", Moment.epoch())
}

test "each of the office's words is understood" {
  (word, answer) = each(
    ("stored", Answer.stored),
    ("accepted", Answer.accepted),
    ("too_small", Answer.rejected(:too_small)),
    ("unusable", Answer.rejected(:unusable)),
  )
  expect read_reply(200, `{"picture":"abc","status":"` + word + `"}`)
    == Attempt { outcome: :answered(answer) }
}

test "nothing else is taken for an acknowledgment" {
  expect read_reply(
    200,
    each("", "<h1>Sign in</h1>", `{"picture":"xyz","status":"accepted"}`),
  ).outcome == :lost
  expect read_reply(503, `{"picture":"abc","status":"accepted"}`).outcome == :lost
}

test "a status counts against the picture, the link or neither" {
  expect read_reply(413).outcome == :refused(413) and read_reply(500).outcome == :refused(500)
  expect read_reply(each(302, 408, 429, 502))
    is Attempt { outcome: :lost, fault: some(Fault { is_lasting: false, .. }), .. }
  expect read_reply(each(401, 403))
    is Attempt { outcome: :lost, fault: some(Fault { is_lasting: true, .. }), .. }
}
