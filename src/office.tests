fn read_reply(status: u16, body: Str = "", is_aborted: Bool = false) -> Attempt {
  response = web.Response { status, body: copy body.bytes }
  interpret(:response(response), "abc", Moment.epoch(), is_aborted)
}

test "each of the office's words is understood" {
  (word, answer) = each(
    ("stored", Answer.stored),
    ("accepted", Answer.accepted),
    ("too_small", Answer.rejected(:too_small)),
    ("unusable", Answer.rejected(:unusable)),
  )
  expect read_reply(200, `{"picture":"abc","status":"` + word + `"}`)
    == Attempt { outcome: :answered(answer) }
}

test "nothing else is taken for an acknowledgment" {
  expect read_reply(
    200,
    each("", "<h1>Sign in</h1>", `{"picture":"xyz","status":"accepted"}`),
  ).outcome == :failed
  expect read_reply(503, `{"picture":"abc","status":"accepted"}`).outcome == :failed
}

test "a status counts against the picture, the link or neither" {
  expect read_reply(413).outcome == :refused(413) and read_reply(500).outcome == :refused(500)
  expect read_reply(each(302, 408, 429, 502))
    is Attempt { outcome: :failed, fault: some(Fault { is_lasting: false, .. }), .. }
  expect read_reply(each(401, 403))
    is Attempt { outcome: :failed, fault: some(Fault { is_lasting: true, .. }), .. }
}

test "a try that was aborted hasn't failed, though a refusal still stands" {
  expect interpret(:not_sent(:timed_out), "abc", Moment.epoch(), true).outcome == :aborted
  expect read_reply(each(200, 502), is_aborted: true).outcome == :aborted
  expect read_reply(413, is_aborted: true).outcome == :refused(413)
}

fn piece_of(size: Size) -> Piece {
  label = Label { file: "roof.jpg", photo: 0, quality: 1, shows: ["roof"] }
  Piece { claim_id: "A", label, digest: "abc", size, offset: 0, bytes: List.filled(size, u8(0)) }
}

test "a try counts for less than its most only when that's known" {
  piece = piece_of(60_000)
  expect bytes_taken(piece, each(:timed_out, :canceled(none), :not_sent(:peer_closed)), true)
    == piece.most_bytes()
  expect bytes_taken(piece, :response(web.Response { status: 502, truncated: true }), true)
    == piece.most_bytes()
  expect bytes_taken(piece, :not_sent(:denied), false) == 1024
  expect 12_000 < bytes_taken(piece, :not_sent(:timed_out), false) < 20_000
}

test "an answered try counts its body and its reply, and a handshake if it had one" {
  fresh = web.Response { status: 200, body: List.filled(1200, u8(' ')) }
  reused = web.Response { ..fresh, timing: web.Timing { reused_connection: true } }
  expect 66_300 < bytes_taken(piece_of(60_000), :response(reused), true) < 70_000
  expect 79_000 < bytes_taken(piece_of(60_000), :response(fresh), true) < 83_000
}

test "a chunked reply counts its framing and its trailers" {
  headers = web.Headers.of([("Transfer-Encoding", "chunked")])
  chunked = web.Response { status: 200, headers, body: List.filled(100, u8(' ')) }
  expect reply_size(chunked) == headers.head.size + 18_505

  trailers = web.Headers.of([("via", "gateway")])
  expect reply_size(web.Response { ..chunked, trailers })
    == headers.head.size + 18_505 + trailers.head.size

  long = web.Response { ..chunked, body: List.filled(16_000, u8(' ')) }
  expect overrun(:response(long)) == headers.head.size + 352_405 - 20_480
}

test "what's left of a reply that's too long is counted, as far as it could have come" {
  cut = web.Response { status: 502, truncated: true, body: List.filled(16_384, u8(' ')) }
  (length, expected) = each(
    ("16385", 1),
    ("200000", 183_616),
    ("9000000000", 524_288),
    ("9223372036854775807", 524_288),
  )
  headers = web.Headers.of([("content-length", length)])
  expect overrun(:response(web.Response { ..cut, headers })) == expected
  expect overrun(each(:response(cut), :too_large(502, :headers))) == 524_288
}

test "a reply of unknown length counts in full, unlike a link that merely breaks" {
  broken = web.Response { status: 502, truncated: true }
  both = web.Headers.of([("content-length", "5"), ("transfer-encoding", "chunked")])
  unknown: web.SendResult = each(
    :response(broken),
    :response(web.Response { ..broken, headers: both }),
    :truncated(200, :bad_framing),
    :truncated(200, :ended_early),
    :canceled(502),
    :lost(:bad_headers),
    :lost(:early_success(200)),
  )
  expect overrun(unknown) == 524_288

  short = web.Response { ..broken, headers: web.Headers.of([("content-length", "16384")]) }
  expect overrun(each(:response(short), :lost(:no_response), :timed_out, :canceled(none))) == 0
}
