// The office's side of an upload, which README.md describes.
import json { Json }
import settings
import streams
import tasks
import web
import ./cost { max_reply, max_reply_body, max_reply_head }
import ./picture { Answer, Label, Outcome }

// The office, as it's reached over one link.
pub type Office { api: web.Client }

// The client never retries by itself, since the schedule decides what's worth another try.
pub fn Office.new(url: Url, timeout: Duration) -> Office {
  auth = if settings.has("OFFICE_TOKEN") { web.bearer_from_env("OFFICE_TOKEN", url) } else { none }
  network = web.Network { max_header_bytes: max_reply_head }
  Office { api: web.Client { site: web.site(url), auth, timeout, network } }
}

// The origin that's connected to, which is all that the system has to choose a link by.
pub fn Office.origin(self) -> Text? { @api.site.destination().map(to => "{to.host}:{to.port}") }

// Only the token's length is looked at, because it counts toward every request.
pub fn Office.token_size(self) -> Int {
  if @api.auth is some(auth) { auth.any_secrets().headers.sum(header => header.1.size) } else { 0 }
}

// `digest` is the SHA-256 of the whole file in hex, and `size` is the whole file's.
pub data Piece {
  claim_id: Text,
  label: Label,
  digest: Text,
  size: Size,
  offset: Size,
  bytes: List<u8>,
}

// Why a link should wait before its next try, or give up if the fault is `lasting`.
pub data Fault { message: Text, is_lasting: Bool = false, wait: Duration = 0s }

// `bytes` is what the try took on the link, or the most that it may have.
pub data Attempt { outcome: Outcome, fault: Fault? = none, bytes: Size = 0 }

table Word  | answer: Answer {
  stored    | :stored
  accepted  | :accepted
  too_small | :rejected(:too_small)
  unusable  | :rejected(:unusable)
}

data Reply is Json { picture: Text, status: Word }

pub fn Piece.most_bytes(self) -> Size { cost.at_most(@claim_id, @label, @bytes.size) }

// Makes one try.
pub fn Office.send(self, piece: Piece) -> Attempt {
  claim result.bytes <= piece.most_bytes() + cost.overrun_room
  claim last overrun(reply) returned extra
    and (extra > 0) == not is_no_longer(reply, max_reply)
    and if extra > 0 {
      result.bytes >= piece.most_bytes() + extra
    } else {
      result.bytes <= piece.most_bytes()
    }

  claim last interpret(_, named, _, _) returned meaning
    and named == piece.digest
    and result.outcome == meaning.outcome
    and result.fault == meaning.fault

  var has_body_begun = false
  Piece { claim_id, label, digest, size, offset, bytes } = piece
  views = json.encode(label.shows)
  sent = @api.upload(
    "/pictures/{digest}?claim={claim_id}&name={label.file}&views={views}&size={size}&offset={offset}",
    web.Request {
      method: "PUT",
      headers: [("content-type", "application/octet-stream")],
      max_body: max_reply_body,
      truncate_body: true,
    },
    bytes.size,
    source: (edit at) => {
      has_body_begun = true
      streams.next_from(bytes, edit at)
    },
  )
  taken = bytes_taken(piece, sent, has_body_begun) + cost.in_packets(overrun(sent))
  is_aborted = (sent is :not_sent(_) and not has_body_begun) or tasks.is_canceled()
  Attempt { ..interpret(sent, digest, Clock.now(), is_aborted), bytes: taken }
}

// A try that broke off counts in full, since there's no telling how much of it got out.
fn bytes_taken(piece: Piece, sent: web.SendResult, has_body_begun: Bool) -> Size {
  head = cost.request_head(piece.claim_id, piece.label)
  match sent {
    :not_sent(:refused(_) | :denied) if not has_body_begun => cost.connecting
    :not_sent(_) if not has_body_begun => cost.exchange(head, 0, true)
    :response(response)
        if not response.truncated
          and reply_size(response) is some(reply)
          and reply <= max_reply => {
      cost.exchange(head + piece.bytes.size, reply, not response.timing.reused_connection)
    }
    else => piece.most_bytes()
  }
}

// The bytes of reply that may have crossed the link beyond those that every try pays for.
fn overrun(sent: web.SendResult) -> Size {
  claim result <= cost.max_overrun and (result > 0) == not is_no_longer(sent, max_reply)

  // A reply only counts for less than the most if there's a reason to think that it was less.
  claim result == cost.max_overrun or is_no_longer(sent, max_reply + result)

  match sent {
    :not_sent(_) | :invalid(_) | :timed_out | :canceled(none) => 0
    :lost(:no_response | :incomplete_request) => 0
    :response(response) if reply_size(response) is some(size) => {
      (size - max_reply).clamp(0, cost.max_overrun)
    }
    else => cost.max_overrun
  }
}

// Whether it's known that no more than this came: there was no reply, it was read to its end, or it
// stated its length.
spec fn is_no_longer(sent: web.SendResult, bytes: Int) -> Bool {
  :response(response) = sent
    else return sent is :not_sent(_) | :invalid(_) | :timed_out | :canceled(none)
      or sent is :lost(:no_response | :incomplete_request)

  unframed = response.headers.head.size + response.trailers.head.size
  if response.headers.has("transfer-encoding") {
    not response.truncated and unframed + cost.in_chunks(response.body.size) <= bytes
  } else if response.truncated {
    response.content_length() is some(length) and max_reply_head + length <= bytes
  } else {
    unframed + response.body.size <= bytes
  }
}

// The most that a reply can have had. Returns none if it wasn't read to its end, and didn't say.
fn reply_size(response: web.Response) -> Int? {
  is_chunked = response.headers.has("transfer-encoding")
  if response.truncated {
    if is_chunked { return none }
    return (try response.content_length()).checked_add(max_reply_head)
  }

  body = if is_chunked { cost.in_chunks(response.body.size) } else { response.body.size }
  response.headers.head.size + body + response.trailers.head.size
}

// Says what came back. `is_aborted` is true if none of the piece left, or the run has been stopped.
fn interpret(sent: web.SendResult, digest: Str, now: Moment, is_aborted: Bool) -> Attempt {
  // A 200 alone acknowledges nothing, as a hotel's sign-in page answers everything with one.
  claim (result.outcome is :answered(:accepted))
    == (sent is :response(response)
      and response.status == 200
      and json.try_decode<Reply>(response.body.utf8_lossy()) is some(reply)
      and reply.picture == digest
      and reply.status is :accepted)

  miss: Outcome = if is_aborted { :aborted } else { :failed }
  :response(response) = sent else {
    is_lasting = sent is :not_sent(reason) and reason.is_lasting()
    return Attempt { outcome: miss, fault: Fault { message: sent.describe(), is_lasting } }
  }

  if response.status == 200 {
    if json.try_decode<Reply>(response.body.utf8_lossy()) is some(reply)
        and reply.picture == digest {
      return Attempt { outcome: :answered(reply.status.answer) }
    }

    return Attempt { outcome: miss, fault: Fault { message: "the reply isn't the office's" } }
  }

  fault = Fault {
    message: "HTTP status {response.status}",
    is_lasting: response.status is 401 | 403,
    wait: response.retry_after(now) else 0s,
  }

  Attempt {
    outcome: if is_refusal(response.status) { :refused(response.status) } else { miss },
    fault,
  }
}

// Only some statuses could be about the picture. The rest are about the link or the whole office.
table is_refusal(status: u16) -> Bool {
  401 or 403 or 407 or 408 or 429 => false
  400..=500                       => true
  else                            => false
}
