// The office on a good day, for the tests that run main.
import codec
import json
import sha256
import server/scenarios { FakeResponse, PeerRequest, Peers }

// `verdicts` has the files that it won't accept. `judged` lists the files that it has had in full,
// in order, and `calls` has the link and the file of every request. If `satellite_page` is set, a
// gateway answers the satellite with an error page of that many bytes. A file in `refused`
// gets 415, and one in `failing` gets `failure`.
pub shared type FakeOffice {
  pub verdicts: Map<Text, Text> = Map(),
  pub refused: List<Text> = [],
  pub failing: List<Text> = [],
  pub failure: FakeResponse = FakeResponse { status: 502 },
  pub judged: List<Text> = [],
  pub calls: List<(Text, Text)> = [],
  pub accepted: Set<(Text, Text)> = Set(),  // each claim and view
  pub delay_ms: Int = 0,
  pub satellite_page: Size? = none,
  pub gateway: List<FakeResponse?> = [],  // what's sent in place of the next answers, if anything
  pub pieces: Map<Text, Map<Int, List<u8>>> = Map(),
}

pub FakeOffice is Peers {
  fn respond(edit self, request: PeerRequest) -> FakeResponse {
    ["PUT", "pictures", digest] = request.route else return FakeResponse { status: 404 }
    name = parameter(request, "name")
    @calls.push((request.peer, name))
    if request.peer == "satellite" and @satellite_page is some(size) {
      return FakeResponse { status: 502, body: "x".repeat(size) }
    }

    if not @gateway.is_empty() and @gateway.remove(0) is some(response) { return response }
    if @failing.has(name) { return @failure }
    if @refused.has(name) { return FakeResponse { status: 415 } }

    edit pieces = @pieces.get_or_insert(digest, Map())
    pieces[number(request, "offset")] = request.binary_body else copy request.body.bytes
    whole = pieces.keys().sorted().flat_map(offset => pieces.get(offset) else [])

    var status = "stored"
    if whole.size == number(request, "size") {
      expect codec.hex(sha256.sha256(whole)) == digest
      @judged.push_unique(name)
      status = @verdicts.get(name) else "accepted"
    }

    if status == "accepted" {
      views = json.try_decode<List<Text>>(parameter(request, "views")) else panic("bad views")
      for view in views { _ = @accepted.add((parameter(request, "claim"), view)) }
    }

    FakeResponse {
      body: "\{\"picture\":\"{digest}\",\"status\":\"{status}\"\}",
      delay_ms: @delay_ms,
    }
  }
}

fn parameter(request: PeerRequest, name: Str) -> Text {
  request.query.get(name) else panic("a parameter is missing")
}

fn number(request: PeerRequest, name: Str) -> Int {
  parameter(request, name).to_int() else panic("a parameter isn't a number")
}
