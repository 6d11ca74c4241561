// What several files of scenes need to start a run, trouble it and see what it did.
import server/scenarios { CommandResult, FakeResponse, Peers, peer_address }
import ../fake_office { FakeOffice }
import ../manifest { Entry }
import ./storm { entry, photo, write_claims }

with Peers = FakeOffice {}

pub type Links = phone | satellite | both

// The command that sends the folder. `with_tool` has set PHONE_URL.
pub fn send_by(links: Links, allowance: Int = 20_000_000) -> Text {
  metered = "SATELLITE_URL={peer_address("satellite")} send storm --allowance {allowance}"
  match links {
    :phone => "send storm"
    :satellite => "PHONE_URL= {metered}"
    :both => metered
  }
}

// What a satellite try needs beyond its own bytes: 512 KiB of reply, and a twelfth for its packets.
pub const room = 567_979

pub const allowance_news =
  "wholeclaims: the satellite is held back, as too little of its allowance is left\n"

// Counts every request that reached the office by satellite, whether or not it was answered.
pub fn satellite_bytes() -> Int {
  scenarios.Checkpoint {}.outgoing_calls("")
    .filter(call => call.peer == "satellite")
    .sum(call => call.text.size)
}

// The office loses all that it was sent.
pub fn forget_everything() { (Peers.pieces, Peers.calls) = (Map(), []) }

pub fn starting_again(lines: Str) -> CommandResult {
  CommandResult { stdout: "Starting again:\n{lines}" }
}

pub fn error_page(size: Size) -> FakeResponse {
  FakeResponse { status: 503, body: "x".repeat(size) }
}

pub table Trouble | response: scenarios.PeerResponse {
  not_found       | :status(404)
  unavailable     | :status(503)
  sign_in_page    | :status(200)
  drop            | :drop
  stall           | :stall
  down            | :down
}

pub table Failure | response: FakeResponse {
  bad_gateway     | FakeResponse { status: 502 }
  blocked         | FakeResponse { body: "<h1>Blocked</h1>" }
  moved           | FakeResponse { status: 302 }
  drop            | FakeResponse { status: 0 }
  timeout         | FakeResponse { status: 504, delay_ms: 90_000 }
}

pub type Minutes = Int where 1 <= it <= 15

pub type Pieces = Int where 1 <= it <= 3

pub type Fate = taken | failing | refused

// A claim has a picture in two sizes, and the office treats each in its own way.
pub data Evidence { pieces: Pieces, fates: [Fate; 2] }

pub fn write_evidence(claims: [Evidence]) {
  var entries = List<Entry>()
  for n, evidence in claims {
    size = (evidence.pieces - 1) * 65_536 + 50
    sizes = photo(["roof"], [("{n}-0", 800, size), ("{n}-1", 1600, size + 50)])
    entries.push(entry("{n}", ["roof"], [sizes]))
    for at, fate in evidence.fates {
      if fate is :failing { Peers.failing.push("{n}-{at}") }
      if fate is :refused { Peers.refused.push("{n}-{at}") }
    }
  }

  write_claims(entries)
}
