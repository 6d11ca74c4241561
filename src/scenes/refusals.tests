// A picture, a claim or a link that's always refused stops no other claim.
import server/scenarios { FakeResponse, Peers, run_command, set_peer, start_command, wait }
import ../fake_office { FakeOffice }
import ../main { with_tool }
import ../manifest { Entry }
import ./runs { Evidence, Failure, Links, Minutes, Pieces, Trouble, send_by, write_evidence }
import ./storm { entry, photo, roof_claim, urgent, write_claims, write_two_claims }

with Peers = FakeOffice {}

// A claim like the demo's, with two photographs of each view in this many sizes.
fn claim_with_choices(id: Str, views: [Str], size_count: Size, least: Int) -> Entry {
  photos = views.flat_map(
    view => ["a", "b"]
      .map(shot => {
        names = List.filled_by(size_count, n => "{id}/{view}-{shot}-{n}")
        photo([view], List.filled_by(size_count, n => (names[n][..], 800 + n, least + n)))
      })
      .map(each => each)
  )
  entry(id, views, photos)
}

fn files_of(listed: Entry) -> List<Text> {
  listed.photos.flat_map(each => each.sizes).map(size => "{size.file}")
}

fn ready_count(news: Str) -> Int { news.count(" is ready for review\n") }

type Choices = Int where 1 <= it <= 3

type Seconds = Int where 1 <= it < 60  // within the timeout

test "a picture that's refused on every link that may carry it is still set aside"
    with scenarios, Peers = FakeOffice { refused: ["wide", "street"], delay_ms: 1000 } {
  with_tool(() => {
    write_two_claims()
    command = send_by(each(Links.both, Links.satellite), 2_000_000)
    expect start_command(command).wait_for_exit(10m) == 0
    expect Peers.judged == ["door", "wide-large"] and Peers.calls.size < 25
  })
}

test "an urgent claim that only gets 404s holds the others up for under two minutes"
    with scenarios, Peers = FakeOffice { failure: FakeResponse { status: 404 } } {
  with_tool(() => {
    claims = List.filled_by(5, n => claim_with_choices("H-00{n + 1}", ["roof", "wall"], 3, 900))
    write_claims([urgent(claims[0])] + claims[1..])
    Peers.failing = files_of(claims[0])
    link = each(Links.phone, Links.satellite)
    process = start_command(send_by(link))
    wait(2m)
    expect ready_count(process.stderr()) == 4
    expect process.stderr().count(
      "wholeclaims: H-001: 6 refusals in a row by {link.name} (HTTP status 404), so others go first\n"
    ) == 1

    // It's still being tried.
    Peers.failing = []
    expect process.wait_for_exit(5m) == 0
  })
}

test "whatever a refused claim has to offer, the others are ready within two minutes" (
  size_count: Choices,
  view_count: Choices,
  is_urgent: Bool,
  is_404: Bool,
  links: Links,
) with scenarios {
  set_time_limit(120s)
  with_tool(() => {
    refused = claim_with_choices("R", ["roof", "wall", "door"][..view_count], size_count, 50)
    write_claims([
      Entry { ..refused, urgent: is_urgent },
      roof_claim("A", 70_000),
      roof_claim("B", 900),
    ])
    Peers.failing = files_of(refused)
    Peers.failure = FakeResponse { status: if is_404 { 404 } else { 500 } }
    process = start_command(send_by(links))
    wait(2m)
    expect ready_count(process.stderr()) == 2
  })
}

test "a satellite that refuses everything doesn't end the run for a slow phone" with scenarios {
  with_tool(() => {
    write_claims([entry("A", ["roof"], [photo(["roof"], [("roof", 800, 100_000)])])])
    set_peer("phone", :slow(40s))
    set_peer("satellite", :status(404))
    expect start_command(send_by(:both, 5_000_000)).wait_for_exit(5m) == 0
  })
}

test "either link gets every claim through, however slowly, while the other refuses everything" (
  is_phone_good: Bool,
  is_404: Bool,
  delay: Seconds,
  sizes: [Pieces; 3],
) with scenarios {
  set_time_limit(120s)
  with_tool(() => {
    photos =
      List.filled_by(3, n => photo(["{n}"], [("file {n}", 800, (sizes[n] - 1) * 65_536 + 50)]))
    write_claims([entry("A", ["0", "1"], copy photos[..2]), entry("B", ["2"], copy photos[2..])])
    (good, bad) = if is_phone_good { ("phone", "satellite") } else { ("satellite", "phone") }
    set_peer(good, :slow(1s * delay))
    set_peer(bad, :status(if is_404 { 404 } else { 500 }), optional: true)
    expect start_command(send_by(:both)).wait_for_exit(1h) == 0
  })
}

test "a phone URL that only gives 404s gets no claim given up that the satellite hasn't tried"
    with scenarios, Peers = FakeOffice { failing: ["a.jpg", "c.jpg"] } {
  with_tool(() => {
    write_claims([roof_claim("A", 10_000), roof_claim("C", 10_000), roof_claim("B", 50_000)])
    Peers.failure = Failure.timeout.response
    set_peer("phone", :status(404))
    result = simulate(only: [], () => run_command("{send_by(:both, 50_000_000)} --battery 9m"))
    expect result.stdout.starts_with("Ready for review: 1\n  B\n")
  })
}

test "a satellite URL that only gives 404s doesn't end the run during a minute of 502s by phone"
    with scenarios {
  with_tool(() => {
    write_claims([roof_claim("A", 10_000)])
    set_peer("satellite", :status(404))
    set_peer("phone", :status(502))
    process = start_command(send_by(:both, 50_000_000))
    wait(1m)
    set_peer("phone", :ok)
    expect process.wait_for_exit(1m) == 0
  })
}

test "a link that never works costs no claim that the other could send after an outage" (
  claims: [Evidence; 2],
  is_phone_good: Bool,
  lasting: Trouble,
  outage: Trouble,
  length: Minutes,
) with scenarios {
  set_time_limit(120s)
  with_tool(() => {
    write_evidence(claims)
    (good, bad) = if is_phone_good { ("phone", "satellite") } else { ("satellite", "phone") }
    set_peer(bad, lasting.response, optional: true)

    // A refusal isn't an outage, so that stands for none.
    if outage is not :not_found { set_peer(good, outage.response, optional: true) }
    process = start_command("{send_by(:both, 50_000_000)} --battery 3h")
    wait(1m * length)
    set_peer(good, :ok, optional: true)
    expect process.wait_for_exit(4h) is not none
    for n, evidence in claims {
      expect process.stdout().contains("\n  {n}\n") == evidence.fates.has(:taken)
    }
  })
}
