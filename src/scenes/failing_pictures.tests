// A picture that keeps failing stops no other claim.
import server/scenarios { FakeResponse, Peers, run_command, start_command, wait }
import ../fake_office { FakeOffice }
import ../main { with_tool }
import ../manifest { Photo }
import ./runs { Evidence, Failure, Links, send_by, write_evidence }
import ./storm { entry, photo, write_claims, write_optional_pictures, write_ten_claims }

with Peers = FakeOffice {}

fn kept_failing(n: Int) -> Text {
  "  H-{n} lacks\n    roof at quality 800: {n}.jpg kept failing while other pictures got through\n"
}

test "a picture that always gets a 502 or a dropped connection holds up no other claim"
    with scenarios, Peers = FakeOffice { failing: ["0.jpg"] } {
  set_time_limit(120s)
  with_tool(() => {
    write_ten_claims()
    Peers.failure = FakeResponse { status: each(502, 0) }
    process = start_command(send_by(each(Links.all)))
    expect process.wait_for_exit(2m) == 1 and process.stdout().starts_with("Ready for review: 9\n")
    expect process.stdout().contains(kept_failing(0))
    expect Peers.calls.count(call => call.1 == "0.jpg") <= 20

    // It's only left for this run.
    Peers.failing = []
    expect run_command(send_by(:phone)).exit_code == 0
  })
}

test "failing pictures are set aside however many there are" with scenarios {
  set_time_limit(120s)
  with_tool(() => {
    write_ten_claims()
    count = each(2, 5, 9)
    Peers.failing = List.filled_by(count, n => "{n}.jpg")
    process = start_command(send_by(each(Links.phone, Links.both)))
    expect process.wait_for_exit(1h) == 1
    expect process.stdout().starts_with("Ready for review: {10 - count}\n")
    for n in 0..count { expect process.stdout().contains(kept_failing(n)) }
  })
}

test "a failing picture gives way to another size or photograph, and the run ends"
    with scenarios, Peers = FakeOffice { failing: ["small"] } {
  with_tool(() => {
    small = ("small", 800, 50)
    large = ("large", 1600, each(100, 190_000))
    photos: List<Photo> = if each(true, false) {
      [photo(["roof"], [small, large])]
    } else {
      [photo(["roof"], [small]), photo(["roof"], [large])]
    }

    write_claims([entry("A", ["roof"], photos)])
    expect start_command(send_by(:phone)).wait_for_exit(2m) == 0 and Peers.judged == ["large"]
  })
}

test "with nothing else to try, a failing picture is retried for as long as it takes"
    with scenarios, Peers = FakeOffice { failing: ["roof"] } {
  with_tool(() => {
    write_optional_pictures(2)
    process = start_command(send_by(:phone))
    wait(20m)
    expect process.exit_code() is none and Peers.calls.all(call => call.1 == "roof")
    Peers.failing = []
    expect process.wait_for_exit(32s) == 0
  })
}

test "whichever pictures can't get through, every claim that can do without them becomes ready" (
  claims: [Evidence; 4],
  failure: Failure,
  links: Links,
) with scenarios {
  set_time_limit(120s)
  with_tool(() => {
    Peers.failure = failure.response
    write_evidence(claims)
    process = start_command("{send_by(links)} --battery 3h")
    expect process.wait_for_exit(4h) is not none
    for n, evidence in claims {
      expect process.stdout().contains("\n  {n}\n") == evidence.fates.has(:taken)
    }
  })
}
