// Unless the phone is working, the satellite only spends on claims that it can finish.
import server/scenarios { FakeResponse, Peers, run_command, set_peer, start_command }
import ../fake_office { FakeOffice }
import ../main { with_tool }
import ./runs { Links, allowance_news, room, send_by }
import ./storm { entry, photo, roof_claim, urgent, write_claims, write_one_large_urgent_claim }

with Peers = FakeOffice {}

test "alone, the satellite spends nothing on a claim that it can't finish" with scenarios {
  with_tool(() => {
    write_one_large_urgent_claim()
    set_peer("phone", each(:down, :stall, :status(401), :status(503)), optional: true)
    process = start_command("{send_by(each(Links.both, Links.satellite), 640_000)} --battery 10m")
    expect process.wait_for_exit(11m) == 1 and process.stderr().count(allowance_news) == 1
    expect Peers.calls.filter(call => call.0 == "satellite").map(call => call.1)
      == ["b.jpg", "a.jpg"]
  })
}

test "the satellite helps a working phone with a claim that it couldn't finish"
    with scenarios, Peers = FakeOffice { delay_ms: 1000 } {
  with_tool(() => {
    write_claims([roof_claim("A", 500_000)])
    expect run_command(send_by(:both, room + 200_000)).exit_code == 0
    expect Peers.calls[0].0 == "phone"
    expect Peers.calls.count(call => call.0 == "satellite") == 2
  })
}

test "a loss can turn the satellite to a claim that it can still finish"
    with scenarios, Peers = FakeOffice { gateway: [FakeResponse { status: 0 }] } {
  with_tool(() => {
    write_claims([urgent(roof_claim("U", 130_000)), roof_claim("A", 60_000)])
    expect run_command(send_by(:satellite, room + 220_000)).exit_code == 1
    expect Peers.calls.map(call => call.1) == ["u.jpg", "a.jpg"] and Peers.judged == ["a.jpg"]
  })
}

test "a rejection can turn the satellite to a claim that was beyond the allowance"
    with scenarios, Peers = FakeOffice { verdicts: Map.of_pairs([("t1", "unusable")]) } {
  with_tool(() => {
    photos = [photo(["roof"], [("t1", 800, 50)]), photo(["wall"], [("t2", 800, 100_000)])]
    write_claims([
      urgent(entry("T", ["roof", "wall"], photos)),
      urgent(roof_claim("U", 150_000)),
      roof_claim("A", 60_000),
    ])
    expect run_command("plan storm --allowance {room + 250_000}").stdout
      .contains("allowance: 1\n  U")
    expect run_command(send_by(:satellite, room + 250_000)).exit_code == 1
    expect Peers.calls.map(call => call.1) == ["t1", "u.jpg", "u.jpg", "u.jpg"]
  })
}

// The office has all of T's picture once S has sent it, so T takes one piece in place of three.
// (The fake office closes each connection, so test/kept_plan.py has the cases where less is saved.)
test "what a run saves only goes on an urgent claim if the planned ones still fit" with scenarios {
  with_tool(() => {
    fence = photo(["fence"], [("fence", 800, 196_608)])
    write_claims([
      urgent(entry("S", ["fence"], [fence])),
      urgent(entry("T", ["fence"], [fence])),
      urgent(roof_claim("U", 200_000)),
      roof_claim("A", 20_000),
    ])
    (budget, order) = each((630_000, "STA"), (715_000, "STUA"))
    expect run_command("plan storm --allowance {room + budget}").stdout
      .contains("  A: 20,000 bytes\nBeyond the allowance: 1\n  U")

    told = run_command(send_by(:satellite, room + budget)).stderr.lines()
    expect told
        .filter_map(line => line.strip_suffix(" is ready for review")?.last_bytes(1))
        .join("")
      == order
  })
}

test "a picture that was set aside doesn't wait for a claim that's beyond the allowance"
    with scenarios,
      Peers = FakeOffice { gateway: List.filled(3, some(FakeResponse { status: 500 })) } {
  with_tool(() => {
    write_claims([roof_claim("A", 50), roof_claim("B", 500_000)])
    set_peer("phone", :down, optional: true)
    command = "{send_by(each(Links.both, Links.satellite), room + 200_000)} --battery 5m"
    expect start_command(command).wait_for_exit(6m) == 1 and Peers.judged == ["a.jpg"]
  })
}

test "a picture stays aside, with its reason, if the allowance couldn't finish it either"
    with scenarios, Peers = FakeOffice { refused: ["a.jpg"] } {
  with_tool(() => {
    write_claims([roof_claim("A", 50), roof_claim("B", 500_000)])
    result = run_command(send_by(:satellite, room + 80_000))
    expect result.stdout.contains("a.jpg was refused with HTTP status 415")
  })
}
