// These tests run the real main on a simulated machine.
import json
import server/scenarios {
  CommandResult, FakeResponse, Peers, peer_address, run_command, set_disk_fault, set_peer,
  start_command, wait, write_file,
}
import ./fake_office { FakeOffice }
import ./manifest { Entry, Manifest, Photo }
import ./scenes/runs {
  Evidence, Failure, Links, Minutes, Pieces, Trouble, allowance_news, error_page, forget_everything,
  room, satellite_bytes, send_by, write_evidence,
}
import ./scenes/storm {
  both_ready, damage_meter, entry, journal_file, listed_photo, meter_file, only_b_ready, photo,
  ready_claim, roof_claim, saved_answer, saved_meter, urgent, write_answers, write_claims,
  write_meter, write_one_large_urgent_claim, write_optional_pictures, write_ten_claims,
  write_two_claims,
}

with Peers = FakeOffice {}

fn with_tool(story: fn()) {
  _ = peer_address("satellite")
  settings: [Str] = ["PHONE_URL={peer_address("phone")}", "OFFICE_TOKEN=secret"]
  scenarios.run(main, autostart: false, settings: settings, story)
}

test "status says why each view is lacking" with scenarios {
  with_tool(() => {
    gone = listed_photo(["door"], [("gone", 800), ("../up", 800)])
    write_claims([
      entry(
        "A",
        ["roof", "wall", "door", "shed"],
        [
          photo(["roof"], [("roof", 800, 100)]),
          photo(["wall"], [("tiny", 799, 100), ("empty", 800, 0)]),
          gone,
        ],
      ),
    ])
    expect run_command("status storm") == CommandResult {
      exit_code: 1,
      stdout: """
        Ready for review: 0
        Not ready: 1
          A lacks
            roof at quality 800: roof has 100 bytes left to send
            wall at quality 800: tiny only has quality 799; empty can't be read (it's empty)
            door at quality 800: gone can't be read (it's missing); ../up can't be read (it's outside the folder)
            shed at quality 800: no photograph shows it

        """,
    }
  })
}

test "a missing or mistaken manifest is refused" with scenarios {
  with_tool(() => {
    expect run_command("status storm") == CommandResult {
      exit_code: 2,
      stderr: "wholeclaims: \"storm/claims.json\": no such file or folder\n",
    }

    write_claims([entry("A", ["roof"], []), entry("A", ["roof"], [])])
    expect run_command("status storm") == CommandResult {
      exit_code: 2,
      stderr: "wholeclaims: claims.json: claim A is listed twice\n",
    }
  })
}

test "a report that nobody gets ends with 3" with scenarios {
  with_tool(() => {
    write_claims([])
    process = start_command("status storm")
    process.close_output()
    expect process.wait_for_exit(1m) == 3
  })
}

test "whole claims are sent first, and optional pictures last" with scenarios {
  with_tool(() => {
    write_two_claims()
    expect run_command(send_by(:phone)) == CommandResult {
      stdout: both_ready,
      stderr: "wholeclaims: B is ready for review\nwholeclaims: A is ready for review\n",
    }

    expect Peers.calls.map(call => call.1) == ["door", "wide", "wide", "street"]
  })
}

test "a rejected picture is replaced, or else reported"
    with scenarios,
      Peers = FakeOffice { verdicts: Map.of_pairs([("wide", "too_small"), ("door", "unusable")]) } {
  with_tool(() => {
    write_two_claims()
    result = run_command(send_by(:phone))
    expect Peers.judged == ["door", "wide", "wide-large", "street"]
    expect result.exit_code == 1 and result.stdout == """
      Ready for review: 1
        A
      Not ready: 1
        B lacks
          door at quality 800: door was rejected as unusable

      """
  })
}

test "an outage is waited out" with scenarios {
  with_tool(() => {
    write_two_claims()
    set_peer("phone", each(:down, :stall, :drop, :status(503), :status(200)))
    process = start_command(send_by(:phone))
    wait(5m)
    expect process.exit_code() is none
    set_peer("phone", :ok)
    expect process.wait_for_exit(2m) == 0 and process.stdout() == both_ready
  })
}

test "a token that's refused ends the run" with scenarios {
  with_tool(() => {
    write_two_claims()
    set_peer("phone", :status(401))
    result = run_command(send_by(:phone))
    expect result.exit_code == 1 and result.stdout.starts_with("Ready for review: 0")
    expect result.stderr == "wholeclaims: giving up on the phone: HTTP status 401\n"
  })
}

test "a file that changes during the run gives way to another" with scenarios {
  with_tool(() => {
    write_two_claims()
    set_peer("phone", :slow(10s))
    process = start_command(send_by(:phone))
    wait(15s)
    write_file("storm/wide", "x".repeat(70_000))
    expect process.wait_for_exit(2m) == 0 and Peers.judged == ["door", "wide-large", "street"]
  })
}

test "a later run sends only what's left" with scenarios {
  with_tool(() => {
    write_two_claims()
    set_peer("phone", :slow(10s))
    first = start_command(send_by(:phone))
    wait(25s)
    first.signal(:kill)
    wait(1m)
    expect run_command("status storm").stdout.contains("wide has 4,464 bytes left to send")

    expect run_command(send_by(:phone)).stdout == both_ready
    expect run_command(send_by(:phone)) == CommandResult { stdout: both_ready }
    expect run_command("status storm") == CommandResult { stdout: both_ready }
    expect Peers.calls.map(call => call.1) == ["door", "wide", "wide", "wide", "street"]
  })
}

test "a rejection stands in later runs, until the file is replaced"
    with scenarios, Peers = FakeOffice { verdicts: Map.of_pairs([("wide", "unusable")]) } {
  with_tool(() => {
    write_two_claims()
    first = run_command(send_by(:phone))
    expect first.exit_code == 1 and first.stdout.contains("wide-large is ruled out")
    expect run_command(send_by(:phone)) == CommandResult { exit_code: 1, stdout: first.stdout }
    expect Peers.calls.map(call => call.1) == ["door", "wide", "wide", "street"]

    write_file("storm/wide", "retaken")
    _ = run_command(send_by(:phone))
    expect Peers.calls[4..] == [("phone", "wide")]
  })
}

test "a claim is no longer ready once its file is rewritten, or more is asked of it"
    with scenarios {
  with_tool(() => {
    write_two_claims()
    expect run_command(send_by(:phone)).stdout == both_ready
    wait(1m)
    manifest = scenarios.read_file("storm/claims.json") else panic("it was written")
    match each("file", "quality", "views") {
      "file" => write_file("storm/door", "x".repeat(900))
      "quality" => write_file("storm/claims.json", manifest.replace(`"door":800`, `"door":801`))
      else => write_file("storm/claims.json", manifest.replace(`["door"]`, `["door","step"]`))
    }

    result = run_command("status storm")
    expect result.exit_code == 1
    expect result.stdout.starts_with("Ready for review: 1\n  A\nNot ready: 1\n  B lacks\n    door")
  })
}

test "an accepted thumbnail doesn't stand in for a better file that has since gone" with scenarios {
  with_tool(() => {
    write_claims([entry("A", ["roof"], [photo(["roof"], [("roof", 200, 50)])])])
    expect run_command(send_by(:phone)).exit_code == 1 and Peers.judged == ["roof"]

    // The full picture is listed under the same name, but it's lost before it can be sent.
    write_claims([entry("A", ["roof"], [photo(["roof"], [("roof", 4000, 900)])])])
    if each(true, false) {
      scenarios.remove_file("storm/roof")
    } else {
      write_file("storm/roof", "")
    }

    result = run_command(each("send storm", "status storm"))
    expect result.exit_code == 1
      and result.stdout.contains("roof at quality 800: roof can't be read")
  })
}

test "a claim stays ready once its accepted file is removed" with scenarios {
  with_tool(() => {
    write_two_claims()
    expect run_command(send_by(:phone)).stdout == both_ready
    scenarios.remove_file("storm/wide")
    expect run_command(send_by(:phone)) == CommandResult { stdout: both_ready }
  })
}

test "a file that two claims share is judged for each of them" with scenarios {
  with_tool(() => {
    fence = photo(["fence"], [("fence", 800, 70_000)])
    write_claims([entry("A", ["fence"], [fence]), entry("B", ["fence"], [fence])])
    expect run_command(send_by(:both, 1_000_000)).stdout.starts_with(both_ready)
    expect Peers.accepted.keys().sorted() == [("A", "fence"), ("B", "fence")]
  })
}

test "a second run on the same folder is turned away" with scenarios {
  with_tool(() => {
    write_two_claims()
    set_peer("phone", :slow(10s))
    first = start_command(send_by(:phone))
    wait(1s)
    expect run_command(send_by(:phone)) == CommandResult {
      exit_code: 2,
      stderr: "wholeclaims: another run is already sending this folder\n",
    }

    expect first.wait_for_exit(2m) == 0 and Peers.calls.size == 4
  })
}

test "a disk that fills doesn't stop the phone" with scenarios {
  with_tool(() => {
    write_two_claims()
    set_peer("phone", :slow(10s))
    process = start_command(send_by(:phone))
    wait(1s)
    set_disk_fault(:full)
    expect process.wait_for_exit(2m) == 0 and process.stdout() == both_ready
    expect process.stderr().contains("a later run may send some of door again")
  })
}

test "the two links send at the same time, and only the phone sends optional pictures"
    with scenarios, Peers = FakeOffice { delay_ms: 10_000 } {
  with_tool(() => {
    write_two_claims()
    process = start_command(send_by(:both, 1_000_000))
    expect process.wait_for_exit(35s) == 0 and process.stdout().starts_with(both_ready)
    expect Peers.calls.size == 4 and Peers.calls.has(("phone", "street"))
  })
}

test "the satellite stops at the allowance, which all runs share" with scenarios {
  with_tool(() => {
    write_two_claims()
    for _ in 0..3 {
      result = run_command(send_by(:satellite, room + 100_000))
      expect result.exit_code == 1 and result.stdout.starts_with("Ready for review: 1\n  B\n")
      expect result.stdout.ends_with(" of 667,979\n") and Peers.calls == [("satellite", "door")]
    }

    expect run_command(send_by(:satellite, room + 200_000)).exit_code == 0
    expect run_command("status storm").stdout.contains("Satellite bytes used: 1")
  })
}

test "an allowance in megabytes means millions of bytes" with scenarios {
  with_tool(() => {
    write_claims([])
    command = "SATELLITE_URL={peer_address("satellite")} send storm --allowance 20MB"
    expect run_command(command).stdout.ends_with("Satellite bytes used: 0 of 20,000,000\n")
  })
}

test "an allowance that's lowered below the meter lets nothing through" with scenarios {
  with_tool(() => {
    write_two_claims()
    write_meter(500_000)
    result = run_command(send_by(:satellite, 400_000))
    expect result.exit_code == 1 and result.stdout.ends_with("used: 500,000 of 400,000\n")
    expect Peers.calls.is_empty() and saved_meter() == 500_000
  })
}

test "retries use up the allowance too" with scenarios {
  with_tool(() => {
    write_claims([entry("A", ["roof"], [photo(["roof"], [("roof", 800, 60_000)])])])
    set_peer("satellite", each(:drop, :stall, :status(503)))
    expect run_command(send_by(:satellite, room + 400_000)).exit_code == 1
    expect 180_000 < satellite_bytes() <= 400_000
  })
}

test "a picture that gets no verdict isn't sent again for every optional one"
    with scenarios,
      Peers = FakeOffice { verdicts: Map.of_pairs([("roof", "stored")]), delay_ms: 1000 } {
  with_tool(() => {
    extras = List.filled_by(10, n => photo([], [("street {n}", 800, 50)]))
    write_claims([entry("A", ["roof"], extras + [photo(["roof"], [("roof", 800, 900)])])])
    expect run_command(send_by(:both, 1_000_000)).stdout.contains("got no verdict")
    expect Peers.calls.count(call => call.1 == "roof") == 3 and Peers.judged.size == 11
  })
}

test "a page that's too long is counted, and retried while there's room"
    with scenarios, Peers = FakeOffice { satellite_page: 200_000, delay_ms: 10_000 } {
  with_tool(() => {
    write_two_claims()
    result = run_command(send_by(:both, 1_000_000))
    expect result.exit_code == 0 and result.stdout.starts_with(both_ready)
    expect result.stderr.contains(allowance_news) and not result.stderr.contains("giving up")
    expect Peers.calls.count(call => call.0 == "satellite") == 2
    expect 2 * 200_000 + satellite_bytes() <= saved_meter() <= 700_000
  })
}

test "a garbled reply counts as all the room that was kept for it" with scenarios {
  with_tool(() => {
    write_two_claims()
    result = simulate(
      replay: "cut_short(satellite_reply, 1)",
      () => run_command(send_by(:satellite, 700_000)),
    )
    expect result.exit_code == 1 and room + satellite_bytes() <= saved_meter() <= 700_000
  })
}

test "garbled replies are retried while there's room" with scenarios {
  with_tool(() => {
    write_two_claims()
    result = simulate(
      replay: "cut_short(satellite_reply, 1), cut_short(satellite_reply, 2)",
      () => run_command(send_by(:satellite, 2_000_000)),
    )
    expect result.exit_code == 0 and result.stderr.contains("the satellite is working again")
  })
}

test "the room for a long reply is needed, but isn't counted as used, even after a kill"
    with scenarios {
  with_tool(() => {
    write_two_claims()
    expect run_command(send_by(:satellite, room)).exit_code == 1
    expect Peers.calls.is_empty() and saved_meter() == 0

    set_peer("satellite", :stall)
    process = start_command(send_by(:satellite, 700_000))
    wait(5s)
    process.signal(:kill)
    wait(1s)
    expect 0 < satellite_bytes() <= saved_meter() < 40_000
  })
}

test "an allowance that's too small for a first try is reported" with scenarios {
  with_tool(() => {
    write_ten_claims()
    result = run_command(send_by(:satellite, 120_000))
    expect result.exit_code == 1 and result.stderr == allowance_news and Peers.calls.is_empty()
  })
}

test "bytes that are kept back for a moment aren't blamed on the allowance" with scenarios {
  with_tool(() => {
    write_two_claims()
    set_peer("phone", :down)
    result = run_command(send_by(:both, 715_807))
    expect result.exit_code == 0 and not result.stderr.contains("allowance")
  })
}

test "the allowance is blamed once even if the phone does the rest"
    with scenarios, Peers = FakeOffice { delay_ms: 1000 } {
  with_tool(() => {
    size = each(60_000, 190_000)
    write_claims(
      List.filled_by(10, n => entry("{n}", ["roof"], [photo(["roof"], [("{n}", 800, size)])]))
    )
    result = run_command(send_by(:both, each(0, 600_000, 750_000, 850_000)))
    expect result.exit_code == 0 and result.stderr.count(allowance_news) == 1
  })
}

type Allowance = Int where 500_000 <= it <= 900_000

test "the allowance is blamed once if it leaves work undone, and otherwise never" (
  allowance: Allowance,
  is_failing: Bool,
  has_phone: Bool,
) with scenarios {
  set_time_limit(120s)
  with_tool(() => {
    write_two_claims()
    set_peer("phone", :down, optional: true)
    if is_failing { set_peer("satellite", :status(503), optional: true) }
    links: Links = if has_phone { :both } else { :satellite }
    process = start_command("{send_by(links, allowance)} --battery 1h")
    is_undone = process.wait_for_exit(2h) == 1
    expect process.stderr().count(allowance_news) == if is_undone { 1 } else { 0 }
  })
}

test "one long page doesn't end the satellite"
    with scenarios, Peers = FakeOffice { gateway: [error_page(20_000)] } {
  with_tool(() => {
    write_ten_claims()
    expect run_command(send_by(:satellite)).exit_code == 0
  })
}

test "a satellite that only gets errors uses little, while the phone does everything"
    with scenarios {
  with_tool(() => {
    write_ten_claims()
    set_peer("phone", :slow(2m))
    set_peer("satellite", :status(each(404, 503)), optional: true)
    process = start_command("{send_by(:both, each(600_000, 20_000_000))} --timeout 3m")
    expect process.wait_for_exit(61m) == 0 and saved_meter() <= 3_000_000
  })
}

test "an hour of any errors costs the satellite at most 3 MB" (troubles: [Trouble; 6])
    with scenarios {
  set_time_limit(120s)
  with_tool(() => {
    write_ten_claims()
    set_peer("satellite", troubles[0].response, optional: true)
    _process = start_command(send_by(:satellite))
    for trouble in troubles {
      set_peer("satellite", trouble.response, optional: true)
      wait(10m)
    }

    expect 0 < saved_meter() <= 3_000_000
  })
}

test "only a satellite that has been sending pieces waits for more than 30 s" with scenarios {
  with_tool(() => {
    write_ten_claims()
    (link, trouble, longest) = each(
      (Links.satellite, Trouble.unavailable, 5m),
      (Links.satellite, Trouble.down, 30s),
      (Links.phone, Trouble.unavailable, 30s),
    )
    set_peer(link.name, :status(503))
    process = start_command(send_by(link))
    wait(20m)
    set_peer(link.name, trouble.response)
    wait(20m)
    set_peer(link.name, :ok)
    expect process.wait_for_exit(longest + 2s) == 0
  })
}

test "an answer resets the satellite's wait" with scenarios {
  with_tool(() => {
    write_ten_claims()
    Peers.gateway = List.filled(6, some(error_page(0))) + [none, error_page(0)]
    expect start_command(send_by(:satellite)).wait_for_exit(63s + 1s + 2s) == 0
  })
}

test "the satellite takes over from a phone that's dead" with scenarios {
  with_tool(() => {
    write_claims([entry("A", ["roof"], [photo(["roof"], [("roof", 800, 140_000)])])])
    set_peer("phone", each(:down, :stall, :status(403)))
    expect run_command(send_by(:both, room + 400_000)).exit_code == 0
  })
}

test "a satellite that refuses everything doesn't end the run for a slow phone" with scenarios {
  with_tool(() => {
    write_claims([entry("A", ["roof"], [photo(["roof"], [("roof", 800, 100_000)])])])
    set_peer("phone", :slow(40s))
    set_peer("satellite", :status(404))
    expect start_command(send_by(:both, 5_000_000)).wait_for_exit(5m) == 0
  })
}

type Seconds = Int where 1 <= it < 60  // within the timeout

test "either link gets every claim through, however slowly, while the other refuses everything" (
  is_phone_good: Bool,
  is_404: Bool,
  delay: Seconds,
  sizes: [Pieces; 3],
) with scenarios {
  set_time_limit(120s)
  with_tool(() => {
    photos =
      List.filled_by(3, n => photo(["{n}"], [("file {n}", 800, (sizes[n] - 1) * 65_536 + 50)]))
    write_claims([entry("A", ["0", "1"], copy photos[..2]), entry("B", ["2"], copy photos[2..])])
    (good, bad) = if is_phone_good { ("phone", "satellite") } else { ("satellite", "phone") }
    set_peer(good, :slow(1s * delay))
    set_peer(bad, :status(if is_404 { 404 } else { 500 }), optional: true)
    expect start_command(send_by(:both)).wait_for_exit(1h) == 0
  })
}

test "a picture that's refused on every link that may carry it is still set aside"
    with scenarios, Peers = FakeOffice { refused: ["wide", "street"], delay_ms: 1000 } {
  with_tool(() => {
    write_two_claims()
    command = send_by(each(Links.both, Links.satellite), 2_000_000)
    expect start_command(command).wait_for_exit(10m) == 0
    expect Peers.judged == ["door", "wide-large"] and Peers.calls.size < 25
  })
}

test "nothing goes by satellite unless it can be counted" with scenarios {
  with_tool(() => {
    write_two_claims()
    write_file(meter_file, "\{\"spe")
    expect run_command(send_by(:both, room + 400_000)).stderr.contains("satellite.json is damaged")

    write_meter(0)
    write_file("storm/upload-state/lock", "")
    set_disk_fault(:full)
    expect run_command(send_by(:both, room + 400_000)).exit_code == 0 and satellite_bytes() == 0
  })
}

test "settings that would leave the satellite uncounted are refused" with scenarios {
  with_tool(() => {
    write_two_claims()
    url = "SATELLITE_URL={peer_address("satellite")}"
    for (command, message) in [
      ("PHONE_URL= send storm", "set PHONE_URL, SATELLITE_URL or both"),
      ("{url} send storm", "SATELLITE_URL needs --allowance"),
      ("send storm --allowance 1MB", "--allowance needs SATELLITE_URL"),
      ("{url} send storm --allowance lots", "has to be a size"),
      ("PHONE_URL={peer_address("satellite")}/other {send_by(:both, 1)}", "the same link"),
      ("OFFICE_TOKEN={"x".repeat(2048)} {send_by(:both, 1)}", "over 2048 bytes"),
    ] {
      result = run_command(command)
      expect result.exit_code == 2 and result.stderr.contains(message)
    }

    expect Peers.calls.is_empty()
  })
}

test "when the battery's time is up, it stops and reports" with scenarios {
  with_tool(() => {
    write_two_claims()
    set_peer("phone", :slow(10s))
    process = start_command("{send_by(:phone)} --battery 25s")
    expect process.wait_for_exit(26s) == 1 and process.stdout() == only_b_ready
    expect process.stderr().ends_with("stopped for the battery\n")
  })
}

test "the battery also ends the wait for a link that's down" with scenarios {
  with_tool(() => {
    write_two_claims()
    set_peer("phone", each(:down, :stall))
    set_peer("satellite", :down)
    expect start_command("{send_by(:both, room + 400_000)} --battery 5m").wait_for_exit(301s) == 1
  })
}

test "Ctrl-C stops it, with a report" with scenarios {
  with_tool(() => {
    write_two_claims()
    set_peer("phone", :slow(10s))
    process = start_command(send_by(:phone))
    wait(25s)
    process.signal(:int)
    expect process.wait_for_exit(1s) == 130 and process.stdout() == only_b_ready
    expect process.stderr().ends_with("stopped by a signal\n")
  })
}

test "a run that outlasts a timeout doesn't blame the battery" with scenarios {
  with_tool(() => {
    write_two_claims()
    set_peer("phone", :stall)
    process = start_command("{send_by(:phone)} --battery 1h")
    wait(2m)
    set_peer("phone", :ok)
    expect process.wait_for_exit(5m) == 0 and not process.stderr().contains("battery")
  })
}

// Checks a report against what the office really has.
fn expect_honest(report: Str) {
  if report.contains("\n  A\n") {
    expect Peers.judged.has("wide-large")
    expect Peers.accepted.has(("A", "roof")) and Peers.accepted.has(("A", "wall"))
  }

  if report.contains("\n  B\n") {
    expect Peers.judged.has("door") and Peers.accepted.has(("B", "door"))
  }
}

test "whatever fails, the report is honest, the allowance holds and the next run finishes"
    with scenarios, Peers = FakeOffice { verdicts: Map.of_pairs([("wide", "too_small")]) } {
  set_time_limit(120s)
  with_tool(() => {
    write_two_claims()
    expect_honest(
      simulate(() => run_command("{send_by(:both, room + 250_000)} --battery 10m")).stdout
    )
    expect_honest(run_command("status storm").stdout)

    result = run_command(send_by(:both, room + 250_000))
    expect result.stdout.starts_with(both_ready) and satellite_bytes() <= 250_000
    expect_honest(result.stdout)
  })
}

test "whatever fails, the meter is never below what the satellite has carried" with scenarios {
  set_time_limit(120s)
  with_tool(() => {
    write_two_claims()
    _ = simulate(() => run_command("{send_by(:satellite, room + 200_000)} --battery 10m"))
    scenarios.power_loss()
    expect satellite_bytes() <= saved_meter() <= room + 200_000
  })
}

test "two flaky links still get every claim through" with scenarios {
  set_time_limit(120s)
  with_tool(() => {
    write_two_claims()
    for link in ["phone", "satellite"] { set_peer(link, :flaky(30), optional: true) }
    result = simulate(only: [], () => run_command(send_by(:both, room + 300_000)))
    expect result.stdout.starts_with(both_ready) and satellite_bytes() <= 300_000
  })
}

test "optional pictures don't keep it waiting for a dead phone" with scenarios {
  with_tool(() => {
    write_two_claims()
    set_peer("phone", :down)
    process = start_command(send_by(:both, room + 400_000))
    expect process.wait_for_exit(5m) == 0 and not Peers.judged.has("street")
    expect process.stderr().ends_with("leaving the optional pictures for a later run\n")
  })
}

test "refused optional pictures don't keep the larger ones from being sent"
    with scenarios, Peers = FakeOffice { refused: ["0", "1", "2", "3"] } {
  with_tool(() => {
    write_optional_pictures(6)
    expect run_command(send_by(:phone)).exit_code == 0 and Peers.judged == ["roof", "4", "5"]
  })
}

type Few = Int where 0 <= it <= 12

test "whichever optional pictures are refused, each is sent once a run, with no wait" (
  refused_first: Few,
  is_refused: [Bool; 4],
) with scenarios {
  set_time_limit(120s)
  with_tool(() => {
    refusals = List.filled(refused_first, true) + is_refused
    write_optional_pictures(refusals.size)
    names = List.filled_by(refusals.size, n => "{n}")
    Peers.refused = names.filter(name => refusals[name.to_int() else panic("it's a number")])
    for _ in 0..2 { expect start_command(send_by(:phone)).wait_for_exit(2s) == 0 }
    expect Peers.calls[3..].map(call => call.1) == names + Peers.refused
  })
}

fn retry_after(seconds: Int) -> FakeResponse {
  FakeResponse { status: 503, headers: [("retry-after", "{seconds}")] }
}

test "an hour's Retry-After doesn't hold a finished run"
    with scenarios, Peers = FakeOffice { gateway: [none, none, none, retry_after(3600)] } {
  with_tool(() => {
    write_optional_pictures(6)
    process = start_command("{send_by(:phone)} --battery 40m")
    expect process.wait_for_exit(2s) == 0
    expect process.stderr().ends_with("leaving the optional pictures for a later run\n")
  })
}

test "a wait of over a minute is only sat out for a required picture" with scenarios {
  with_tool(() => {
    write_optional_pictures(2)
    (answered, seconds, has_satellite) = (each(0, 2, 3, 4), each(60, 62, 3600), each(false, true))
    Peers.gateway = List.filled(answered, none) + [retry_after(seconds)]

    // The satellite comes up once the phone has been told to wait.
    set_peer("satellite", :down, optional: true)
    process = start_command(send_by(if has_satellite { :both } else { :phone }))
    wait(100ms)
    set_peer("satellite", :ok, optional: true)

    is_needed = answered < 3 and not has_satellite
    if seconds <= 60 or is_needed {
      expect process.wait_for_exit(1s * (seconds - 1)) is none
      expect process.wait_for_exit(3s) == 0 and Peers.judged.size == 3
    } else {
      expect process.wait_for_exit(3s) == 0 and not Peers.judged.has("1")
    }
  })
}

test "names that mean something in a URL reach the office as they are" with scenarios {
  with_tool(() => {
    odd = photo(["toit/é, &view=+"], [("a b/100%&size=1#?.jpg", 800, 50)])
    dotted = listed_photo([".."], [("./dotted", 800)])
    write_file("storm/dotted", "picture")
    write_claims([entry("..", ["toit/é, &view=+", ".."], [odd, dotted])])
    expect run_command("{send_by(:phone)} --battery 1m").exit_code == 0
    expect Peers.judged == ["a b/100%&size=1#?.jpg", "./dotted"]
    expect Peers.accepted.keys() == [("..", "toit/é, &view=+"), ("..", "..")]
  })
}

const a_lacks = "Not ready: 1\n  A lacks\n    roof at quality"

const a_is_unsent = "{a_lacks} 800: a.jpg has 5 bytes left to send\n"

test "an earlier release's meter is still read" with scenarios {
  with_tool(() => {
    write_claims([roof_claim("A", 5)])
    write_meter(308_237)
    expect run_command("status storm") == CommandResult {
      exit_code: 1,
      stdout: "Ready for review: 0\n{a_is_unsent}Satellite bytes used: 308,237\n",
    }
  })
}

test "an earlier release's acceptance still counts, for its own claim" with scenarios {
  with_tool(() => {
    gone = listed_photo(["roof"], [("b.jpg", 800)])
    write_claims([roof_claim("A", 5), entry("B", ["roof"], [gone])])
    write_answers([saved_answer("B", "b.jpg", :accepted)])
    expect run_command("status storm")
      == CommandResult { exit_code: 1, stdout: "Ready for review: 1\n  B\n{a_is_unsent}" }
  })
}

test "an earlier release's rejection still calls for the larger size" with scenarios {
  with_tool(() => {
    write_claims([
      entry("A", ["roof"], [photo(["roof"], [("a.jpg", 800, 5), ("big.jpg", 1600, 10)])]),
    ])
    scenarios.remove_file("storm/a.jpg")
    write_answers([saved_answer("A", "a.jpg", :too_small)])
    write_meter(19_580)
    larger = "{a_lacks} 800: big.jpg has 10 bytes left to send\n"
    expect run_command("status storm") == CommandResult {
      exit_code: 1,
      stdout: "Ready for review: 0\n{larger}Satellite bytes used: 19,580\n",
    }
  })
}

test "an earlier release's ready claim isn't held back by an unsent optional picture"
    with scenarios {
  with_tool(() => {
    photos = [listed_photo(["roof"], [("a.jpg", 800)]), photo(["yard"], [("o.jpg", 800, 3)])]
    write_claims([entry("A", ["roof"], photos)])
    write_answers([saved_answer("A", "a.jpg", :accepted)])
    expect run_command("status storm")
      == CommandResult { stdout: "Ready for review: 1\n  A\nNot ready: 0\n" }
  })
}

test "an earlier release's acceptance doesn't cover an emptied file of another quality"
    with scenarios {
  with_tool(() => {
    emptied = photo(["roof"], [("a.jpg", 1600, 0)])
    write_claims([Entry { id: "A", needs: Map.of_pairs([("roof", 1600)]), photos: [emptied] }])
    write_answers([saved_answer("A", "a.jpg", :accepted)])
    expect run_command("status storm") == CommandResult {
      exit_code: 1,
      stdout: "Ready for review: 0\n{a_lacks} 1600: a.jpg can't be read (it's empty)\n",
    }
  })
}

test "status refuses a damaged meter" with scenarios {
  with_tool(() => {
    write_claims([roof_claim("A", 5)])
    damage_meter()
    result = run_command("status storm")
    expect result.exit_code == 2 and result.stdout == "" and result.stderr.contains("damaged")
  })
}

fn kept_failing(n: Int) -> Text {
  "  H-{n} lacks\n    roof at quality 800: {n}.jpg kept failing while other pictures got through\n"
}

test "a picture that always gets a 502 or a dropped connection holds up no other claim"
    with scenarios, Peers = FakeOffice { failing: ["0.jpg"] } {
  set_time_limit(120s)
  with_tool(() => {
    write_ten_claims()
    Peers.failure = FakeResponse { status: each(502, 0) }
    process = start_command(send_by(each(Links.all)))
    expect process.wait_for_exit(2m) == 1 and process.stdout().starts_with("Ready for review: 9\n")
    expect process.stdout().contains(kept_failing(0))
    expect Peers.calls.count(call => call.1 == "0.jpg") <= 20

    // It's only left for this run.
    Peers.failing = []
    expect run_command(send_by(:phone)).exit_code == 0
  })
}

test "failing pictures are set aside however many there are" with scenarios {
  set_time_limit(120s)
  with_tool(() => {
    write_ten_claims()
    count = each(2, 5, 9)
    Peers.failing = List.filled_by(count, n => "{n}.jpg")
    process = start_command(send_by(each(Links.phone, Links.both)))
    expect process.wait_for_exit(1h) == 1
    expect process.stdout().starts_with("Ready for review: {10 - count}\n")
    for n in 0..count { expect process.stdout().contains(kept_failing(n)) }
  })
}

test "a failing picture gives way to another size or photograph, and the run ends"
    with scenarios, Peers = FakeOffice { failing: ["small"] } {
  with_tool(() => {
    small = ("small", 800, 50)
    large = ("large", 1600, each(100, 190_000))
    photos: List<Photo> = if each(true, false) {
      [photo(["roof"], [small, large])]
    } else {
      [photo(["roof"], [small]), photo(["roof"], [large])]
    }

    write_claims([entry("A", ["roof"], photos)])
    expect start_command(send_by(:phone)).wait_for_exit(2m) == 0 and Peers.judged == ["large"]
  })
}

test "with nothing else to try, a failing picture is retried for as long as it takes"
    with scenarios, Peers = FakeOffice { failing: ["roof"] } {
  with_tool(() => {
    write_optional_pictures(2)
    process = start_command(send_by(:phone))
    wait(20m)
    expect process.exit_code() is none and Peers.calls.all(call => call.1 == "roof")
    Peers.failing = []
    expect process.wait_for_exit(32s) == 0
  })
}

test "whichever pictures can't get through, every claim that can do without them becomes ready" (
  claims: [Evidence; 4],
  failure: Failure,
  links: Links,
) with scenarios {
  set_time_limit(120s)
  with_tool(() => {
    Peers.failure = failure.response
    write_evidence(claims)
    process = start_command("{send_by(links)} --battery 3h")
    expect process.wait_for_exit(4h) is not none
    for n, evidence in claims {
      expect process.stdout().contains("\n  {n}\n") == evidence.fates.has(:taken)
    }
  })
}

test "after an outage the nearest claim goes on, with a piece at most out of turn on each link" (
  length: Minutes,
  trouble: Trouble,
  links: Links,
) with scenarios {
  set_time_limit(120s)
  if trouble is :not_found { return }  // That's a refusal.
  with_tool(() => {
    write_claims(List.filled_by(3, n => {
      size = 190_000 + n * 140_000
      entry("{n}", ["roof"], [photo(["roof"], [("{n}", 800, size), ("large", 1600, 700_000)])])
    }))

    for link in ["phone", "satellite"] { set_peer(link, trouble.response, optional: true) }
    process = start_command(send_by(links))
    wait(1m * length)
    for link in ["phone", "satellite"] { set_peer(link, :ok, optional: true) }
    expect process.wait_for_exit(7m) == 0 and Peers.judged == ["0", "1", "2"]

    last = Peers.calls.find_last_where(call => call.1 == "0") else panic("it was judged")
    early = Peers.calls[..last].filter(call => call.1 != "0")
    for link in ["phone", "satellite"] { expect early.count(call => call.0 == link) <= 1 }
  })
}

test "the report marks urgent claims" with scenarios {
  with_tool(() => {
    write_claims([roof_claim("A", 5), urgent(ready_claim()), urgent(roof_claim("B", 9))])
    expect run_command("status storm") == CommandResult {
      exit_code: 1,
      stdout: """
        Ready for review: 1
          R (urgent)
        Not ready: 2
          A lacks
            roof at quality 800: a.jpg has 5 bytes left to send
          B (urgent) lacks
            roof at quality 800: b.jpg has 9 bytes left to send

        """,
    }
  })
}

test "a mistaken mark is refused by name" with scenarios {
  with_tool(() => {
    listed = json.encode(Manifest { claims: [urgent(roof_claim("A", 5))] })
    write_file("storm/claims.json", listed.replace("true", `"yes"`))
    result = run_command("status storm")
    expect result.exit_code == 2 and result.stdout == "" and result.stderr.contains("urgent")
  })
}

test "marking or unmarking a claim resends nothing" with scenarios {
  with_tool(() => {
    plain = roof_claim("A", 70_000)
    set_peer("phone", :slow(10s))
    write_claims([plain])
    expect run_command("{send_by(:phone)} --battery 15s").exit_code == 1
    wait(1m)
    write_claims([urgent(plain)])
    expect run_command(send_by(:phone)).stdout
      == "Ready for review: 1\n  A (urgent)\nNot ready: 0\n"
    write_claims([plain])
    expect run_command(send_by(:phone)).stdout == "Ready for review: 1\n  A\nNot ready: 0\n"

    // Only the piece that the battery broke off went twice.
    expect Peers.calls.size == 3
  })
}

test "either link sends an urgent claim before a smaller one" with scenarios {
  with_tool(() => {
    write_claims([roof_claim("A", 50), urgent(roof_claim("B", 70_000))])
    expect run_command(send_by(each(Links.phone, Links.satellite))).exit_code == 0
    expect Peers.calls.map(call => call.1) == ["b.jpg", "b.jpg", "a.jpg"]
  })
}

test "the plan has each claim under one heading" with scenarios {
  with_tool(() => {
    walls = [
      photo(["roof"], [("b1.jpg", 800, 700)]),
      photo(["wall"], [("b2.jpg", 800, 600)]),
      photo(["roof", "wall"], [("b3.jpg", 800, 1200)]),
    ]
    write_claims([
      roof_claim("Z", 20),
      roof_claim("A", 20),
      entry("C", ["roof", "meter"], [photo(["roof"], [("c.jpg", 800, 3)])]),
      urgent(entry("B", ["roof", "wall"], walls)),
      urgent(ready_claim()),
      entry("E", ["roof"], [photo(["roof"], [("e-small.jpg", 800, 100), ("e.jpg", 4000, 50)])]),
      Entry { ..urgent(roof_claim("D", 4)), needs: Map.of_pairs([("roof", 1600)]) },
      roof_claim("S", 7),
    ])
    scenarios.remove_file("storm/e-small.jpg")
    write_answers([
      saved_answer("R", "r.jpg", :accepted),
      saved_answer("E", "e-small.jpg", :too_small),
    ])
    expect run_command("PHONE_URL= plan storm") == CommandResult {
      exit_code: 1,
      stdout: """
        Ready for review: 1
        To send: 5
          B (urgent): 1,200 bytes
          S: 7 bytes
          Z: 20 bytes
          A: 20 bytes
          E: 50 bytes
        Can't be completed: 2
          C
            meter at quality 800: no photograph shows it
          D (urgent)
            roof at quality 1600: d.jpg only has quality 800
        Allowance for the urgent claims: 1MB
        Allowance for all: 1MB

        """,
    }
  })
}

test "the plan shows what's beyond the allowance" with scenarios {
  with_tool(() => {
    write_one_large_urgent_claim()
    (small, large) = ("  B: 5 bytes\n  A: 9 bytes\n", "  U (urgent): 30,000 bytes\n")
    end = "Can't be completed: 0\nAllowance for the urgent claims: 1MB\nAllowance for all: 1MB\n"
    expect run_command("plan storm --allowance 640KB") == CommandResult {
      exit_code: 1,
      stdout: "Ready for review: 0\nTo send: 2\n{small}Beyond the allowance: 1\n{large}{end}",
    }

    expect run_command("plan storm --allowance 1MB") == CommandResult {
      stdout: "Ready for review: 0\nTo send: 3\n{large}{small}Beyond the allowance: 0\n{end}",
    }

    expect Peers.calls.is_empty() and scenarios.read_file("storm/upload-state/lock") is none
  })
}

test "earlier runs count against the plan's allowance" with scenarios {
  with_tool(() => {
    write_claims([roof_claim("A", 5)])
    write_meter(4_500_000)
    expect run_command("plan storm --allowance {each("5MB", "1MB", "0")}") == CommandResult {
      exit_code: 1,
      stdout: """
        Ready for review: 0
        To send: 0
        Beyond the allowance: 1
          A: 5 bytes
        Can't be completed: 0
        Allowance for all: 6MB

        """,
    }
  })
}

test "the plan's least allowance is only rounded up past a whole number of MB" with scenarios {
  with_tool(() => {
    write_claims([roof_claim("A", 5)])
    over = each(0, 1)
    most = 38_323  // for its one try
    write_meter(2_000_000 - room - most + over)
    result = run_command("plan storm --allowance 2MB")
    expect result.exit_code == over and result.stdout.ends_with("for all: {2 + over}MB\n")
  })
}

test "a plan with nothing to send names no allowance" with scenarios {
  with_tool(() => {
    write_claims([urgent(ready_claim())])
    write_meter(80_000)
    expect run_command("plan storm")
      == CommandResult { stdout: "Ready for review: 1\nTo send: 0\nCan't be completed: 0\n" }
  })
}

test "a plan ends with 2 for a bad allowance or folder, and with 3 if nobody gets it"
    with scenarios {
  with_tool(() => {
    write_claims([roof_claim("A", 5)])
    process = start_command("plan storm")
    process.close_output()
    expect process.wait_for_exit(1m) == 3

    damage_meter()
    for (command, message) in [
      ("plan storm --allowance plenty", "allowance"),
      ("plan calm", "no such file"),
      ("plan storm", "damaged"),
    ] {
      result = run_command(command)
      expect result.exit_code == 2 and result.stdout == "" and result.stderr.contains(message)
    }
  })
}

test "a plan works during a send" with scenarios {
  with_tool(() => {
    write_two_claims()
    set_peer("phone", :slow(10s))
    process = start_command(send_by(:phone))
    wait(25s)
    result = run_command("plan storm")
    expect result.exit_code == 0
    expect result.stdout.starts_with("Ready for review: 1\nTo send: 1\n  A: 4,464 bytes\n")
    expect process.wait_for_exit(1m) == 0 and Peers.calls.size == 4
  })
}

test "alone, the satellite spends nothing on a claim that it can't finish" with scenarios {
  with_tool(() => {
    write_one_large_urgent_claim()
    set_peer("phone", each(:down, :stall, :status(401), :status(503)), optional: true)
    process = start_command("{send_by(each(Links.both, Links.satellite), 640_000)} --battery 10m")
    expect process.wait_for_exit(11m) == 1 and process.stderr().count(allowance_news) == 1
    expect Peers.calls.filter(call => call.0 == "satellite").map(call => call.1)
      == ["b.jpg", "a.jpg"]
  })
}

test "the satellite helps a working phone with a claim that it couldn't finish"
    with scenarios, Peers = FakeOffice { delay_ms: 1000 } {
  with_tool(() => {
    write_claims([roof_claim("A", 500_000)])
    expect run_command(send_by(:both, room + 200_000)).exit_code == 0
    expect Peers.calls[0].0 == "phone"
    expect Peers.calls.count(call => call.0 == "satellite") == 2
  })
}

test "a loss can turn the satellite to a claim that it can still finish"
    with scenarios, Peers = FakeOffice { gateway: [FakeResponse { status: 0 }] } {
  with_tool(() => {
    write_claims([urgent(roof_claim("U", 130_000)), roof_claim("A", 60_000)])
    expect run_command(send_by(:satellite, room + 220_000)).exit_code == 1
    expect Peers.calls.map(call => call.1) == ["u.jpg", "a.jpg"] and Peers.judged == ["a.jpg"]
  })
}

test "a rejection can turn the satellite to a claim that was beyond the allowance"
    with scenarios, Peers = FakeOffice { verdicts: Map.of_pairs([("t1", "unusable")]) } {
  with_tool(() => {
    photos = [photo(["roof"], [("t1", 800, 50)]), photo(["wall"], [("t2", 800, 100_000)])]
    write_claims([
      urgent(entry("T", ["roof", "wall"], photos)),
      urgent(roof_claim("U", 150_000)),
      roof_claim("A", 60_000),
    ])
    expect run_command("plan storm --allowance {room + 250_000}").stdout
      .contains("allowance: 1\n  U")
    expect run_command(send_by(:satellite, room + 250_000)).exit_code == 1
    expect Peers.calls.map(call => call.1) == ["t1", "u.jpg", "u.jpg", "u.jpg"]
  })
}

// The office has all of T's picture once S has sent it, so T takes one piece in place of three.
// (The fake office closes each connection, so test/kept_plan.py has the cases where less is saved.)
test "what a run saves only goes on an urgent claim if the planned ones still fit" with scenarios {
  with_tool(() => {
    fence = photo(["fence"], [("fence", 800, 196_608)])
    write_claims([
      urgent(entry("S", ["fence"], [fence])),
      urgent(entry("T", ["fence"], [fence])),
      urgent(roof_claim("U", 200_000)),
      roof_claim("A", 20_000),
    ])
    (budget, order) = each((630_000, "STA"), (715_000, "STUA"))
    expect run_command("plan storm --allowance {room + budget}").stdout
      .contains("  A: 20,000 bytes\nBeyond the allowance: 1\n  U")

    told = run_command(send_by(:satellite, room + budget)).stderr.lines()
    expect told
        .filter_map(line => line.strip_suffix(" is ready for review")?.last_bytes(1))
        .join("")
      == order
  })
}

test "a picture that was set aside doesn't wait for a claim that's beyond the allowance"
    with scenarios,
      Peers = FakeOffice { gateway: List.filled(3, some(FakeResponse { status: 500 })) } {
  with_tool(() => {
    write_claims([roof_claim("A", 50), roof_claim("B", 500_000)])
    set_peer("phone", :down, optional: true)
    command = "{send_by(each(Links.both, Links.satellite), room + 200_000)} --battery 5m"
    expect start_command(command).wait_for_exit(6m) == 1 and Peers.judged == ["a.jpg"]
  })
}

test "a picture stays aside, with its reason, if the allowance couldn't finish it either"
    with scenarios, Peers = FakeOffice { refused: ["a.jpg"] } {
  with_tool(() => {
    write_claims([roof_claim("A", 50), roof_claim("B", 500_000)])
    result = run_command(send_by(:satellite, room + 80_000))
    expect result.stdout.contains("a.jpg was refused with HTTP status 415")
  })
}

fn starting_again(lines: Str) -> CommandResult {
  CommandResult { stdout: "Starting again:\n{lines}" }
}

test "resend starts one claim again, even if its accepted file has been removed" with scenarios {
  with_tool(() => {
    sizes = photo(["roof"], [("a.jpg", 800, 100), ("big.jpg", 1600, 10)])
    write_claims([entry("A", ["roof"], [sizes]), roof_claim("B", 100)])
    for file in ["a.jpg", "b.jpg"] { scenarios.remove_file("storm/{file}") }
    write_answers([saved_answer("A", "a.jpg", :accepted), saved_answer("B", "b.jpg", :accepted)])
    lines = "  A lacks\n    roof at quality 800: big.jpg has 10 bytes left to send\n"
    expect run_command("PHONE_URL= resend storm A") == starting_again(lines)
    expect run_command("status storm")
      == CommandResult { exit_code: 1, stdout: "Ready for review: 1\n  B\nNot ready: 1\n{lines}" }

    expect run_command("resend storm A") == starting_again(lines)
    expect run_command("plan storm") == CommandResult {
      stdout: """
        Ready for review: 1
        To send: 1
          A: 10 bytes
        Can't be completed: 0
        Allowance for all: 1MB

        """,
    }

    expect Peers.calls.is_empty()
  })
}

test "resend matches the id exactly, and leaves a claim that uses the same file" with scenarios {
  with_tool(() => {
    fence = listed_photo(["fence"], [("fence.jpg", 800)])
    write_claims([
      urgent(entry("H-1", ["fence", "roof"], [fence, photo(["roof"], [("r.jpg", 800, 7)])])),
      entry("H-10", ["fence"], [fence]),
    ])
    write_answers(["H-1", "H-10"].map(id => saved_answer(id, "fence.jpg", :accepted, shows: [
      "fence",
    ])))
    lines = """
        H-1 (urgent) lacks
          fence at quality 800: fence.jpg can't be read (it's missing)
          roof at quality 800: r.jpg has 7 bytes left to send

      """
    expect run_command("resend storm H-1") == starting_again(lines)
    expect run_command("resend storm h-10")
      == CommandResult { exit_code: 2, stderr: "wholeclaims: no claim has the id h-10\n" }
    expect run_command("status storm") == CommandResult {
      exit_code: 1,
      stdout: "Ready for review: 1\n  H-10\nNot ready: 1\n{lines}",
    }
  })
}

test "resend takes a claim that was never sent, whatever its id" with scenarios {
  with_tool(() => {
    id = each("B", "-north", "toit/é")
    write_claims([roof_claim("A", 5), urgent(Entry { ..roof_claim("B", 9), id })])
    expect run_command("resend storm {id}") == starting_again(
      "  {id} (urgent) lacks\n    roof at quality 800: b.jpg has 9 bytes left to send\n"
    )
  })
}

test "after each resend, one send carries all of that claim and no other" with scenarios {
  with_tool(() => {
    write_two_claims()
    expect run_command(send_by(:phone)).stdout == both_ready
    for _ in 0..2 {
      forget_everything()
      expect run_command("resend storm A").exit_code == 0
      for _ in 0..2 { expect run_command(send_by(:phone)).stdout == both_ready }
      expect Peers.calls.map(call => call.1) == ["wide", "wide", "street"]
    }
  })
}

test "resend takes a partly sent picture from its beginning, for that claim alone" with scenarios {
  with_tool(() => {
    write_two_claims()
    set_peer("phone", :slow(10s))
    expect run_command("{send_by(:phone)} --battery 25s").stdout == only_b_ready
    expect run_command("resend storm B").exit_code == 0
    expect run_command("status storm").stdout.contains("wide has 4,464 bytes left")
    expect run_command("resend storm A").stdout.contains("wide has 70,000 bytes left")
    expect run_command("status storm").stdout.contains("wide has 70,000 bytes left")
  })
}

test "resend brings back neither a rejected picture nor the satellite's bytes"
    with scenarios, Peers = FakeOffice { verdicts: Map.of_pairs([("wide", "too_small")]) } {
  with_tool(() => {
    write_two_claims()
    expect run_command(send_by(:satellite)).exit_code == 0
    spent = saved_meter()
    forget_everything()
    expect run_command("resend storm A").stdout.contains("wide-large has 80,000 bytes left")
    expect saved_meter() == spent
    expect run_command(send_by(:satellite)).exit_code == 0
    expect Peers.calls.map(call => call.1) == ["wide-large", "wide-large"]
  })
}

// Both claims are ready, and they share a file. A also has one of its own, and an optional one.
fn send_claims_that_share_a_file() {
  fence = photo(["fence"], [("fence", 800, 50)])
  others = [photo(["roof"], [("roof", 800, 60)]), photo([], [("street", 800, 70)])]
  write_claims([entry("A", ["fence", "roof"], others + [fence]), entry("B", ["fence"], [fence])])
  expect run_command(send_by(:phone)).stdout == both_ready
}

type Obstacle = no_folder | no_claim | bad_claims | damaged_meter | full_disk | failing_disk

test "a resend that's refused leaves every claim as it stood" with scenarios {
  with_tool(() => {
    send_claims_that_share_a_file()
    before = scenarios.read_file(journal_file)
    (command, message): (Str, Str) = match each(Obstacle.all) {
      :no_folder => ("resend calm A", "no such file")
      :no_claim => ("resend storm AB", "no claim has the id AB")
      :bad_claims => {
        write_claims([roof_claim("A", 5), roof_claim("B", 5), roof_claim("B", 5)])
        ("resend storm A", "listed twice")
      }
      :damaged_meter => {
        damage_meter()
        ("resend storm A", "damaged")
      }
      :full_disk => {
        set_disk_fault(:full)
        ("resend storm A", "the change can't be saved: ")
      }
      :failing_disk => {
        set_disk_fault(:error_after(each(0, 1)))
        ("resend storm A", "upload-state")
      }
    }

    result = run_command(command)
    expect result.exit_code == 2 and result.stdout == "" and result.stderr.contains(message)
    expect scenarios.read_file(journal_file) == before
  })
}

test "a resend is turned away during a send" with scenarios {
  with_tool(() => {
    write_two_claims()
    set_peer("phone", :slow(10s))
    process = start_command(send_by(:phone))
    wait(15s)
    expect run_command("resend storm B") == CommandResult {
      exit_code: 2,
      stderr: "wholeclaims: another run is already sending this folder\n",
    }

    expect process.wait_for_exit(2m) == 0 and run_command("status storm").stdout == both_ready
  })
}

test "a resend whose output is lost ends with 3, and has still happened" with scenarios {
  with_tool(() => {
    send_claims_that_share_a_file()
    process = start_command("resend storm A")
    process.close_output()
    expect process.wait_for_exit(1m) == 3
    expect run_command("status storm").stdout.starts_with("Ready for review: 1\n  B\n")
  })
}

test "a resend happens wholly or not at all, even after a torn line" with scenarios {
  set_time_limit(120s)
  with_tool(() => {
    send_claims_that_share_a_file()
    saved = scenarios.read_file(journal_file) else panic("it was written")
    write_file(journal_file, saved + each("", `{"subject":{"cla`))
    scenarios.check_all_or_nothing("resend storm A", reads: ["status storm"])
  })
}

test "whatever fails, a resend that prints lasts, and one that's refused changes nothing"
    with scenarios {
  set_time_limit(120s)
  with_tool(() => {
    send_claims_that_share_a_file()
    result = simulate(() => run_command("resend storm A"))
    if each(true, false) { scenarios.power_loss() }
    restarted = """
      Ready for review: 1
        B
      Not ready: 1
        A lacks
          fence at quality 800: fence has 50 bytes left to send
          roof at quality 800: roof has 60 bytes left to send

      """
    now = run_command("status storm").stdout
    expect now == both_ready or now == restarted
    if result.stdout != "" { expect now == restarted }
    if result.exit_code == 2 and not result.stderr.contains(not_undone) { expect now == both_ready }
  })
}

const not_undone = "can't be saved, and may not have been undone"

test "a resend only warns that it may have happened if the disk refuses to undo it" with scenarios {
  with_tool(() => {
    send_claims_that_share_a_file()
    is_stuck = each(false, true)
    cut = if is_stuck { ", error(Disk.truncate_and_reopen, 1, failed(other))" } else { "" }
    result = simulate(
      replay: "error(Disk.sync_yielding, 3, failed(other)){cut}",
      () => run_command("resend storm A"),
    )
    expect result.exit_code == 2 and result.stderr.contains(not_undone) == is_stuck
    scenarios.power_loss()
    expect (run_command("status storm").stdout == both_ready) != is_stuck
  })
}

test "a resend can run at the same time as another command" with scenarios {
  set_time_limit(120s)
  with_tool(() => {
    send_claims_that_share_a_file()
    (other, busy): (Str, List<Text>) =
      each(("resend storm B", []), ("status storm", []), ("send storm", ["already sending"]))
    scenarios.check_concurrent("resend storm A", other, reads: ["status storm"], busy: busy)
  })
}

const changed_news = "wholeclaims: claims.json changed during the run\n"

test "a view that's added to a claim during the run is reported as lacking" with scenarios {
  with_tool(() => {
    listed = roof_claim("A", 100)
    write_claims([listed])
    set_peer("phone", :slow(10s))
    process = start_command(send_by(:phone))
    wait(5s)
    write_claims([entry("A", ["roof", "wall"], listed.photos)])
    expect process.wait_for_exit(1m) == 1 and process.stderr().ends_with(changed_news)
    expect process.stdout() == """
      Ready for review: 0
      Not ready: 1
        A lacks
          wall at quality 800: no photograph shows it

      """
    expect run_command("status storm") == CommandResult { exit_code: 1, stdout: process.stdout() }
  })
}

test "a claims.json that's left half written during the run ends it with 2" with scenarios {
  with_tool(() => {
    write_claims([roof_claim("A", 100)])
    set_peer("phone", :slow(10s))
    process = start_command(send_by(:phone))
    wait(5s)
    write_file("storm/claims.json", `{"claims": [{"id": "A", "needs": {"roof": 800, "wa`)
    expect process.wait_for_exit(1m) == 2 and process.stdout() == ""

    status = run_command("status storm")
    expect status.exit_code == 2 and status.stdout == "" and status.stderr.contains("claims.json")
    expect process.stderr().ends_with(changed_news + status.stderr)
  })
}

// What may happen to claims.json. The first two leave its bytes as they were.
type Edit =
  | nothing
  | saved_again
  | spacing
  | more_views
  | fewer_views
  | higher_quality
  | new_claim
  | dropped_claim
  | new_id
  | new_mark
  | no_photographs
  | torn
  | removed

fn edit_claims(change: Edit) {
  text = scenarios.read_file("storm/claims.json") else panic("it was written")
  var claims = manifest.parse(text.bytes).claims
  match change {
    :nothing => return
    :saved_again => {}
    :spacing => return write_file("storm/claims.json", "{text}\n")
    :more_views => claims[1].needs["step"] = 800
    :fewer_views => _ = claims[0].needs.swap_remove("wall")
    :higher_quality => claims[1].needs["door"] = 801
    :new_claim => claims.push(roof_claim("C", 5))
    :dropped_claim => _ = claims.remove(0)
    :new_id => claims[1].id = "D"
    :new_mark => claims[0].urgent = true
    :no_photographs => claims[1].photos = []
    :torn => return write_file("storm/claims.json", text.first_bytes(40))
    :removed => return scenarios.remove_file("storm/claims.json")
  }

  write_claims(claims)
}

fn without_meter(report: Str) -> Text { report.cut_text("Satellite bytes used").0 }

type Stop = finished | battery | signal

type Second = Int where 1 <= it <= 14

test "however claims.json is edited and the run ends, it reports what status then does" (
  change: Edit,
  at: Second,
  stop: Stop,
  links: Links,
) with scenarios, Peers = FakeOffice { delay_ms: 10_000 } {
  set_time_limit(120s)
  with_tool(() => {
    write_two_claims()
    process = start_command(send_by(links) + if stop is :battery { " --battery 15s" } else { "" })
    wait(1s * at)
    edit_claims(change)
    if stop is :signal { process.signal(:int) }
    code = process.wait_for_exit(2m)

    status = run_command("status storm")
    expect without_meter(process.stdout()) == without_meter(status.stdout)
    expect code == if stop is :signal { 130 } else { status.exit_code }
    expect process.stderr().ends_with(status.stderr)
    expect process.stderr().contains(changed_news) == (change is not :nothing | :saved_again)
  })
}

// A claim like the demo's, with two photographs of each view in this many sizes.
fn claim_with_choices(id: Str, views: [Str], size_count: Size, least: Int) -> Entry {
  photos = views.flat_map(
    view => ["a", "b"]
      .map(shot => {
        names = List.filled_by(size_count, n => "{id}/{view}-{shot}-{n}")
        photo([view], List.filled_by(size_count, n => (names[n][..], 800 + n, least + n)))
      })
      .map(each => each)
  )
  entry(id, views, photos)
}

fn files_of(listed: Entry) -> List<Text> {
  listed.photos.flat_map(each => each.sizes).map(size => "{size.file}")
}

fn ready_count(news: Str) -> Int { news.count(" is ready for review\n") }

test "an urgent claim that only gets 404s holds the others up for under two minutes"
    with scenarios, Peers = FakeOffice { failure: FakeResponse { status: 404 } } {
  with_tool(() => {
    claims = List.filled_by(5, n => claim_with_choices("H-00{n + 1}", ["roof", "wall"], 3, 900))
    write_claims([urgent(claims[0])] + claims[1..])
    Peers.failing = files_of(claims[0])
    link = each(Links.phone, Links.satellite)
    process = start_command(send_by(link))
    wait(2m)
    expect ready_count(process.stderr()) == 4
    expect process.stderr().count(
      "wholeclaims: H-001: 6 refusals in a row by {link.name} (HTTP status 404), so others go first\n"
    ) == 1

    // It's still being tried.
    Peers.failing = []
    expect process.wait_for_exit(5m) == 0
  })
}

type Choices = Int where 1 <= it <= 3

test "whatever a refused claim has to offer, the others are ready within two minutes" (
  size_count: Choices,
  view_count: Choices,
  is_urgent: Bool,
  is_404: Bool,
  links: Links,
) with scenarios {
  set_time_limit(120s)
  with_tool(() => {
    refused = claim_with_choices("R", ["roof", "wall", "door"][..view_count], size_count, 50)
    write_claims([
      Entry { ..refused, urgent: is_urgent },
      roof_claim("A", 70_000),
      roof_claim("B", 900),
    ])
    Peers.failing = files_of(refused)
    Peers.failure = FakeResponse { status: if is_404 { 404 } else { 500 } }
    process = start_command(send_by(links))
    wait(2m)
    expect ready_count(process.stderr()) == 2
  })
}

test "a phone URL that only gives 404s gets no claim given up that the satellite hasn't tried"
    with scenarios, Peers = FakeOffice { failing: ["a.jpg", "c.jpg"] } {
  with_tool(() => {
    write_claims([roof_claim("A", 10_000), roof_claim("C", 10_000), roof_claim("B", 50_000)])
    Peers.failure = Failure.timeout.response
    set_peer("phone", :status(404))
    result = simulate(only: [], () => run_command("{send_by(:both, 50_000_000)} --battery 9m"))
    expect result.stdout.starts_with("Ready for review: 1\n  B\n")
  })
}

test "a satellite URL that only gives 404s doesn't end the run during a minute of 502s by phone"
    with scenarios {
  with_tool(() => {
    write_claims([roof_claim("A", 10_000)])
    set_peer("satellite", :status(404))
    set_peer("phone", :status(502))
    process = start_command(send_by(:both, 50_000_000))
    wait(1m)
    set_peer("phone", :ok)
    expect process.wait_for_exit(1m) == 0
  })
}

test "a link that never works costs no claim that the other could send after an outage" (
  claims: [Evidence; 2],
  is_phone_good: Bool,
  lasting: Trouble,
  outage: Trouble,
  length: Minutes,
) with scenarios {
  set_time_limit(120s)
  with_tool(() => {
    write_evidence(claims)
    (good, bad) = if is_phone_good { ("phone", "satellite") } else { ("satellite", "phone") }
    set_peer(bad, lasting.response, optional: true)

    // A refusal isn't an outage, so that stands for none.
    if outage is not :not_found { set_peer(good, outage.response, optional: true) }
    process = start_command("{send_by(:both, 50_000_000)} --battery 3h")
    wait(1m * length)
    set_peer(good, :ok, optional: true)
    expect process.wait_for_exit(4h) is not none
    for n, evidence in claims {
      expect process.stdout().contains("\n  {n}\n") == evidence.fates.has(:taken)
    }
  })
}

test "after resend, a size that was accepted is sent again though a larger one was rejected"
    with scenarios {
  with_tool(() => {
    Peers.verdicts["big.jpg"] = each("unusable", "too_small")
    both = photo(["roof", "wall"], [("small.jpg", 800, 100), ("big.jpg", 1600, 900)])
    var listed = entry("A", ["roof"], [both])
    write_claims([listed])
    expect run_command(send_by(:phone)).exit_code == 0

    listed.needs["wall"] = 1600
    listed.photos.push(photo(["wall"], [("w.jpg", 1600, 1000)]))
    write_claims([listed])
    expect run_command(send_by(:phone)).exit_code == 0
    expect Peers.judged == ["small.jpg", "big.jpg", "w.jpg"]

    forget_everything()
    lines = """
        A lacks
          roof at quality 800: small.jpg has 100 bytes left to send
          wall at quality 1600: w.jpg has 1,000 bytes left to send

      """
    expect run_command("resend storm A") == starting_again(lines)
    expect run_command("status storm").stdout.ends_with(lines)
    expect run_command("plan storm").stdout.contains("To send: 1\n  A: 1,100 bytes\n")
    expect run_command(send_by(:phone)).exit_code == 0
    expect Peers.calls.map(call => call.1) == ["small.jpg", "w.jpg"]
  })
}

test "after resend, a size that was never judged stays ruled out" with scenarios {
  with_tool(() => {
    sizes = [("small.jpg", 800), ("medium.jpg", 1200), ("big.jpg", 1600)]
    photos = [listed_photo(["roof", "wall"], sizes), listed_photo(["wall"], [("w.jpg", 1600)])]
    write_claims([Entry { id: "A", needs: Map.of_pairs([("roof", 800), ("wall", 1600)]), photos }])
    write_file("storm/medium.jpg", "12345")
    write_answers([
      saved_answer("A", "small.jpg", :accepted, 800, ["roof", "wall"]),
      saved_answer("A", "big.jpg", :unusable, 1600, ["roof", "wall"]),
      saved_answer("A", "w.jpg", :accepted, 1600, ["wall"]),
    ])
    expect run_command("status storm")
      == CommandResult { stdout: "Ready for review: 1\n  A\nNot ready: 0\n" }
    expect run_command("resend storm A") == starting_again("""
        A lacks
          roof at quality 800: small.jpg can't be read (it's missing); medium.jpg is ruled out by the rejection of another size; big.jpg was rejected as unusable
          wall at quality 1600: small.jpg only has quality 800; medium.jpg only has quality 1200; big.jpg was rejected as unusable; w.jpg can't be read (it's missing)

      """)
  })
}

test "an acceptance doesn't spare a file that has since changed, or been rejected" with scenarios {
  with_tool(() => {
    accepted = saved_answer("A", "small.jpg", :accepted)
    var sizes: List<(Str, Int)> = [("small.jpg", 800)]
    reason = if each(true, false) {
      sizes.push(("big.jpg", 1600))
      write_file("storm/small.jpg", "1234567")
      write_answers([accepted, saved_answer("A", "big.jpg", :too_small, 1600)])
      "is ruled out by the rejection of another size; big.jpg was rejected as too small"
    } else {
      rejected = saved_answer("A", "small.jpg", :unusable)
      write_answers([accepted, "\{\"started_again\":\"A\"\}\n", rejected])
      "was rejected as unusable"
    }

    write_claims([entry("A", ["roof"], [listed_photo(["roof"], sizes)])])
    expect run_command("resend storm A")
      == starting_again("  A lacks\n    roof at quality 800: small.jpg {reason}\n")
  })
}
