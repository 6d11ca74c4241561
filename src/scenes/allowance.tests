// Satellite bytes never exceed the allowance, and the adjuster is told if it holds a claim back.
import server/scenarios {
  Peers, peer_address, run_command, set_disk_fault, set_peer, start_command, wait, write_file,
}
import ../fake_office { FakeOffice }
import ../main { with_tool }
import ./runs { Links, Trouble, allowance_news, error_page, room, satellite_bytes, send_by }
import ./storm {
  both_ready, entry, meter_file, photo, saved_meter, write_claims, write_meter, write_ten_claims,
  write_two_claims,
}

with Peers = FakeOffice {}

type Allowance = Int where 500_000 <= it <= 900_000

test "the satellite stops at the allowance, which all runs share" with scenarios {
  with_tool(() => {
    write_two_claims()
    for _ in 0..3 {
      result = run_command(send_by(:satellite, room + 100_000))
      expect result.exit_code == 1 and result.stdout.starts_with("Ready for review: 1\n  B\n")
      expect result.stdout.ends_with(" of 667,979\n") and Peers.calls == [("satellite", "door")]
    }

    expect run_command(send_by(:satellite, room + 200_000)).exit_code == 0
    expect run_command("status storm").stdout.contains("Satellite bytes used: 1")
  })
}

test "an allowance in megabytes means millions of bytes" with scenarios {
  with_tool(() => {
    write_claims([])
    command = "SATELLITE_URL={peer_address("satellite")} send storm --allowance 20MB"
    expect run_command(command).stdout.ends_with("Satellite bytes used: 0 of 20,000,000\n")
  })
}

test "an allowance that's lowered below the meter lets nothing through" with scenarios {
  with_tool(() => {
    write_two_claims()
    write_meter(500_000)
    result = run_command(send_by(:satellite, 400_000))
    expect result.exit_code == 1 and result.stdout.ends_with("used: 500,000 of 400,000\n")
    expect Peers.calls.is_empty() and saved_meter() == 500_000
  })
}

test "retries use up the allowance too" with scenarios {
  with_tool(() => {
    write_claims([entry("A", ["roof"], [photo(["roof"], [("roof", 800, 60_000)])])])
    set_peer("satellite", each(:drop, :stall, :status(503)))
    expect run_command(send_by(:satellite, room + 400_000)).exit_code == 1
    expect 180_000 < satellite_bytes() <= 400_000
  })
}

test "nothing goes by satellite unless it can be counted" with scenarios {
  with_tool(() => {
    write_two_claims()
    write_file(meter_file, "\{\"spe")
    expect run_command(send_by(:both, room + 400_000)).stderr.contains("satellite.json is damaged")

    write_meter(0)
    write_file("storm/upload-state/lock", "")
    set_disk_fault(:full)
    expect run_command(send_by(:both, room + 400_000)).exit_code == 0 and satellite_bytes() == 0
  })
}

test "whatever fails, the meter is never below what the satellite has carried" with scenarios {
  set_time_limit(120s)
  with_tool(() => {
    write_two_claims()
    _ = simulate(() => run_command("{send_by(:satellite, room + 200_000)} --battery 10m"))
    scenarios.power_loss()
    expect satellite_bytes() <= saved_meter() <= room + 200_000
  })
}

test "the room for a long reply is needed, but isn't counted as used, even after a kill"
    with scenarios {
  with_tool(() => {
    write_two_claims()
    expect run_command(send_by(:satellite, room)).exit_code == 1
    expect Peers.calls.is_empty() and saved_meter() == 0

    set_peer("satellite", :stall)
    process = start_command(send_by(:satellite, 700_000))
    wait(5s)
    process.signal(:kill)
    wait(1s)
    expect 0 < satellite_bytes() <= saved_meter() < 40_000
  })
}

test "a page that's too long is counted, and retried while there's room"
    with scenarios, Peers = FakeOffice { satellite_page: 200_000, delay_ms: 10_000 } {
  with_tool(() => {
    write_two_claims()
    result = run_command(send_by(:both, 1_000_000))
    expect result.exit_code == 0 and result.stdout.starts_with(both_ready)
    expect result.stderr.contains(allowance_news) and not result.stderr.contains("giving up")
    expect Peers.calls.count(call => call.0 == "satellite") == 2
    expect 2 * 200_000 + satellite_bytes() <= saved_meter() <= 700_000
  })
}

test "one long page doesn't end the satellite"
    with scenarios, Peers = FakeOffice { gateway: [error_page(20_000)] } {
  with_tool(() => {
    write_ten_claims()
    expect run_command(send_by(:satellite)).exit_code == 0
  })
}

test "a garbled reply counts as all the room that was kept for it" with scenarios {
  with_tool(() => {
    write_two_claims()
    result = simulate(
      replay: "cut_short(satellite_reply, 1)",
      () => run_command(send_by(:satellite, 700_000)),
    )
    expect result.exit_code == 1 and room + satellite_bytes() <= saved_meter() <= 700_000
  })
}

test "garbled replies are retried while there's room" with scenarios {
  with_tool(() => {
    write_two_claims()
    result = simulate(
      replay: "cut_short(satellite_reply, 1), cut_short(satellite_reply, 2)",
      () => run_command(send_by(:satellite, 2_000_000)),
    )
    expect result.exit_code == 0 and result.stderr.contains("the satellite is working again")
  })
}

test "a satellite that only gets errors uses little, while the phone does everything"
    with scenarios {
  with_tool(() => {
    write_ten_claims()
    set_peer("phone", :slow(2m))
    set_peer("satellite", :status(each(404, 503)), optional: true)
    process = start_command("{send_by(:both, each(600_000, 20_000_000))} --timeout 3m")
    expect process.wait_for_exit(61m) == 0 and saved_meter() <= 3_000_000
  })
}

test "an hour of any errors costs the satellite at most 3 MB" (troubles: [Trouble; 6])
    with scenarios {
  set_time_limit(120s)
  with_tool(() => {
    write_ten_claims()
    set_peer("satellite", troubles[0].response, optional: true)
    _process = start_command(send_by(:satellite))
    for trouble in troubles {
      set_peer("satellite", trouble.response, optional: true)
      wait(10m)
    }

    expect 0 < saved_meter() <= 3_000_000
  })
}

test "an allowance that's too small for a first try is reported" with scenarios {
  with_tool(() => {
    write_ten_claims()
    result = run_command(send_by(:satellite, 120_000))
    expect result.exit_code == 1 and result.stderr == allowance_news and Peers.calls.is_empty()
  })
}

test "bytes that are kept back for a moment aren't blamed on the allowance" with scenarios {
  with_tool(() => {
    write_two_claims()
    set_peer("phone", :down)
    result = run_command(send_by(:both, 715_807))
    expect result.exit_code == 0 and not result.stderr.contains("allowance")
  })
}

test "the allowance is blamed once even if the phone does the rest"
    with scenarios, Peers = FakeOffice { delay_ms: 1000 } {
  with_tool(() => {
    size = each(60_000, 190_000)
    write_claims(
      List.filled_by(10, n => entry("{n}", ["roof"], [photo(["roof"], [("{n}", 800, size)])]))
    )
    result = run_command(send_by(:both, each(0, 600_000, 750_000, 850_000)))
    expect result.exit_code == 0 and result.stderr.count(allowance_news) == 1
  })
}

test "the allowance is blamed once if it leaves work undone, and otherwise never" (
  allowance: Allowance,
  is_failing: Bool,
  has_phone: Bool,
) with scenarios {
  set_time_limit(120s)
  with_tool(() => {
    write_two_claims()
    set_peer("phone", :down, optional: true)
    if is_failing { set_peer("satellite", :status(503), optional: true) }
    links: Links = if has_phone { :both } else { :satellite }
    process = start_command("{send_by(links, allowance)} --battery 1h")
    is_undone = process.wait_for_exit(2h) == 1
    expect process.stderr().count(allowance_news) == if is_undone { 1 } else { 0 }
  })
}
