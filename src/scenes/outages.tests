// A link that fails is waited for, or given up, and the other takes over.
import server/scenarios { Peers, run_command, set_peer, start_command, wait }
import ../fake_office { FakeOffice }
import ../main { with_tool }
import ./runs { Links, Minutes, Trouble, error_page, room, satellite_bytes, send_by }
import ./storm { both_ready, entry, photo, write_claims, write_ten_claims, write_two_claims }

with Peers = FakeOffice {}

test "an outage is waited out" with scenarios {
  with_tool(() => {
    write_two_claims()
    set_peer("phone", each(:down, :stall, :drop, :status(503), :status(200)))
    process = start_command(send_by(:phone))
    wait(5m)
    expect process.exit_code() is none
    set_peer("phone", :ok)
    expect process.wait_for_exit(2m) == 0 and process.stdout() == both_ready
  })
}

test "a token that's refused ends the run" with scenarios {
  with_tool(() => {
    write_two_claims()
    set_peer("phone", :status(401))
    result = run_command(send_by(:phone))
    expect result.exit_code == 1 and result.stdout.starts_with("Ready for review: 0")
    expect result.stderr == "wholeclaims: giving up on the phone: HTTP status 401\n"
  })
}

test "the satellite takes over from a phone that's dead" with scenarios {
  with_tool(() => {
    write_claims([entry("A", ["roof"], [photo(["roof"], [("roof", 800, 140_000)])])])
    set_peer("phone", each(:down, :stall, :status(403)))
    expect run_command(send_by(:both, room + 400_000)).exit_code == 0
  })
}

test "two flaky links still get every claim through" with scenarios {
  set_time_limit(120s)
  with_tool(() => {
    write_two_claims()
    for link in ["phone", "satellite"] { set_peer(link, :flaky(30), optional: true) }
    result = simulate(only: [], () => run_command(send_by(:both, room + 300_000)))
    expect result.stdout.starts_with(both_ready) and satellite_bytes() <= 300_000
  })
}

test "only a satellite that has been sending pieces waits for more than 30 s" with scenarios {
  with_tool(() => {
    write_ten_claims()
    (link, trouble, longest) = each(
      (Links.satellite, Trouble.unavailable, 5m),
      (Links.satellite, Trouble.down, 30s),
      (Links.phone, Trouble.unavailable, 30s),
    )
    set_peer(link.name, :status(503))
    process = start_command(send_by(link))
    wait(20m)
    set_peer(link.name, trouble.response)
    wait(20m)
    set_peer(link.name, :ok)
    expect process.wait_for_exit(longest + 2s) == 0
  })
}

test "an answer resets the satellite's wait" with scenarios {
  with_tool(() => {
    write_ten_claims()
    Peers.gateway = List.filled(6, some(error_page(0))) + [none, error_page(0)]
    expect start_command(send_by(:satellite)).wait_for_exit(63s + 1s + 2s) == 0
  })
}

test "after an outage the nearest claim goes on, with a piece at most out of turn on each link" (
  length: Minutes,
  trouble: Trouble,
  links: Links,
) with scenarios {
  set_time_limit(120s)
  if trouble is :not_found { return }  // That's a refusal.
  with_tool(() => {
    write_claims(List.filled_by(3, n => {
      size = 190_000 + n * 140_000
      entry("{n}", ["roof"], [photo(["roof"], [("{n}", 800, size), ("large", 1600, 700_000)])])
    }))

    for link in ["phone", "satellite"] { set_peer(link, trouble.response, optional: true) }
    process = start_command(send_by(links))
    wait(1m * length)
    for link in ["phone", "satellite"] { set_peer(link, :ok, optional: true) }
    expect process.wait_for_exit(7m) == 0 and Peers.judged == ["0", "1", "2"]

    last = Peers.calls.find_last_where(call => call.1 == "0") else panic("it was judged")
    early = Peers.calls[..last].filter(call => call.1 != "0")
    for link in ["phone", "satellite"] { expect early.count(call => call.0 == link) <= 1 }
  })
}
