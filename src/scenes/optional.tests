// Optional pictures hold up neither each other nor the end of the run.
import server/scenarios { FakeResponse, Peers, run_command, set_peer, start_command, wait }
import ../fake_office { FakeOffice }
import ../main { with_tool }
import ./runs { room, send_by }
import ./storm { write_optional_pictures, write_two_claims }

with Peers = FakeOffice {}

type Few = Int where 0 <= it <= 12

fn retry_after(seconds: Int) -> FakeResponse {
  FakeResponse { status: 503, headers: [("retry-after", "{seconds}")] }
}

test "optional pictures don't keep it waiting for a dead phone" with scenarios {
  with_tool(() => {
    write_two_claims()
    set_peer("phone", :down)
    process = start_command(send_by(:both, room + 400_000))
    expect process.wait_for_exit(5m) == 0 and not Peers.judged.has("street")
    expect process.stderr().ends_with("leaving the optional pictures for a later run\n")
  })
}

test "refused optional pictures don't keep the larger ones from being sent"
    with scenarios, Peers = FakeOffice { refused: ["0", "1", "2", "3"] } {
  with_tool(() => {
    write_optional_pictures(6)
    expect run_command(send_by(:phone)).exit_code == 0 and Peers.judged == ["roof", "4", "5"]
  })
}

test "whichever optional pictures are refused, each is sent once a run, with no wait" (
  refused_first: Few,
  is_refused: [Bool; 4],
) with scenarios {
  set_time_limit(120s)
  with_tool(() => {
    refusals = List.filled(refused_first, true) + is_refused
    write_optional_pictures(refusals.size)
    names = List.filled_by(refusals.size, n => "{n}")
    Peers.refused = names.filter(name => refusals[name.to_int() else panic("it's a number")])
    for _ in 0..2 { expect start_command(send_by(:phone)).wait_for_exit(2s) == 0 }
    expect Peers.calls[3..].map(call => call.1) == names + Peers.refused
  })
}

test "an hour's Retry-After doesn't hold a finished run"
    with scenarios, Peers = FakeOffice { gateway: [none, none, none, retry_after(3600)] } {
  with_tool(() => {
    write_optional_pictures(6)
    process = start_command("{send_by(:phone)} --battery 40m")
    expect process.wait_for_exit(2s) == 0
    expect process.stderr().ends_with("leaving the optional pictures for a later run\n")
  })
}

test "a wait of over a minute is only sat out for a required picture" with scenarios {
  with_tool(() => {
    write_optional_pictures(2)
    (answered, seconds, has_satellite) = (each(0, 2, 3, 4), each(60, 62, 3600), each(false, true))
    Peers.gateway = List.filled(answered, none) + [retry_after(seconds)]

    // The satellite comes up once the phone has been told to wait.
    set_peer("satellite", :down, optional: true)
    process = start_command(send_by(if has_satellite { :both } else { :phone }))
    wait(100ms)
    set_peer("satellite", :ok, optional: true)

    is_needed = answered < 3 and not has_satellite
    if seconds <= 60 or is_needed {
      expect process.wait_for_exit(1s * (seconds - 1)) is none
      expect process.wait_for_exit(3s) == 0 and Peers.judged.size == 3
    } else {
      expect process.wait_for_exit(3s) == 0 and not Peers.judged.has("1")
    }
  })
}
