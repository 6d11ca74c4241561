// A run can be stopped at any time, and the next goes on from there.
import server/scenarios {
  CommandResult, Peers, run_command, set_disk_fault, set_peer, start_command, wait,
}
import ../fake_office { FakeOffice }
import ../main { with_tool }
import ./runs { room, satellite_bytes, send_by }
import ./storm { both_ready, only_b_ready, write_two_claims }

with Peers = FakeOffice {}

// Checks a report against what the office really has.
fn expect_honest(report: Str) {
  if report.contains("\n  A\n") {
    expect Peers.judged.has("wide-large")
    expect Peers.accepted.has(("A", "roof")) and Peers.accepted.has(("A", "wall"))
  }

  if report.contains("\n  B\n") {
    expect Peers.judged.has("door") and Peers.accepted.has(("B", "door"))
  }
}

test "when the battery's time is up, it stops and reports" with scenarios {
  with_tool(() => {
    write_two_claims()
    set_peer("phone", :slow(10s))
    process = start_command("{send_by(:phone)} --battery 25s")
    expect process.wait_for_exit(26s) == 1 and process.stdout() == only_b_ready
    expect process.stderr().ends_with("stopped for the battery\n")
  })
}

test "the battery also ends the wait for a link that's down" with scenarios {
  with_tool(() => {
    write_two_claims()
    set_peer("phone", each(:down, :stall))
    set_peer("satellite", :down)
    expect start_command("{send_by(:both, room + 400_000)} --battery 5m").wait_for_exit(301s) == 1
  })
}

test "a run that outlasts a timeout doesn't blame the battery" with scenarios {
  with_tool(() => {
    write_two_claims()
    set_peer("phone", :stall)
    process = start_command("{send_by(:phone)} --battery 1h")
    wait(2m)
    set_peer("phone", :ok)
    expect process.wait_for_exit(5m) == 0 and not process.stderr().contains("battery")
  })
}

test "Ctrl-C stops it, with a report" with scenarios {
  with_tool(() => {
    write_two_claims()
    set_peer("phone", :slow(10s))
    process = start_command(send_by(:phone))
    wait(25s)
    process.signal(:int)
    expect process.wait_for_exit(1s) == 130 and process.stdout() == only_b_ready
    expect process.stderr().ends_with("stopped by a signal\n")
  })
}

test "a later run sends only what's left" with scenarios {
  with_tool(() => {
    write_two_claims()
    set_peer("phone", :slow(10s))
    first = start_command(send_by(:phone))
    wait(25s)
    first.signal(:kill)
    wait(1m)
    expect run_command("status storm").stdout.contains("wide has 4,464 bytes left to send")

    expect run_command(send_by(:phone)).stdout == both_ready
    expect run_command(send_by(:phone)) == CommandResult { stdout: both_ready }
    expect run_command("status storm") == CommandResult { stdout: both_ready }
    expect Peers.calls.map(call => call.1) == ["door", "wide", "wide", "wide", "street"]
  })
}

test "a disk that fills doesn't stop the phone" with scenarios {
  with_tool(() => {
    write_two_claims()
    set_peer("phone", :slow(10s))
    process = start_command(send_by(:phone))
    wait(1s)
    set_disk_fault(:full)
    expect process.wait_for_exit(2m) == 0 and process.stdout() == both_ready
    expect process.stderr().contains("a later run may send some of door again")
  })
}

test "whatever fails, the report is honest, the allowance holds and the next run finishes"
    with scenarios, Peers = FakeOffice { verdicts: Map.of_pairs([("wide", "too_small")]) } {
  set_time_limit(120s)
  with_tool(() => {
    write_two_claims()
    expect_honest(
      simulate(() => run_command("{send_by(:both, room + 250_000)} --battery 10m")).stdout
    )
    expect_honest(run_command("status storm").stdout)

    result = run_command(send_by(:both, room + 250_000))
    expect result.stdout.starts_with(both_ready) and satellite_bytes() <= 250_000
    expect_honest(result.stdout)
  })
}
