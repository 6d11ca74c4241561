// Whole claims go first, and urgent ones before the others.
import server/scenarios { CommandResult, Peers, run_command, set_peer, start_command, wait }
import ../fake_office { FakeOffice }
import ../main { with_tool }
import ./runs { Links, send_by }
import ./storm { both_ready, roof_claim, urgent, write_claims, write_two_claims }

with Peers = FakeOffice {}

test "whole claims are sent first, and optional pictures last" with scenarios {
  with_tool(() => {
    write_two_claims()
    expect run_command(send_by(:phone)) == CommandResult {
      stdout: both_ready,
      stderr: "wholeclaims: B is ready for review\nwholeclaims: A is ready for review\n",
    }

    expect Peers.calls.map(call => call.1) == ["door", "wide", "wide", "street"]
  })
}

test "the two links send at the same time, and only the phone sends optional pictures"
    with scenarios, Peers = FakeOffice { delay_ms: 10_000 } {
  with_tool(() => {
    write_two_claims()
    process = start_command(send_by(:both, 1_000_000))
    expect process.wait_for_exit(35s) == 0 and process.stdout().starts_with(both_ready)
    expect Peers.calls.size == 4 and Peers.calls.has(("phone", "street"))
  })
}

test "either link sends an urgent claim before a smaller one" with scenarios {
  with_tool(() => {
    write_claims([roof_claim("A", 50), urgent(roof_claim("B", 70_000))])
    expect run_command(send_by(each(Links.phone, Links.satellite))).exit_code == 0
    expect Peers.calls.map(call => call.1) == ["b.jpg", "b.jpg", "a.jpg"]
  })
}

test "marking or unmarking a claim resends nothing" with scenarios {
  with_tool(() => {
    plain = roof_claim("A", 70_000)
    set_peer("phone", :slow(10s))
    write_claims([plain])
    expect run_command("{send_by(:phone)} --battery 15s").exit_code == 1
    wait(1m)
    write_claims([urgent(plain)])
    expect run_command(send_by(:phone)).stdout
      == "Ready for review: 1\n  A (urgent)\nNot ready: 0\n"
    write_claims([plain])
    expect run_command(send_by(:phone)).stdout == "Ready for review: 1\n  A\nNot ready: 0\n"

    // Only the piece that the battery broke off went twice.
    expect Peers.calls.size == 3
  })
}
