// The `resend` command.
import server/scenarios {
  CommandResult, Peers, run_command, set_disk_fault, set_peer, start_command, wait, write_file,
}
import ../fake_office { FakeOffice }
import ../main { with_tool }
import ../manifest { Entry }
import ./runs { forget_everything, send_by, starting_again }
import ./storm {
  both_ready, damage_meter, entry, journal_file, listed_photo, only_b_ready, photo, roof_claim,
  saved_answer, saved_meter, urgent, write_answers, write_claims, write_meter, write_two_claims,
}

with Peers = FakeOffice {}

// Both claims are ready, and they share a file. A also has one of its own, and an optional one.
fn send_claims_that_share_a_file() {
  fence = photo(["fence"], [("fence", 800, 50)])
  others = [photo(["roof"], [("roof", 800, 60)]), photo([], [("street", 800, 70)])]
  write_claims([entry("A", ["fence", "roof"], others + [fence]), entry("B", ["fence"], [fence])])
  expect run_command(send_by(:phone)).stdout == both_ready
}

type Obstacle = no_folder | no_claim | bad_claims | damaged_meter | full_disk | failing_disk

const not_undone = "can't be saved, and may not have been undone"

test "resend starts one claim again, even if its accepted file has been removed" with scenarios {
  with_tool(() => {
    sizes = photo(["roof"], [("a.jpg", 800, 100), ("big.jpg", 1600, 10)])
    write_claims([entry("A", ["roof"], [sizes]), roof_claim("B", 100)])
    for file in ["a.jpg", "b.jpg"] { scenarios.remove_file("storm/{file}") }
    write_answers([saved_answer("A", "a.jpg", :accepted), saved_answer("B", "b.jpg", :accepted)])
    lines = "  A lacks\n    roof at quality 800: big.jpg has 10 bytes left to send\n"
    expect run_command("PHONE_URL= resend storm A") == starting_again(lines)
    expect run_command("status storm")
      == CommandResult { exit_code: 1, stdout: "Ready for review: 1\n  B\nNot ready: 1\n{lines}" }

    expect run_command("resend storm A") == starting_again(lines)
    expect run_command("plan storm") == CommandResult {
      stdout: """
        Ready for review: 1
        To send: 1
          A: 10 bytes
        Can't be completed: 0
        Allowance for all: 1MB

        """,
    }

    expect Peers.calls.is_empty()
  })
}

test "resend matches the id exactly, and leaves a claim that uses the same file" with scenarios {
  with_tool(() => {
    fence = listed_photo(["fence"], [("fence.jpg", 800)])
    write_claims([
      urgent(entry("H-1", ["fence", "roof"], [fence, photo(["roof"], [("r.jpg", 800, 7)])])),
      entry("H-10", ["fence"], [fence]),
    ])
    write_answers(["H-1", "H-10"].map(id => saved_answer(id, "fence.jpg", :accepted, shows: [
      "fence",
    ])))
    lines = """
        H-1 (urgent) lacks
          fence at quality 800: fence.jpg can't be read (it's missing)
          roof at quality 800: r.jpg has 7 bytes left to send

      """
    expect run_command("resend storm H-1") == starting_again(lines)
    expect run_command("resend storm h-10")
      == CommandResult { exit_code: 2, stderr: "wholeclaims: no claim has the id h-10\n" }
    expect run_command("status storm") == CommandResult {
      exit_code: 1,
      stdout: "Ready for review: 1\n  H-10\nNot ready: 1\n{lines}",
    }
  })
}

test "resend takes a claim that was never sent, whatever its id" with scenarios {
  with_tool(() => {
    id = each("B", "-north", "toit/é")
    write_claims([roof_claim("A", 5), urgent(Entry { ..roof_claim("B", 9), id })])
    expect run_command("resend storm {id}") == starting_again(
      "  {id} (urgent) lacks\n    roof at quality 800: b.jpg has 9 bytes left to send\n"
    )
  })
}

test "after each resend, one send carries all of that claim and no other" with scenarios {
  with_tool(() => {
    write_two_claims()
    expect run_command(send_by(:phone)).stdout == both_ready
    for _ in 0..2 {
      forget_everything()
      expect run_command("resend storm A").exit_code == 0
      for _ in 0..2 { expect run_command(send_by(:phone)).stdout == both_ready }
      expect Peers.calls.map(call => call.1) == ["wide", "wide", "street"]
    }
  })
}

test "resend takes a partly sent picture from its beginning, for that claim alone" with scenarios {
  with_tool(() => {
    write_two_claims()
    set_peer("phone", :slow(10s))
    expect run_command("{send_by(:phone)} --battery 25s").stdout == only_b_ready
    expect run_command("resend storm B").exit_code == 0
    expect run_command("status storm").stdout.contains("wide has 4,464 bytes left")
    expect run_command("resend storm A").stdout.contains("wide has 70,000 bytes left")
    expect run_command("status storm").stdout.contains("wide has 70,000 bytes left")
  })
}

test "resend brings back neither a rejected picture nor the satellite's bytes"
    with scenarios, Peers = FakeOffice { verdicts: Map.of_pairs([("wide", "too_small")]) } {
  with_tool(() => {
    write_two_claims()
    expect run_command(send_by(:satellite)).exit_code == 0
    spent = saved_meter()
    forget_everything()
    expect run_command("resend storm A").stdout.contains("wide-large has 80,000 bytes left")
    expect saved_meter() == spent
    expect run_command(send_by(:satellite)).exit_code == 0
    expect Peers.calls.map(call => call.1) == ["wide-large", "wide-large"]
  })
}

test "a resend that's refused leaves every claim as it stood" with scenarios {
  with_tool(() => {
    send_claims_that_share_a_file()
    before = scenarios.read_file(journal_file)
    (command, message): (Str, Str) = match each(Obstacle.all) {
      :no_folder => ("resend calm A", "no such file")
      :no_claim => ("resend storm AB", "no claim has the id AB")
      :bad_claims => {
        write_claims([roof_claim("A", 5), roof_claim("B", 5), roof_claim("B", 5)])
        ("resend storm A", "listed twice")
      }
      :damaged_meter => {
        damage_meter()
        ("resend storm A", "damaged")
      }
      :full_disk => {
        set_disk_fault(:full)
        ("resend storm A", "the change can't be saved: ")
      }
      :failing_disk => {
        set_disk_fault(:error_after(each(0, 1)))
        ("resend storm A", "upload-state")
      }
    }

    result = run_command(command)
    expect result.exit_code == 2 and result.stdout == "" and result.stderr.contains(message)
    expect scenarios.read_file(journal_file) == before
  })
}

test "a claim is still ready once the damaged meter that stopped its resend is mended"
    with scenarios {
  with_tool(() => {
    write_claims([entry("A", ["roof"], [listed_photo(["roof"], [("a.jpg", 800)])])])
    write_answers([saved_answer("A", "a.jpg", :accepted)])
    damage_meter()
    result = run_command("resend storm A")
    expect result.exit_code == 2 and result.stdout == "" and result.stderr.contains("damaged")

    write_meter(19_580)
    expect run_command("status storm") == CommandResult {
      stdout: "Ready for review: 1\n  A\nNot ready: 0\nSatellite bytes used: 19,580\n",
    }
  })
}

test "a resend is turned away during a send" with scenarios {
  with_tool(() => {
    write_two_claims()
    set_peer("phone", :slow(10s))
    process = start_command(send_by(:phone))
    wait(15s)
    expect run_command("resend storm B") == CommandResult {
      exit_code: 2,
      stderr: "wholeclaims: another run is already sending this folder\n",
    }

    expect process.wait_for_exit(2m) == 0 and run_command("status storm").stdout == both_ready
  })
}

test "a resend whose output is lost ends with 3, and has still happened" with scenarios {
  with_tool(() => {
    send_claims_that_share_a_file()
    process = start_command("resend storm A")
    process.close_output()
    expect process.wait_for_exit(1m) == 3
    expect run_command("status storm").stdout.starts_with("Ready for review: 1\n  B\n")
  })
}

test "a resend happens wholly or not at all, even after a torn line" with scenarios {
  set_time_limit(120s)
  with_tool(() => {
    send_claims_that_share_a_file()
    saved = scenarios.read_file(journal_file) else panic("it was written")
    write_file(journal_file, saved + each("", `{"subject":{"cla`))
    scenarios.check_all_or_nothing("resend storm A", reads: ["status storm"])
  })
}

test "whatever fails, a resend that prints lasts, and one that's refused changes nothing"
    with scenarios {
  set_time_limit(120s)
  with_tool(() => {
    send_claims_that_share_a_file()
    result = simulate(() => run_command("resend storm A"))
    if each(true, false) { scenarios.power_loss() }
    restarted = """
      Ready for review: 1
        B
      Not ready: 1
        A lacks
          fence at quality 800: fence has 50 bytes left to send
          roof at quality 800: roof has 60 bytes left to send

      """
    now = run_command("status storm").stdout
    expect now == both_ready or now == restarted
    if result.stdout != "" { expect now == restarted }
    if result.exit_code == 2 and not result.stderr.contains(not_undone) { expect now == both_ready }
  })
}

test "a resend only warns that it may have happened if the disk refuses to undo it" with scenarios {
  with_tool(() => {
    send_claims_that_share_a_file()
    is_stuck = each(false, true)
    cut = if is_stuck { ", error(Disk.truncate_and_reopen, 1, failed(other))" } else { "" }
    result = simulate(
      replay: "error(Disk.sync_yielding, 3, failed(other)){cut}",
      () => run_command("resend storm A"),
    )
    expect result.exit_code == 2 and result.stderr.contains(not_undone) == is_stuck
    scenarios.power_loss()
    expect (run_command("status storm").stdout == both_ready) != is_stuck
  })
}

test "a resend can run at the same time as another command" with scenarios {
  set_time_limit(120s)
  with_tool(() => {
    send_claims_that_share_a_file()
    (other, busy): (Str, List<Text>) =
      each(("resend storm B", []), ("status storm", []), ("send storm", ["already sending"]))
    scenarios.check_concurrent("resend storm A", other, reads: ["status storm"], busy: busy)
  })
}
