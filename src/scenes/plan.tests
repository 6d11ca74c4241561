// The `plan` command.
import server/scenarios { CommandResult, Peers, run_command, set_peer, start_command, wait }
import ../fake_office { FakeOffice }
import ../main { with_tool }
import ../manifest { Entry }
import ./runs { room, send_by }
import ./storm {
  damage_meter, entry, photo, ready_claim, roof_claim, saved_answer, urgent, write_answers,
  write_claims, write_meter, write_one_large_urgent_claim, write_two_claims,
}

with Peers = FakeOffice {}

test "the plan has each claim under one heading" with scenarios {
  with_tool(() => {
    walls = [
      photo(["roof"], [("b1.jpg", 800, 700)]),
      photo(["wall"], [("b2.jpg", 800, 600)]),
      photo(["roof", "wall"], [("b3.jpg", 800, 1200)]),
    ]
    write_claims([
      roof_claim("Z", 20),
      roof_claim("A", 20),
      entry("C", ["roof", "meter"], [photo(["roof"], [("c.jpg", 800, 3)])]),
      urgent(entry("B", ["roof", "wall"], walls)),
      urgent(ready_claim()),
      entry("E", ["roof"], [photo(["roof"], [("e-small.jpg", 800, 100), ("e.jpg", 4000, 50)])]),
      Entry { ..urgent(roof_claim("D", 4)), needs: Map.of_pairs([("roof", 1600)]) },
      roof_claim("S", 7),
    ])
    scenarios.remove_file("storm/e-small.jpg")
    write_answers([
      saved_answer("R", "r.jpg", :accepted),
      saved_answer("E", "e-small.jpg", :too_small),
    ])
    expect run_command("PHONE_URL= plan storm") == CommandResult {
      exit_code: 1,
      stdout: """
        Ready for review: 1
        To send: 5
          B (urgent): 1,200 bytes
          S: 7 bytes
          Z: 20 bytes
          A: 20 bytes
          E: 50 bytes
        Can't be completed: 2
          C
            meter at quality 800: no photograph shows it
          D (urgent)
            roof at quality 1600: d.jpg only has quality 800
        Allowance for the urgent claims: 1MB
        Allowance for all: 1MB

        """,
    }
  })
}

test "the plan shows what's beyond the allowance" with scenarios {
  with_tool(() => {
    write_one_large_urgent_claim()
    (small, large) = ("  B: 5 bytes\n  A: 9 bytes\n", "  U (urgent): 30,000 bytes\n")
    end = "Can't be completed: 0\nAllowance for the urgent claims: 1MB\nAllowance for all: 1MB\n"
    expect run_command("plan storm --allowance 640KB") == CommandResult {
      exit_code: 1,
      stdout: "Ready for review: 0\nTo send: 2\n{small}Beyond the allowance: 1\n{large}{end}",
    }

    expect run_command("plan storm --allowance 1MB") == CommandResult {
      stdout: "Ready for review: 0\nTo send: 3\n{large}{small}Beyond the allowance: 0\n{end}",
    }

    expect Peers.calls.is_empty() and scenarios.read_file("storm/upload-state/lock") is none
  })
}

test "one byte of allowance decides whether a claim is beyond it" with scenarios {
  with_tool(() => {
    write_claims([roof_claim("A", 5)])
    (line, end) = ("  A: 5 bytes\n", "Can't be completed: 0\nAllowance for all: 1MB\n")
    expect run_command("plan storm --allowance 606302") == CommandResult {
      stdout: "Ready for review: 0\nTo send: 1\n{line}Beyond the allowance: 0\n{end}",
    }

    expect run_command("plan storm --allowance 606301") == CommandResult {
      exit_code: 1,
      stdout: "Ready for review: 0\nTo send: 0\nBeyond the allowance: 1\n{line}{end}",
    }
  })
}

test "earlier runs count against the plan's allowance" with scenarios {
  with_tool(() => {
    write_claims([roof_claim("A", 5)])
    write_meter(4_500_000)
    expect run_command("plan storm --allowance {each("5MB", "1MB", "0")}") == CommandResult {
      exit_code: 1,
      stdout: """
        Ready for review: 0
        To send: 0
        Beyond the allowance: 1
          A: 5 bytes
        Can't be completed: 0
        Allowance for all: 6MB

        """,
    }
  })
}

test "the plan's least allowance is only rounded up past a whole number of MB" with scenarios {
  with_tool(() => {
    write_claims([roof_claim("A", 5)])
    over = each(0, 1)
    most = 38_323  // for its one try
    write_meter(2_000_000 - room - most + over)
    result = run_command("plan storm --allowance 2MB")
    expect result.exit_code == over and result.stdout.ends_with("for all: {2 + over}MB\n")
  })
}

test "a plan with nothing to send names no allowance" with scenarios {
  with_tool(() => {
    write_claims([urgent(ready_claim())])
    write_meter(80_000)
    expect run_command("plan storm")
      == CommandResult { stdout: "Ready for review: 1\nTo send: 0\nCan't be completed: 0\n" }
  })
}

test "a plan ends with 2 for a bad allowance or folder, and with 3 if nobody gets it"
    with scenarios {
  with_tool(() => {
    write_claims([roof_claim("A", 5)])
    process = start_command("plan storm")
    process.close_output()
    expect process.wait_for_exit(1m) == 3

    damage_meter()
    for (command, message) in [
      ("plan storm --allowance plenty", "allowance"),
      ("plan calm", "no such file"),
      ("plan storm", "damaged"),
    ] {
      result = run_command(command)
      expect result.exit_code == 2 and result.stdout == "" and result.stderr.contains(message)
    }
  })
}

test "a plan works during a send" with scenarios {
  with_tool(() => {
    write_two_claims()
    set_peer("phone", :slow(10s))
    process = start_command(send_by(:phone))
    wait(25s)
    result = run_command("plan storm")
    expect result.exit_code == 0
    expect result.stdout.starts_with("Ready for review: 1\nTo send: 1\n  A: 4,464 bytes\n")
    expect process.wait_for_exit(1m) == 0 and Peers.calls.size == 4
  })
}
