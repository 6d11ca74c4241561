// Which claims are called ready, and what the others are said to lack.
import server/scenarios { CommandResult, Peers, run_command, wait, write_file }
import ../fake_office { FakeOffice }
import ../main { with_tool }
import ./runs { send_by }
import ./storm {
  both_ready, entry, listed_photo, photo, ready_claim, roof_claim, urgent, write_claims,
  write_two_claims,
}

with Peers = FakeOffice {}

test "status says why each view is lacking" with scenarios {
  with_tool(() => {
    gone = listed_photo(["door"], [("gone", 800), ("../up", 800)])
    write_claims([
      entry(
        "A",
        ["roof", "wall", "door", "shed"],
        [
          photo(["roof"], [("roof", 800, 100)]),
          photo(["wall"], [("tiny", 799, 100), ("empty", 800, 0)]),
          gone,
        ],
      ),
    ])
    expect run_command("status storm") == CommandResult {
      exit_code: 1,
      stdout: """
        Ready for review: 0
        Not ready: 1
          A lacks
            roof at quality 800: roof has 100 bytes left to send
            wall at quality 800: tiny only has quality 799; empty can't be read (it's empty)
            door at quality 800: gone can't be read (it's missing); ../up can't be read (it's outside the folder)
            shed at quality 800: no photograph shows it

        """,
    }
  })
}

test "the report marks urgent claims" with scenarios {
  with_tool(() => {
    write_claims([roof_claim("A", 5), urgent(ready_claim()), urgent(roof_claim("B", 9))])
    expect run_command("status storm") == CommandResult {
      exit_code: 1,
      stdout: """
        Ready for review: 1
          R (urgent)
        Not ready: 2
          A lacks
            roof at quality 800: a.jpg has 5 bytes left to send
          B (urgent) lacks
            roof at quality 800: b.jpg has 9 bytes left to send

        """,
    }
  })
}

test "a claim is no longer ready once its file is rewritten, or more is asked of it"
    with scenarios {
  with_tool(() => {
    write_two_claims()
    expect run_command(send_by(:phone)).stdout == both_ready
    wait(1m)
    manifest = scenarios.read_file("storm/claims.json") else panic("it was written")
    match each("file", "quality", "views") {
      "file" => write_file("storm/door", "x".repeat(900))
      "quality" => write_file("storm/claims.json", manifest.replace(`"door":800`, `"door":801`))
      else => write_file("storm/claims.json", manifest.replace(`["door"]`, `["door","step"]`))
    }

    result = run_command("status storm")
    expect result.exit_code == 1
    expect result.stdout.starts_with("Ready for review: 1\n  A\nNot ready: 1\n  B lacks\n    door")
  })
}

test "an accepted thumbnail doesn't stand in for a better file that has since gone" with scenarios {
  with_tool(() => {
    write_claims([entry("A", ["roof"], [photo(["roof"], [("roof", 200, 50)])])])
    expect run_command(send_by(:phone)).exit_code == 1 and Peers.judged == ["roof"]

    // The full picture is listed under the same name, but it's lost before it can be sent.
    write_claims([entry("A", ["roof"], [photo(["roof"], [("roof", 4000, 900)])])])
    if each(true, false) {
      scenarios.remove_file("storm/roof")
    } else {
      write_file("storm/roof", "")
    }

    result = run_command(each("send storm", "status storm"))
    expect result.exit_code == 1
      and result.stdout.contains("roof at quality 800: roof can't be read")
  })
}

test "a claim stays ready once its accepted file is removed" with scenarios {
  with_tool(() => {
    write_two_claims()
    expect run_command(send_by(:phone)).stdout == both_ready
    scenarios.remove_file("storm/wide")
    expect run_command(send_by(:phone)) == CommandResult { stdout: both_ready }
  })
}

test "a file that two claims share is judged for each of them" with scenarios {
  with_tool(() => {
    fence = photo(["fence"], [("fence", 800, 70_000)])
    write_claims([entry("A", ["fence"], [fence]), entry("B", ["fence"], [fence])])
    expect run_command(send_by(:both, 1_000_000)).stdout.starts_with(both_ready)
    expect Peers.accepted.keys().sorted() == [("A", "fence"), ("B", "fence")]
  })
}

test "names that mean something in a URL reach the office as they are" with scenarios {
  with_tool(() => {
    odd = photo(["toit/é, &view=+"], [("a b/100%&size=1#?.jpg", 800, 50)])
    dotted = listed_photo([".."], [("./dotted", 800)])
    write_file("storm/dotted", "picture")
    write_claims([entry("..", ["toit/é, &view=+", ".."], [odd, dotted])])
    expect run_command("{send_by(:phone)} --battery 1m").exit_code == 0
    expect Peers.judged == ["a b/100%&size=1#?.jpg", "./dotted"]
    expect Peers.accepted.keys() == [("..", "toit/é, &view=+"), ("..", "..")]
  })
}

test "neither a file outside the folder nor a folder is taken for a picture" with scenarios {
  with_tool(() => {
    for file in ["a.jpg", "storm/shots/a.jpg"] { write_file(file, "12345") }
    write_claims([
      entry("A", ["roof"], [listed_photo(["roof"], [("../a.jpg", 800), ("shots", 800)])]),
    ])
    expect run_command("status storm") == CommandResult {
      exit_code: 1,
      stdout: """
        Ready for review: 0
        Not ready: 1
          A lacks
            roof at quality 800: ../a.jpg can't be read (it's outside the folder); shots can't be read (it isn't a file)

        """,
    }
  })
}
