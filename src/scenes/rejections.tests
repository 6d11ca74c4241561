// A rejected picture gives way to another, and isn't sent again.
import server/scenarios { CommandResult, Peers, run_command, write_file }
import ../fake_office { FakeOffice }
import ../main { with_tool }
import ../manifest { Entry }
import ./runs { forget_everything, send_by, starting_again }
import ./storm {
  entry, listed_photo, photo, saved_answer, write_answers, write_claims, write_two_claims,
}

with Peers = FakeOffice {}

test "a rejected picture is replaced, or else reported"
    with scenarios,
      Peers = FakeOffice { verdicts: Map.of_pairs([("wide", "too_small"), ("door", "unusable")]) } {
  with_tool(() => {
    write_two_claims()
    result = run_command(send_by(:phone))
    expect Peers.judged == ["door", "wide", "wide-large", "street"]
    expect result.exit_code == 1 and result.stdout == """
      Ready for review: 1
        A
      Not ready: 1
        B lacks
          door at quality 800: door was rejected as unusable

      """
  })
}

test "a rejection stands in later runs, until the file is replaced"
    with scenarios, Peers = FakeOffice { verdicts: Map.of_pairs([("wide", "unusable")]) } {
  with_tool(() => {
    write_two_claims()
    first = run_command(send_by(:phone))
    expect first.exit_code == 1 and first.stdout.contains("wide-large is ruled out")
    expect run_command(send_by(:phone)) == CommandResult { exit_code: 1, stdout: first.stdout }
    expect Peers.calls.map(call => call.1) == ["door", "wide", "wide", "street"]

    write_file("storm/wide", "retaken")
    _ = run_command(send_by(:phone))
    expect Peers.calls[4..] == [("phone", "wide")]
  })
}

test "a picture that gets no verdict isn't sent again for every optional one"
    with scenarios,
      Peers = FakeOffice { verdicts: Map.of_pairs([("roof", "stored")]), delay_ms: 1000 } {
  with_tool(() => {
    extras = List.filled_by(10, n => photo([], [("street {n}", 800, 50)]))
    write_claims([entry("A", ["roof"], extras + [photo(["roof"], [("roof", 800, 900)])])])
    expect run_command(send_by(:both, 1_000_000)).stdout.contains("got no verdict")
    expect Peers.calls.count(call => call.1 == "roof") == 3 and Peers.judged.size == 11
  })
}

test "after resend, a size that was accepted is sent again though a larger one was rejected"
    with scenarios {
  with_tool(() => {
    Peers.verdicts["big.jpg"] = each("unusable", "too_small")
    both = photo(["roof", "wall"], [("small.jpg", 800, 100), ("big.jpg", 1600, 900)])
    var listed = entry("A", ["roof"], [both])
    write_claims([listed])
    expect run_command(send_by(:phone)).exit_code == 0

    listed.needs["wall"] = 1600
    listed.photos.push(photo(["wall"], [("w.jpg", 1600, 1000)]))
    write_claims([listed])
    expect run_command(send_by(:phone)).exit_code == 0
    expect Peers.judged == ["small.jpg", "big.jpg", "w.jpg"]

    forget_everything()
    lines = """
        A lacks
          roof at quality 800: small.jpg has 100 bytes left to send
          wall at quality 1600: w.jpg has 1,000 bytes left to send

      """
    expect run_command("resend storm A") == starting_again(lines)
    expect run_command("status storm").stdout.ends_with(lines)
    expect run_command("plan storm").stdout.contains("To send: 1\n  A: 1,100 bytes\n")
    expect run_command(send_by(:phone)).exit_code == 0
    expect Peers.calls.map(call => call.1) == ["small.jpg", "w.jpg"]
  })
}

test "after resend, a size that was never judged stays ruled out" with scenarios {
  with_tool(() => {
    sizes = [("small.jpg", 800), ("medium.jpg", 1200), ("big.jpg", 1600)]
    photos = [listed_photo(["roof", "wall"], sizes), listed_photo(["wall"], [("w.jpg", 1600)])]
    write_claims([Entry { id: "A", needs: Map.of_pairs([("roof", 800), ("wall", 1600)]), photos }])
    write_file("storm/medium.jpg", "12345")
    write_answers([
      saved_answer("A", "small.jpg", :accepted, 800, ["roof", "wall"]),
      saved_answer("A", "big.jpg", :unusable, 1600, ["roof", "wall"]),
      saved_answer("A", "w.jpg", :accepted, 1600, ["wall"]),
    ])
    expect run_command("status storm")
      == CommandResult { stdout: "Ready for review: 1\n  A\nNot ready: 0\n" }
    expect run_command("resend storm A") == starting_again("""
        A lacks
          roof at quality 800: small.jpg can't be read (it's missing); medium.jpg is ruled out by the rejection of another size; big.jpg was rejected as unusable
          wall at quality 1600: small.jpg only has quality 800; medium.jpg only has quality 1200; big.jpg was rejected as unusable; w.jpg can't be read (it's missing)

      """)
  })
}

test "an acceptance doesn't spare a file that has since changed, or been rejected" with scenarios {
  with_tool(() => {
    accepted = saved_answer("A", "small.jpg", :accepted)
    var sizes: List<(Str, Int)> = [("small.jpg", 800)]
    reason = if each(true, false) {
      sizes.push(("big.jpg", 1600))
      write_file("storm/small.jpg", "1234567")
      write_answers([accepted, saved_answer("A", "big.jpg", :too_small, 1600)])
      "is ruled out by the rejection of another size; big.jpg was rejected as too small"
    } else {
      rejected = saved_answer("A", "small.jpg", :unusable)
      write_answers([accepted, "\{\"started_again\":\"A\"\}\n", rejected])
      "was rejected as unusable"
    }

    write_claims([entry("A", ["roof"], [listed_photo(["roof"], sizes)])])
    expect run_command("resend storm A")
      == starting_again("  A lacks\n    roof at quality 800: small.jpg {reason}\n")
  })
}

test "a removed size's rejection still rules out the others that it speaks for" with scenarios {
  with_tool(() => {
    a = photo(["roof"], [("a1.jpg", 800, 3), ("a2.jpg", 1200, 5), ("a3.jpg", 1600, 9)])
    b = photo(["roof"], [("b1.jpg", 800, 3), ("b2.jpg", 1200, 5), ("b3.jpg", 1600, 9)])
    write_claims([entry("A", ["roof"], [a]), entry("B", ["roof"], [b])])
    for file in ["a2.jpg", "b2.jpg"] { scenarios.remove_file("storm/{file}") }
    write_answers([
      saved_answer("A", "a2.jpg", :too_small, 1200),
      saved_answer("B", "b2.jpg", :unusable, 1200),
    ])
    expect run_command("plan storm") == CommandResult {
      exit_code: 1,
      stdout: """
        Ready for review: 0
        To send: 1
          A: 9 bytes
        Can't be completed: 1
          B
            roof at quality 800: b1.jpg is ruled out by the rejection of another size; b2.jpg was rejected as unusable; b3.jpg is ruled out by the rejection of another size
        Allowance for all: 1MB

        """,
    }
  })
}
