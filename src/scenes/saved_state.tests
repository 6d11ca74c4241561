// The state that earlier releases saved still opens.
import server/scenarios { CommandResult, Peers, run_command }
import ../fake_office { FakeOffice }
import ../main { with_tool }
import ../manifest { Entry }
import ./storm {
  damage_meter, entry, listed_photo, photo, roof_claim, saved_answer, write_answers, write_claims,
  write_meter,
}

with Peers = FakeOffice {}

const a_lacks = "Not ready: 1\n  A lacks\n    roof at quality"

const a_is_unsent = "{a_lacks} 800: a.jpg has 5 bytes left to send\n"

test "an earlier release's meter is still read" with scenarios {
  with_tool(() => {
    write_claims([roof_claim("A", 5)])
    write_meter(308_237)
    expect run_command("status storm") == CommandResult {
      exit_code: 1,
      stdout: "Ready for review: 0\n{a_is_unsent}Satellite bytes used: 308,237\n",
    }
  })
}

test "an earlier release's acceptance still counts, for its own claim" with scenarios {
  with_tool(() => {
    gone = listed_photo(["roof"], [("b.jpg", 800)])
    write_claims([roof_claim("A", 5), entry("B", ["roof"], [gone])])
    write_answers([saved_answer("B", "b.jpg", :accepted)])
    expect run_command("status storm")
      == CommandResult { exit_code: 1, stdout: "Ready for review: 1\n  B\n{a_is_unsent}" }
  })
}

test "an earlier release's rejection still calls for the larger size" with scenarios {
  with_tool(() => {
    write_claims([
      entry("A", ["roof"], [photo(["roof"], [("a.jpg", 800, 5), ("big.jpg", 1600, 10)])]),
    ])
    scenarios.remove_file("storm/a.jpg")
    write_answers([saved_answer("A", "a.jpg", :too_small)])
    write_meter(19_580)
    larger = "{a_lacks} 800: big.jpg has 10 bytes left to send\n"
    expect run_command("status storm") == CommandResult {
      exit_code: 1,
      stdout: "Ready for review: 0\n{larger}Satellite bytes used: 19,580\n",
    }
  })
}

test "an earlier release's ready claim isn't held back by an unsent optional picture"
    with scenarios {
  with_tool(() => {
    photos = [listed_photo(["roof"], [("a.jpg", 800)]), photo(["yard"], [("o.jpg", 800, 3)])]
    write_claims([entry("A", ["roof"], photos)])
    write_answers([saved_answer("A", "a.jpg", :accepted)])
    expect run_command("status storm")
      == CommandResult { stdout: "Ready for review: 1\n  A\nNot ready: 0\n" }
  })
}

test "an earlier release's acceptance doesn't cover an emptied file of another quality"
    with scenarios {
  with_tool(() => {
    emptied = photo(["roof"], [("a.jpg", 1600, 0)])
    write_claims([Entry { id: "A", needs: Map.of_pairs([("roof", 1600)]), photos: [emptied] }])
    write_answers([saved_answer("A", "a.jpg", :accepted)])
    expect run_command("status storm") == CommandResult {
      exit_code: 1,
      stdout: "Ready for review: 0\n{a_lacks} 1600: a.jpg can't be read (it's empty)\n",
    }
  })
}

test "status refuses a damaged meter" with scenarios {
  with_tool(() => {
    write_claims([roof_claim("A", 5)])
    damage_meter()
    result = run_command("status storm")
    expect result.exit_code == 2 and result.stdout == "" and result.stderr.contains("damaged")
  })
}

test "a removed file only keeps a whole verdict that has its views, in any order, and its quality"
    with scenarios {
  with_tool(() => {
    write_claims([
      entry("A", ["roof"], [listed_photo(["wall", "roof"], [("a.jpg", 800)])]),
      entry("B", ["roof"], [listed_photo(["roof", "wall"], [("b.jpg", 800)])]),
      entry("C", ["roof"], [listed_photo(["roof"], [("c.jpg", 800)])]),
      entry("D", ["roof"], [listed_photo(["roof"], [("d.jpg", 800)])]),
      entry("E", ["roof"], [listed_photo(["roof"], [("e.jpg", 800)])]),
    ])
    torn = "{saved_answer("E", "e.jpg", :accepted).trim_suffix("epted\"\}\n")}\n"
    write_answers([
      saved_answer("B", "b.jpg", :accepted),
      saved_answer("C", "c.jpg", :stored, size: 100_000),
      saved_answer("D", "d.jpg", :accepted, quality: none),
      torn,
      saved_answer("A", "a.jpg", :accepted, shows: ["roof", "wall"]),
    ])
    expect run_command("status storm") == CommandResult {
      exit_code: 1,
      stdout: """
        Ready for review: 1
          A
        Not ready: 4
          B lacks
            roof at quality 800: b.jpg can't be read (it's missing)
          C lacks
            roof at quality 800: c.jpg can't be read (it's missing)
          D lacks
            roof at quality 800: d.jpg can't be read (it's missing)
          E lacks
            roof at quality 800: e.jpg can't be read (it's missing)

        """,
    }
  })
}
