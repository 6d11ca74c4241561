// These tests run the real main on a simulated machine.
import json
import server/scenarios { CommandResult, run_command, start_command, write_file }
import ./manifest { Entry, Manifest, Photo, Rendition }

fn with_tool(story: fn()) { scenarios.run(main, autostart: false, story) }

// Writes a photograph's files, each given as its name, quality and size, and returns its entry.
fn photo(shows: [Str], sizes: [(Str, Int, Int)]) -> Photo {
  for (file, _, size) in sizes {
    write_file("storm/{file}", file.repeat(size).first_bytes(size))
  }

  Photo {
    shows: shows.map(view => "{view}"),
    sizes: sizes.map(((file, quality, _)) => Rendition { file, quality }),
  }
}

// A claim that needs each of these views at quality 800.
fn entry(id: Str, views: [Str], take photos: List<Photo>) -> Entry {
  Entry { id, needs: Map.of(views, view => ("{view}", 800)), photos }
}

fn write_claims(take claims: List<Entry>) {
  write_file("storm/claims.json", json.encode(Manifest { claims }))
}

test "status says why each view is lacking" with scenarios {
  with_tool(() => {
    gone = Photo {
      shows: ["door"],
      sizes: [Rendition { file: "gone", quality: 800 }, Rendition { file: "../up", quality: 800 }],
    }

    write_claims([
      entry(
        "A",
        ["roof", "wall", "door", "shed"],
        [
          photo(["roof"], [("roof", 800, 100)]),
          photo(["wall"], [("tiny", 799, 100), ("empty", 800, 0)]),
          gone,
        ],
      ),
    ])
    expect run_command("status storm") == CommandResult {
      exit_code: 1,
      stdout: """
        Ready for review: 0
        Not ready: 1
          A lacks
            roof at quality 800: roof has 100 bytes left to send
            wall at quality 800: tiny only has quality 799; empty can't be read (it's empty)
            door at quality 800: gone can't be read (it's missing); ../up can't be read (it's outside the folder)
            shed at quality 800: no photograph shows it

        """,
    }
  })
}

test "a missing or mistaken manifest is refused" with scenarios {
  with_tool(() => {
    expect run_command("status storm") == CommandResult {
      exit_code: 2,
      stderr: "wholeclaims: \"storm/claims.json\": no such file or folder\n",
    }

    write_claims([entry("A", ["roof"], []), entry("A", ["roof"], [])])
    expect run_command("status storm")
      == CommandResult { exit_code: 2, stderr: "wholeclaims: claim A is listed twice\n" }
  })
}

test "a report that nobody gets ends with 3" with scenarios {
  with_tool(() => {
    write_claims([])
    process = start_command("status storm")
    process.close_output()
    expect process.wait_for_exit(1m) == 3
  })
}
