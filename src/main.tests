// These tests run the real main on a simulated machine, and try what it refuses and how it exits.
// The rest are in scenes/, with a file for each rule or command, and their helpers in scenes/storm
// and scenes/runs.
import json
import server/scenarios {
  CommandResult, Peers, peer_address, run_command, set_peer, start_command, wait, write_file,
}
import ./fake_office { FakeOffice }
import ./manifest { Manifest }
import ./scenes/runs { send_by }
import ./scenes/storm { damage_meter, entry, roof_claim, urgent, write_claims, write_two_claims }

with Peers = FakeOffice {}

pub fn with_tool(story: fn()) {
  _ = peer_address("satellite")
  settings: [Str] = ["PHONE_URL={peer_address("phone")}", "OFFICE_TOKEN=secret"]
  scenarios.run(main, autostart: false, settings: settings, story)
}

test "a missing or mistaken manifest is refused" with scenarios {
  with_tool(() => {
    expect run_command("status storm") == CommandResult {
      exit_code: 2,
      stderr: "wholeclaims: \"storm/claims.json\": no such file or folder\n",
    }

    write_claims([entry("A", ["roof"], []), entry("A", ["roof"], [])])
    expect run_command("status storm") == CommandResult {
      exit_code: 2,
      stderr: "wholeclaims: claims.json: claim A is listed twice\n",
    }
  })
}

test "a mistake in claims.json is named before a damaged meter" with scenarios {
  with_tool(() => {
    write_claims([roof_claim("A", 5), roof_claim("A", 5)])
    damage_meter()
    expect run_command(each("plan storm", "status storm", "resend storm A")) == CommandResult {
      exit_code: 2,
      stderr: "wholeclaims: claims.json: claim A is listed twice\n",
    }
  })
}

test "a mistaken mark is refused by name" with scenarios {
  with_tool(() => {
    listed = json.encode(Manifest { claims: [urgent(roof_claim("A", 5))] })
    write_file("storm/claims.json", listed.replace("true", `"yes"`))
    result = run_command("status storm")
    expect result.exit_code == 2 and result.stdout == "" and result.stderr.contains("urgent")
  })
}

test "settings that would leave the satellite uncounted are refused" with scenarios {
  with_tool(() => {
    write_two_claims()
    url = "SATELLITE_URL={peer_address("satellite")}"
    for (command, message) in [
      ("PHONE_URL= send storm", "set PHONE_URL, SATELLITE_URL or both"),
      ("{url} send storm", "SATELLITE_URL needs --allowance"),
      ("send storm --allowance 1MB", "--allowance needs SATELLITE_URL"),
      ("{url} send storm --allowance lots", "has to be a size"),
      ("PHONE_URL={peer_address("satellite")}/other {send_by(:both, 1)}", "the same link"),
      ("OFFICE_TOKEN={"x".repeat(2048)} {send_by(:both, 1)}", "over 2048 bytes"),
    ] {
      result = run_command(command)
      expect result.exit_code == 2 and result.stderr.contains(message)
    }

    expect Peers.calls.is_empty()
  })
}

test "a second run on the same folder is turned away" with scenarios {
  with_tool(() => {
    write_two_claims()
    set_peer("phone", :slow(10s))
    first = start_command(send_by(:phone))
    wait(1s)
    expect run_command(send_by(:phone)) == CommandResult {
      exit_code: 2,
      stderr: "wholeclaims: another run is already sending this folder\n",
    }

    expect first.wait_for_exit(2m) == 0 and Peers.calls.size == 4
  })
}

test "a report that nobody gets ends with 3" with scenarios {
  with_tool(() => {
    write_claims([])
    process = start_command("status storm")
    process.close_output()
    expect process.wait_for_exit(1m) == 3
  })
}
