// Edits to the folder during a run. The closing report goes by claims.json as it is at the end.
import server/scenarios {
  CommandResult, Peers, run_command, set_peer, start_command, wait, write_file,
}
import ../fake_office { FakeOffice }
import ../main { with_tool }
import ../manifest
import ./runs { Links, send_by }
import ./storm { entry, roof_claim, write_claims, write_two_claims }

with Peers = FakeOffice {}

const changed_news = "wholeclaims: claims.json changed during the run\n"

// What may happen to claims.json. The first two leave its bytes as they were.
type Edit =
  | nothing
  | saved_again
  | spacing
  | more_views
  | fewer_views
  | higher_quality
  | new_claim
  | dropped_claim
  | new_id
  | new_mark
  | no_photographs
  | torn
  | removed

fn edit_claims(change: Edit) {
  text = scenarios.read_file("storm/claims.json") else panic("it was written")
  var claims = manifest.parse(text.bytes).claims
  match change {
    :nothing => return
    :saved_again => {}
    :spacing => return write_file("storm/claims.json", "{text}\n")
    :more_views => claims[1].needs["step"] = 800
    :fewer_views => _ = claims[0].needs.swap_remove("wall")
    :higher_quality => claims[1].needs["door"] = 801
    :new_claim => claims.push(roof_claim("C", 5))
    :dropped_claim => _ = claims.remove(0)
    :new_id => claims[1].id = "D"
    :new_mark => claims[0].urgent = true
    :no_photographs => claims[1].photos = []
    :torn => return write_file("storm/claims.json", text.first_bytes(40))
    :removed => return scenarios.remove_file("storm/claims.json")
  }

  write_claims(claims)
}

fn without_meter(report: Str) -> Text { report.cut_text("Satellite bytes used").0 }

type Stop = finished | battery | signal

type Second = Int where 1 <= it <= 14

test "a view that's added to a claim during the run is reported as lacking" with scenarios {
  with_tool(() => {
    listed = roof_claim("A", 100)
    write_claims([listed])
    set_peer("phone", :slow(10s))
    process = start_command(send_by(:phone))
    wait(5s)
    write_claims([entry("A", ["roof", "wall"], listed.photos)])
    expect process.wait_for_exit(1m) == 1 and process.stderr().ends_with(changed_news)
    expect process.stdout() == """
      Ready for review: 0
      Not ready: 1
        A lacks
          wall at quality 800: no photograph shows it

      """
    expect run_command("status storm") == CommandResult { exit_code: 1, stdout: process.stdout() }
  })
}

test "a claims.json that's left half written during the run ends it with 2" with scenarios {
  with_tool(() => {
    write_claims([roof_claim("A", 100)])
    set_peer("phone", :slow(10s))
    process = start_command(send_by(:phone))
    wait(5s)
    write_file("storm/claims.json", `{"claims": [{"id": "A", "needs": {"roof": 800, "wa`)
    expect process.wait_for_exit(1m) == 2 and process.stdout() == ""

    status = run_command("status storm")
    expect status.exit_code == 2 and status.stdout == "" and status.stderr.contains("claims.json")
    expect process.stderr().ends_with(changed_news + status.stderr)
  })
}

test "however claims.json is edited and the run ends, it reports what status then does" (
  change: Edit,
  at: Second,
  stop: Stop,
  links: Links,
) with scenarios, Peers = FakeOffice { delay_ms: 10_000 } {
  set_time_limit(120s)
  with_tool(() => {
    write_two_claims()
    process = start_command(send_by(links) + if stop is :battery { " --battery 15s" } else { "" })
    wait(1s * at)
    edit_claims(change)
    if stop is :signal { process.signal(:int) }
    code = process.wait_for_exit(2m)

    status = run_command("status storm")
    expect without_meter(process.stdout()) == without_meter(status.stdout)
    expect code == if stop is :signal { 130 } else { status.exit_code }
    expect process.stderr().ends_with(status.stderr)
    expect process.stderr().contains(changed_news) == (change is not :nothing | :saved_again)
  })
}

test "a file that changes during the run gives way to another" with scenarios {
  with_tool(() => {
    write_two_claims()
    set_peer("phone", :slow(10s))
    process = start_command(send_by(:phone))
    wait(15s)
    write_file("storm/wide", "x".repeat(70_000))
    expect process.wait_for_exit(2m) == 0 and Peers.judged == ["door", "wide-large", "street"]
  })
}
