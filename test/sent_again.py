#!/usr/bin/env python3
"""Has the office lose three of forty claims, and starts those again all at once."""
import sys

sys.dont_write_bytecode = True
from harness import finish, run, start, url_of
import storm
from office import Office

LOST = ["H-001", "H-010", "H-040"]


class RecordingOffice(Office):
    def __init__(self, folder):
        super().__init__(folder)
        self.sent = []

    def receive(self, digest, query, body):
        self.sent.append((query["claim"], query["name"], query["offset"]))
        return super().receive(digest, query, body)


def send(office):
    return run("send", "storm", "--battery", "4m", phone=url_of(office.listen(0))).stdout


claims = storm.make("storm", 40)
first, second = RecordingOffice("first"), RecordingOffice("second")
report = send(first)
assert report.startswith("Ready for review: 36\n"), report

processes = [start("resend", "storm", claim_id) for claim_id in LOST]
results = [finish(process) for process in processes]
status = run("status", "storm").stdout
assert status.startswith("Ready for review: 33\n"), status
for claim_id, result in zip(LOST, results):
    assert result.returncode == 0, result.stderr
    heading, lines = result.stdout.split("\n", 1)
    assert heading == "Starting again:" and lines.startswith(f"  {claim_id} lacks\n"), result.stdout
    assert lines in status, result.stdout

# An office that has nothing gets those claims whole, and no picture that the first one rejected.
assert send(second) == report
assert {claim_id for claim_id, _, _ in second.sent} == set(LOST)
assert not any("blurry" in name or "fine-print-small" in name for _, name, _ in second.sent)
for claim in claims:
    if claim["id"] in LOST:
        assert second.views[claim["id"]] >= set(claim["needs"])
