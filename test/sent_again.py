#!/usr/bin/env python3
"""Has the office lose three of forty claims, and starts those again all at once."""
import os
import pathlib
import subprocess
import sys

sys.dont_write_bytecode = True
sys.path.insert(0, str(pathlib.Path(__file__).resolve().parent.parent / "demo"))
import storm
from office import Office

LOST = ["H-001", "H-010", "H-040"]


class RecordingOffice(Office):
    def __init__(self, folder):
        super().__init__(folder)
        self.sent = []

    def receive(self, digest, query, body):
        self.sent.append((query["claim"], query["name"], query["offset"]))
        return super().receive(digest, query, body)


def start(*args, office=None):
    url = f"http://127.0.0.1:{office.listen(0)}" if office else ""
    settings = {**os.environ, "PHONE_URL": url, "SATELLITE_URL": ""}
    command = [os.environ["PROGRAM"], *args]
    pipe = subprocess.PIPE
    return subprocess.Popen(command, env=settings, stdout=pipe, stderr=pipe, text=True)


def send(office):
    return start("send", "storm", "--battery", "4m", office=office).communicate()[0]


claims = storm.make("storm", 40)
first, second = RecordingOffice("first"), RecordingOffice("second")
report = send(first)
assert report.startswith("Ready for review: 36\n"), report

runs = [start("resend", "storm", claim_id) for claim_id in LOST]
outputs = [run.communicate() for run in runs]
status = start("status", "storm").communicate()[0]
assert status.startswith("Ready for review: 33\n"), status
for claim_id, run, (out, error) in zip(LOST, runs, outputs):
    assert run.returncode == 0, error
    heading, lines = out.split("\n", 1)
    assert heading == "Starting again:" and lines.startswith(f"  {claim_id} lacks\n"), out
    assert lines in status, out

# An office that has nothing gets those claims whole, and no picture that the first one rejected.
assert send(second) == report
assert {claim_id for claim_id, _, _ in second.sent} == set(LOST)
assert not any("blurry" in name or "fine-print-small" in name for _, name, _ in second.sent)
for claim in claims:
    if claim["id"] in LOST:
        assert second.views[claim["id"]] >= set(claim["needs"])
