#!/usr/bin/env python3
"""Fails one claim's picture by satellite alone, with little allowance to spare for another's."""
import json
import sys
from concurrent.futures import ThreadPoolExecutor

sys.dont_write_bytecode = True
from harness import one_picture_each, run
from raw_office import TroubledOffice


def always_failing(failure, size, megabytes):
    folder = one_picture_each({"A": 60_000, "B": size})
    office = TroubledOffice(lambda query, _: failure if query["claim"] == "A" else None)
    options = ["--allowance", f"{megabytes}MB", "--battery", "30s"]
    sent = run("send", folder, *options, satellite=office.url)
    case = (failure, size, "".join(office.tries), sent.stdout)
    assert sent.stdout.startswith("Ready for review: 1\n  B\n"), case
    spent = json.loads((folder / "upload-state/satellite.json").read_text())["spent"]
    assert spent <= megabytes * 1_000_000, case


# The allowance is enough for either claim, but not for both.
def short_outage():
    folder = one_picture_each({"A": 800_000, "B": 700_000}, urgent="A")
    office = TroubledOffice(lambda _, tries: 502 if len(tries) <= 3 else None)
    sent = run("send", folder, "--allowance", "2MB", "--battery", "30s", satellite=office.url)
    assert "".join(office.tries) == "AAAB" + "A" * 13, office.tries
    assert sent.stdout.startswith("Ready for review: 1\n  A (urgent)\n"), sent.stdout


CASES = [(502, 900_000, 2), ("drop", 900_000, 2), (502, 2_500_000, 4), ("garble", 900_000, 4)]

with ThreadPoolExecutor(len(CASES) + 1) as pool:
    results = [pool.submit(always_failing, *case) for case in CASES] + [pool.submit(short_outage)]
    failures = [result.exception() for result in results if result.exception()]
    assert not failures, failures
