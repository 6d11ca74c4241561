#!/usr/bin/env python3
"""Refuses a claim or a whole link over real sockets, with the real waits. It takes nine minutes."""
import json
import pathlib
import sys
import time
from concurrent.futures import ThreadPoolExecutor

sys.dont_write_bytecode = True
TOP = pathlib.Path(__file__).resolve().parent.parent
sys.path[:0] = [str(TOP / "demo"), str(TOP / "test")]
import storm
from troubled_office import Link, make_folder, send


def refused_claim(*names):
    folder = pathlib.Path("-".join(names))
    claims = storm.make(folder, 5)
    claims[0]["urgent"] = True
    (folder / "claims.json").write_text(json.dumps({"claims": claims}))
    links = {name: Link(lambda query, _: 404 if query["claim"] == "H-001" else None) for name in names}
    allowance = ["--allowance", "40MB"] if "satellite" in links else []
    run = send(folder, "--battery", "2m", *allowance, **links)
    assert run.stdout.startswith("Ready for review: 4\n"), (names, run.stdout)
    assert "H-001: 6 refusals in a row" in run.stderr, (names, run.stderr)
    assert any(link.tries[-1] == "H-001" for link in links.values()), names


def wrong_phone_url():
    folder = make_folder({"A": 10_000, "C": 10_000, "B": 50_000})
    phone = Link(lambda *_: 404)
    satellite = Link(lambda query, _: None if query["claim"] == "B" else "stall")
    run = send(folder, "--allowance", "50MB", "--battery", "9m", phone=phone, satellite=satellite)
    assert run.stdout.startswith("Ready for review: 1\n  B\n"), run.stdout


def wrong_satellite_url():
    recovery = time.monotonic() + 60
    phone = Link(lambda *_: 502 if time.monotonic() < recovery else None)
    options = ["--allowance", "50MB", "--battery", "9m"]
    run = send(make_folder({"A": 10_000}), *options, phone=phone, satellite=Link(lambda *_: 404))
    assert run.returncode == 0, run.stdout


CASES = [
    (refused_claim, "phone"),
    (refused_claim, "satellite"),
    (refused_claim, "phone", "satellite"),
    (wrong_satellite_url,),
] + [(wrong_phone_url,)] * 6

with ThreadPoolExecutor(len(CASES)) as pool:
    for result in [pool.submit(*case) for case in CASES]:
        result.result()
