#!/usr/bin/env python3
"""Refuses a claim or a whole link over real sockets, with the real waits. It takes nine minutes.

Run it by hand, in an empty folder, with the built program's full path in PROGRAM.
"""
import pathlib
import sys
import time
from concurrent.futures import ThreadPoolExecutor

sys.dont_write_bytecode = True
sys.path.insert(0, str(pathlib.Path(__file__).resolve().parent.parent / "test"))
from harness import one_picture_each, run, write_claims
import storm
from raw_office import TroubledOffice


def refused_claim(*links):
    folder = "-".join(links)
    claims = storm.make(folder, 5)
    claims[0]["urgent"] = True
    write_claims(folder, claims)
    offices = {
        link: TroubledOffice(lambda query, _: 404 if query["claim"] == "H-001" else None)
        for link in links
    }
    urls = {link: office.url for link, office in offices.items()}
    allowance = ["--allowance", "40MB"] if "satellite" in links else []
    sent = run("send", folder, "--battery", "2m", *allowance, **urls)
    assert sent.stdout.startswith("Ready for review: 4\n"), (links, sent.stdout)
    assert "H-001: 6 refusals in a row" in sent.stderr, (links, sent.stderr)
    assert any(office.tries[-1] == "H-001" for office in offices.values()), links


def send_by_both(sizes, phone_trouble, satellite_trouble):
    phone, satellite = TroubledOffice(phone_trouble), TroubledOffice(satellite_trouble)
    options = ["--allowance", "50MB", "--battery", "9m"]
    return run("send", one_picture_each(sizes), *options, phone=phone.url, satellite=satellite.url)


def wrong_phone_url():
    sent = send_by_both(
        {"A": 10_000, "C": 10_000, "B": 50_000},
        phone_trouble=lambda *_: 404,
        satellite_trouble=lambda query, _: None if query["claim"] == "B" else "stall",
    )
    assert sent.stdout.startswith("Ready for review: 1\n  B\n"), sent.stdout


def wrong_satellite_url():
    recovery = time.monotonic() + 60
    sent = send_by_both(
        {"A": 10_000},
        phone_trouble=lambda *_: 502 if time.monotonic() < recovery else None,
        satellite_trouble=lambda *_: 404,
    )
    assert sent.returncode == 0, sent.stdout


CASES = [
    (refused_claim, "phone"),
    (refused_claim, "satellite"),
    (refused_claim, "phone", "satellite"),
    (wrong_satellite_url,),
] + [(wrong_phone_url,)] * 6

with ThreadPoolExecutor(len(CASES)) as pool:
    for result in [pool.submit(*case) for case in CASES]:
        result.result()
