#!/usr/bin/env python3
"""Sends forty claims with the built program, over real sockets that count bytes and break."""
import os
import pathlib
import re
import subprocess
import sys
import time

sys.dont_write_bytecode = True
sys.path.insert(0, str(pathlib.Path(__file__).resolve().parent.parent / "demo"))
import storm
from link import Link
from office import Office

USABLE = 8_000_000
ALLOWANCE = USABLE + 567_979  # with the room that every try has to leave for a long reply

claims = storm.make("storm", 40)
office = Office("received")
port = office.listen(0)
phone, satellite = Link(port, 25_000_000), Link(port, 2_000_000)
command = [os.environ["PROGRAM"], "send", "storm", "--allowance", str(ALLOWANCE), "--battery", "4m"]
settings = {**os.environ, "PHONE_URL": phone.url, "SATELLITE_URL": satellite.url}

# The first run is killed while the satellite is in use.
first = subprocess.Popen(command, env=settings, stderr=subprocess.DEVNULL)
while satellite.carried < 1_000_000:
    assert first.poll() is None, "the first run ended before it had used the satellite"
    time.sleep(0.005)
first.kill()
first.wait()

# The second has no phone, and goes on until the allowance is gone. The third does the rest.
subprocess.run(command, env={**settings, "PHONE_URL": ""}, capture_output=True)
last = subprocess.run(command, env=settings, capture_output=True, text=True)
assert last.returncode == 1, last.stderr

ready = re.findall(r"^  (H-\d+)$", last.stdout, re.M)
covered = [c["id"] for c in claims if set(c["needs"]) <= office.views.get(c["id"], set())]
assert ready == covered and len(ready) == 36, last.stdout
assert re.findall(r"^    (\S+) at quality", last.stdout, re.M) == ["meter/serial"] * 4

counted = int(re.search(r"bytes used: ([\d,]+)", last.stdout)[1].replace(",", ""))
print(f"satellite: {satellite.carried:,} carried, {counted:,} counted; phone: {phone.carried:,}")
assert USABLE * 0.75 < satellite.carried <= counted <= ALLOWANCE
