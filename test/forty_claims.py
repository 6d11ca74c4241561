#!/usr/bin/env python3
"""Sends forty claims with the built program, over real sockets that count bytes and break."""
import re
import sys
import time

sys.dont_write_bytecode = True
from harness import ROOM, bytes_used, finish, run, start
import storm
from office import Office
from relay import Relay

USABLE = 8_000_000
ALLOWANCE = USABLE + ROOM

claims = storm.make("storm", 40)
office = Office("received")
port = office.listen(0)
phone, satellite = Relay(port, 25_000_000), Relay(port, 2_000_000)
send = ["send", "storm", "--allowance", ALLOWANCE, "--battery", "4m"]

# The first run is killed while the satellite is in use.
first = start(*send, phone=phone.url, satellite=satellite.url)
while satellite.carried < 1_000_000:
    assert first.poll() is None, "the first run ended before it had used the satellite"
    time.sleep(0.005)
first.kill()
finish(first)

# The second has no phone, and goes on until the allowance is gone. The third does the rest.
run(*send, satellite=satellite.url)
last = run(*send, phone=phone.url, satellite=satellite.url)
assert last.returncode == 1, last.stderr

ready = re.findall(r"^  (H-\d+)$", last.stdout, re.M)
covered = [c["id"] for c in claims if set(c["needs"]) <= office.views.get(c["id"], set())]
assert ready == covered and len(ready) == 36, last.stdout
assert re.findall(r"^    (\S+) at quality", last.stdout, re.M) == ["meter/serial"] * 4

counted = bytes_used(last.stdout)
print(f"satellite: {satellite.carried:,} carried, {counted:,} counted; phone: {phone.carried:,}")
assert USABLE * 0.75 < satellite.carried <= counted <= ALLOWANCE
