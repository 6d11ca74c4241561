#!/usr/bin/env python3
"""Sends forty claims with the built program, over real sockets that count bytes and break."""
import contextlib
import os
import pathlib
import re
import socket
import subprocess
import sys
import threading
import time

sys.dont_write_bytecode = True
sys.path.insert(0, str(pathlib.Path(__file__).resolve().parent.parent / "demo"))
import storm
from office import Office

ALLOWANCE = 8_000_000


class Link:
    """Relays to the office, and cuts the connection each time that it has carried `lasts` bytes."""

    def __init__(self, office_port, lasts):
        self.office_port, self.lasts, self.carried = office_port, lasts, 0
        self.lock = threading.Lock()
        self.listener = socket.create_server(("127.0.0.1", 0))
        self.url = f"http://127.0.0.1:{self.listener.getsockname()[1]}"
        threading.Thread(target=self.accept, daemon=True).start()

    def accept(self):
        while True:
            near, _ = self.listener.accept()
            far = socket.create_connection(("127.0.0.1", self.office_port))
            for ends in [(near, far), (far, near)]:
                ends[0].setsockopt(socket.IPPROTO_TCP, socket.TCP_NODELAY, 1)
                threading.Thread(target=self.relay, args=ends, daemon=True).start()

    def relay(self, source, sink):
        with contextlib.suppress(OSError):
            while data := source.recv(1 << 17):
                with self.lock:
                    before, self.carried = self.carried, self.carried + len(data)
                    if before // self.lasts != self.carried // self.lasts:
                        break
                sink.sendall(data)
        with contextlib.suppress(OSError):
            sink.shutdown(socket.SHUT_RDWR)


claims = storm.make("storm", 40)
office = Office("received")
port = office.listen(0)
phone, satellite = Link(port, 25_000_000), Link(port, 2_000_000)
command = [os.environ["PROGRAM"], "send", "storm", "--allowance", str(ALLOWANCE), "--battery", "4m"]
settings = {**os.environ, "PHONE_URL": phone.url, "SATELLITE_URL": satellite.url}

# The first run is killed while the satellite is in use.
first = subprocess.Popen(command, env=settings, stderr=subprocess.DEVNULL)
while satellite.carried < 1_000_000:
    assert first.poll() is None, "the first run ended before it had used the satellite"
    time.sleep(0.005)
first.kill()
first.wait()

# The second has no phone, and goes on until the allowance is gone. The third does the rest.
subprocess.run(command, env={**settings, "PHONE_URL": ""}, capture_output=True)
last = subprocess.run(command, env=settings, capture_output=True, text=True)
assert last.returncode == 1, last.stderr

ready = re.findall(r"^  (H-\d+)$", last.stdout, re.M)
covered = [c["id"] for c in claims if set(c["needs"]) <= office.views.get(c["id"], set())]
assert ready == covered and len(ready) == 36, last.stdout
assert re.findall(r"^    (\S+) at quality", last.stdout, re.M) == ["meter/serial"] * 4

counted = int(re.search(r"bytes used: ([\d,]+)", last.stdout)[1].replace(",", ""))
print(f"satellite: {satellite.carried:,} carried, {counted:,} counted; phone: {phone.carried:,}")
assert ALLOWANCE * 0.75 < satellite.carried <= counted <= ALLOWANCE
