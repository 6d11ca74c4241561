#!/usr/bin/env python3
"""Compares `plan` with `send` by satellite alone, for forty claims over real sockets."""
import bisect
import os
import re
import shutil
import sys

sys.dont_write_bytecode = True
from harness import bytes_used, run, write_claims
import storm
from office import Office
from relay import Relay


class EasyOffice(Office):
    def receive(self, digest, query, body):
        return super().receive(digest, {**query, "name": ""}, body)  # So nothing is rejected.


def planned(allowance):
    text = run("plan", "storm", "--allowance", allowance).stdout
    return re.findall(r"^  (H-\d+)", text.split("Beyond the allowance")[0], re.M)


def check(allowance):
    ids = planned(allowance)

    # A slow disk makes the client drop its idle connection, and the plan assumes that it doesn't.
    for _ in range(5):
        link = Relay(EasyOffice("received").listen(0))
        sent = run("send", "storm", "--allowance", allowance, "--battery", "2m", satellite=link.url)
        left = run("status", "storm").stdout
        shutil.rmtree("storm/upload-state")
        ready = re.findall(r"(H-\d+) is ready", sent.stderr)
        is_kept = [each for each in ready if each in ids] == ids
        if is_kept or link.connections == 1:
            break

    counted = bytes_used(left)
    print(f"{allowance:,}: {len(ids)} planned, {len(ready)} ready, {counted:,} counted")
    assert is_kept and link.carried <= counted <= allowance, (ids, ready, link.connections)
    assert sent.stderr.count("held back") == 1, sent.stderr


claims = storm.make("storm", 40)
for claim in claims:
    claim["urgent"] = len(claim["needs"]) > 4 * len(storm.VIEWS)  # four or more damaged areas
write_claims("storm", claims)
urgent = {claim["id"] for claim in claims if claim["urgent"]}

text = run("plan", "storm").stdout
for words, wanted in [("the urgent claims", urgent), ("all", {claim["id"] for claim in claims})]:
    least = int(re.search(rf"Allowance for {words}: (\d+)MB", text)[1])
    assert wanted <= set(planned(f"{least}MB")) and not wanted <= set(planned(f"{least - 1}MB"))
assert not os.path.exists("storm/upload-state")

# A byte short of a fifth urgent claim, the plan has smaller ones, which savings mustn't displace.
edge = bisect.bisect(range(20_000_000), 4, key=lambda bytes: len(urgent.intersection(planned(bytes))))
assert set(planned(edge)) <= urgent and not set(planned(edge - 1)) <= urgent
for allowance in [edge - 1, edge, 20_000_000]:
    check(allowance)
