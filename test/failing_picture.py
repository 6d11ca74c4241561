#!/usr/bin/env python3
"""Fails the nearest of ten claims' pictures over real sockets, at each stage of its request."""
import sys
from concurrent.futures import ThreadPoolExecutor

sys.dont_write_bytecode = True
from harness import one_picture_each, run
from raw_office import RawOffice, whole

BAD_GATEWAY = whole(b"", b"502 Bad Gateway")
REASON = "h-0.jpg kept failing while other pictures got through"


def check(link, reads_body, last_words):
    def respond(request):
        is_bad = request.query["name"] == "h-0.jpg"
        if reads_body or not is_bad:
            request.read_body()
        if is_bad:
            request.hang_up(last_words)
        else:
            request.reply(whole(request.answer()))

    folder = one_picture_each({f"H-{n}": 190_000 for n in range(10)})
    allowance = ["--allowance", "20MB"] if link == "satellite" else []
    sent = run("send", folder, "--battery", "2m", *allowance, **{link: RawOffice(respond).url})
    case = (link, reads_body, last_words, sent.stdout, sent.stderr)
    assert sent.stdout.startswith("Ready for review: 9\n") and REASON in sent.stdout, case
    assert sent.returncode == 1 and "battery" not in sent.stderr, case


CASES = [
    (link, reads_body, last_words)
    for link in ["phone", "satellite"]
    for reads_body in [True, False]
    for last_words in [BAD_GATEWAY, BAD_GATEWAY[:30], b""]
]

with ThreadPoolExecutor(len(CASES)) as pool:
    for result in [pool.submit(check, *case) for case in CASES]:
        result.result()
