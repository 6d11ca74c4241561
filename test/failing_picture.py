#!/usr/bin/env python3
"""Fails the nearest of ten claims' pictures over real sockets, at each stage of its request."""
import contextlib
import json
import re
import socket
import sys
import threading
from concurrent.futures import ThreadPoolExecutor

sys.dont_write_bytecode = True
from harness import one_picture_each, run

BAD_GATEWAY = b"HTTP/1.1 502 Bad Gateway\r\ncontent-length: 0\r\n\r\n"
REASON = "h-0.jpg kept failing while other pictures got through"


def serve(connection, reads_body, last_words):
    with contextlib.suppress(OSError), connection, connection.makefile("rb") as stream:
        while head := b" ".join(iter(lambda: stream.readline().rstrip(), b"")).decode():
            is_bad = "name=h-0.jpg" in head
            if reads_body or not is_bad:
                stream.read(int(re.search(r"(?i)content-length: (\d+)", head)[1]))
            if is_bad:
                return connection.sendall(last_words)
            status = "accepted" if "offset=131072" in head else "stored"
            body = json.dumps({"picture": re.search(r"/pictures/(\w+)", head)[1], "status": status})
            connection.sendall(f"HTTP/1.1 200 OK\r\ncontent-length: {len(body)}\r\n\r\n{body}".encode())


def check(link, reads_body, last_words):
    listener = socket.create_server(("127.0.0.1", 0))

    def accept():
        while True:
            arguments = (listener.accept()[0], reads_body, last_words)
            threading.Thread(target=serve, args=arguments, daemon=True).start()

    threading.Thread(target=accept, daemon=True).start()
    folder = one_picture_each({f"H-{n}": 190_000 for n in range(10)})
    allowance = ["--allowance", "20MB"] if link == "satellite" else []
    url = f"http://127.0.0.1:{listener.getsockname()[1]}"
    sent = run("send", folder, "--battery", "2m", *allowance, **{link: url})
    case = (link, reads_body, last_words, sent.stdout, sent.stderr)
    assert sent.stdout.startswith("Ready for review: 9\n") and REASON in sent.stdout, case
    assert sent.returncode == 1 and "battery" not in sent.stderr, case


CASES = [
    (link, reads_body, last_words)
    for link in ["phone", "satellite"]
    for reads_body in [True, False]
    for last_words in [BAD_GATEWAY, BAD_GATEWAY[:30], b""]
]

with ThreadPoolExecutor(len(CASES)) as pool:
    for result in [pool.submit(check, *case) for case in CASES]:
        result.result()
