#!/usr/bin/env python3
"""Compares the satellite's meter with real sockets, for unusual requests and replies."""
import itertools
import shutil
import subprocess
import sys
from concurrent.futures import ThreadPoolExecutor
from dataclasses import dataclass
from typing import Callable

sys.dont_write_bytecode = True
from harness import ROOM, bytes_used, claim, new_folder, run, write_claims
from raw_office import RawOffice, whole
from relay import Relay

CLAIMS = 40  # So many that the margin for one handshake can't hide a shortfall in each try.
PACKET_HEADERS = 1500 / 1448  # The relay only sees what's inside the packets.


def chunked(body, step, status=b"200 OK", trailers=b"", extension=b""):
    chunks = [body[at : at + step] for at in range(0, len(body), step)]
    framed = b"".join(b"%x%s\r\n%s\r\n" % (len(chunk), extension, chunk) for chunk in chunks)
    return b"HTTP/1.1 %s\r\ntransfer-encoding: chunked\r\n\r\n%s0\r\n%s\r\n" % (
        status, framed, trailers
    )


def unframed(body, status=b"200 OK"):
    """Says that it's in chunks, but isn't."""
    return b"HTTP/1.1 %s\r\ntransfer-encoding: chunked\r\n\r\n%s" % (status, body)


def page(size):
    return b"<p>Bad gateway</p>".ljust(size)


@dataclass
class Case:
    name: str
    claim_id: str = "H"
    file: str = "roof.jpg"
    views: tuple = ("roof",)
    size: int = 100
    path: str = ""
    reply: Callable = lambda body, _: whole(body)  # given the office's answer and its turn
    allowance: int = 10_000_000
    exit_code: int = 0
    least: int = 16_001  # bytes that have to cross, or the case hasn't tried anything


def in_turn(*replies):
    return lambda _, turn: replies[turn % len(replies)]


def failing(name, reply):
    """A case whose allowance runs out after a few tries."""
    return Case(name, reply=in_turn(reply), allowance=ROOM + 120_000, exit_code=1)


def too_long(name, *replies):
    """A case with room for one such reply, but not for them to come in turn again and again."""
    return Case(name, reply=in_turn(*replies), size=65_536, allowance=700_000, exit_code=1)


CASES = [
    Case("plain names"),
    Case("full pieces", size=65_536),
    Case("a long id that isn't ASCII", claim_id="é🌀" * 1000),
    Case("a long file name that isn't ASCII", file="/".join(["屋" * 80] * 3)),
    Case("many views", views=tuple(f"屋根の写真 {n}" for n in range(400))),
    Case("a view that JSON has to escape", views=('"\\' * 1000,)),
    Case("a long URL", path="/" + "{|}" * 600),
    Case("long headers", reply=lambda body, _: whole(body, headers=b"via: %s\r\n" % page(3900))),
    Case("an answer in tiny chunks", reply=lambda body, _: chunked(body.ljust(1000), 1)),
    Case("trailers", reply=lambda body, _: chunked(body, 500, trailers=b"via: %s\r\n" % page(3000))),
    failing("an error page", whole(page(16_000), b"502 Bad Gateway")),
    failing("an error page in chunks", chunked(page(16_000), 40, b"502 Bad Gateway")),
    failing("a sign-in page", whole(page(16_000))),
    too_long("a long error page", whole(page(200_000), b"502 Bad Gateway")),
    too_long("a long error page in chunks", chunked(page(200_000), 4096, b"502 Bad Gateway")),
    too_long("a long sign-in page", whole(page(200_000))),
    too_long("headers past the limit", whole(b"", headers=b"via: %s\r\n" % page(100_000))),
    too_long("a long page with two lengths", whole(page(200_000), headers=b"content-length: 5\r\n")),
    too_long("a long page with no headers", b"<html>\n\n" + page(200_000)),
    too_long("a long error page in broken chunks", unframed(page(200_000), b"502 Bad Gateway")),
    too_long("a long sign-in page in broken chunks", unframed(page(200_000))),
    too_long("a page in one-byte chunks", chunked(page(16_000), 1, b"502 Bad Gateway")),
    too_long(
        "a long page that's garbled every other time",
        unframed(page(200_000), b"502 Bad Gateway"),
        whole(page(100), b"502 Bad Gateway"),
    ),
    Case(
        "a long page on a small allowance",
        size=190_000,
        reply=in_turn(whole(page(200_000), b"502 Bad Gateway")),
        allowance=120_000,
        exit_code=1,
        least=0,
    ),
]

# Chunks can be padded. These are the most that the client reads to the end, and a byte more.
for size, step, most in [(120, 120, 16_380), (1000, 1, 30), (16_000, 100, 312), (16_000, 1, 15)]:
    for padding in [most, most + 1]:
        reply = chunked(page(size), step, b"502 Bad Gateway", extension=b";" + b"x" * padding)
        CASES.append(too_long(f"{size} bytes in chunks of {step}, padded by {padding}", reply))


def make_certificate():
    """Its many names make it as long as a real chain."""
    names = ",".join(f"DNS:office-{n}.claims.example" for n in range(200))
    command = "openssl req -x509 -newkey rsa:2048 -nodes -keyout key.pem -out cert.pem -subj /CN=o"
    extensions = [f"subjectAltName=IP:127.0.0.1,{names}", "basicConstraints=CA:FALSE"]
    subprocess.run(
        command.split() + [f"-addext={each}" for each in extensions], check=True, capture_output=True
    )


def start_office(case, scheme):
    turns = itertools.count()

    def respond(request):
        request.read_body()
        request.reply(case.reply(request.answer("accepted"), next(turns)))

    return RawOffice(respond, scheme).port


def make_folder(case):
    folder = new_folder({case.file: bytes(case.size)})
    claims = [claim(f"{case.claim_id}{n}", case.file, case.views) for n in range(CLAIMS)]
    write_claims(folder, claims)
    return folder


def check(case, scheme):
    link = Relay(start_office(case, scheme), scheme=scheme)
    url = link.url + case.path

    # The token takes up all that the URL leaves, so that none of that margin is spare.
    token = "t" * (2048 - len(url) - len("Bearer "))
    settings = {"OFFICE_TOKEN": token, "SSL_CERT_FILE": "cert.pem"}
    options = ["--allowance", case.allowance, "--battery", "1m"]
    sent = run("send", make_folder(case), *options, satellite=url, settings=settings)
    assert sent.returncode == case.exit_code, (case.name, scheme, sent.stderr)

    counted = bytes_used(sent.stdout)
    summary = f"{case.name} by {scheme}: {link.carried:,} carried, {counted:,} counted"
    assert case.least <= link.carried * PACKET_HEADERS <= counted <= case.allowance, summary
    return summary


schemes = ["http"]
if shutil.which("openssl"):
    make_certificate()
    schemes.append("https")
else:
    print("https isn't tried, as there's no openssl to make a certificate")

with ThreadPoolExecutor(8) as pool:
    for result in [pool.submit(check, case, scheme) for case in CASES for scheme in schemes]:
        print(result.result())
