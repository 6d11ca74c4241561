#!/usr/bin/env python3
"""Moves the folder during a run, so that a picture's absolute name no longer leads into it."""
import sys

sys.dont_write_bytecode = True
from harness import claim, new_folder, run, url_of, write_claims
from office import Office

folder = new_folder({"A": bytes(10), "B": bytes(20)})
write_claims(folder, [claim(name, folder / name) for name in "AB"])


class MovingOffice(Office):
    def receive(self, *request):
        folder.rename("moved")
        return super().receive(*request)


phone = url_of(MovingOffice("received").listen(0))
sent = run("send", ".", "--battery", "30s", phone=phone, cwd=folder)
assert sent.returncode == 1, sent.stderr
assert sent.stdout.startswith("Ready for review: 1\n  A\nNot ready: 1\n  B lacks\n"), sent.stdout
assert "B can't be read" in sent.stdout, sent.stdout
