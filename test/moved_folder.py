#!/usr/bin/env python3
"""Moves the folder during a run, so that a picture's absolute name no longer leads into it."""
import json
import os
import pathlib
import subprocess
import sys

sys.dont_write_bytecode = True
sys.path.insert(0, str(pathlib.Path(__file__).resolve().parent.parent / "demo"))
from office import Office

folder = pathlib.Path("storm").resolve()
folder.mkdir()


def claim(name, size):
    (folder / name).write_bytes(bytes(size))
    photo = {"shows": ["roof"], "sizes": [{"file": str(folder / name), "quality": 1}]}
    return {"id": name, "needs": {"roof": 1}, "photos": [photo]}


class MovingOffice(Office):
    def receive(self, *request):
        folder.rename("moved")
        return super().receive(*request)


(folder / "claims.json").write_text(json.dumps({"claims": [claim("A", 10), claim("B", 20)]}))
port = MovingOffice("received").listen(0)
run = subprocess.run(
    [os.environ["PROGRAM"], "send", ".", "--battery", "30s"],
    cwd=folder,
    env={**os.environ, "PHONE_URL": f"http://127.0.0.1:{port}", "SATELLITE_URL": ""},
    capture_output=True,
    text=True,
)
assert run.returncode == 1, run.stderr
assert run.stdout.startswith("Ready for review: 1\n  A\nNot ready: 1\n  B lacks\n"), run.stdout
assert "B can't be read" in run.stdout, run.stdout
